import test_tabs { css, open_tab }

with test_tabs

// The sample weighs 58.5 kg soaked, with moments of 497.5 and -487.5 kg·cm. So each corner takes
// 58.5 / 4 ± 497.5 / 600 ± 487.5 / 400. Dry, that's 31.5 / 4 ± 200 / 600 ± 162.5 / 400.
test "the page opens on a sample, and shows each hook's load" {
  tab = open_tab("/")
  expect tab.texts(css("#board .tag")) == ["15.0 kg", "16.7 kg", "14.2 kg", "12.6 kg"]
  tab.click("Dry")
  expect tab.texts(css("#board .tag")) == ["8.0 kg", "8.6 kg", "7.8 kg", "7.1 kg"]
}
