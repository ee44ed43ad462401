// Steps that several of the page's tests take.
import test_tabs { BrowserTab, css, open_blank_tab, open_tab, role }
import ./rules/plan { Plan }
import ./rules/plan_file

pub fn enter(tab: BrowserTab, label: Str, text: Str) {
  tab.type(label, text)
  tab.press("enter")
}

pub fn start(tab: BrowserTab, sample: Str) {
  tab.click("New")
  tab.click(role(:menuitem, sample))
}

pub fn open_plan(plan: Plan) -> BrowserTab {
  tab = open_tab("/")
  tab.store(:local, "plan", plan_file.write(plan))
  tab
}

// With no width, the window keeps its usual size.
pub fn open_on_device(width: Int?, has_touch: Bool = false) -> BrowserTab {
  tab = open_blank_tab()
  if has_touch { tab.add_touch_screen() }
  if width is some(pixels) { tab.resize(pixels, 800) }
  tab.visit("/")
  tab
}

pub fn open_on_phone() -> BrowserTab { open_on_device(390, has_touch: true) }

pub fn open_on_tablet() -> BrowserTab { open_on_device(none, has_touch: true) }

pub fn open_file(tab: BrowserTab, body: [u8]) {
  tab.add_file("plan.json", "application/json", body)
  tab.type(css("input[type=file]"), "plan.json")
}

// The cells of one of the load sheet's tables, row by row.
pub fn rows_of(tab: BrowserTab, section: Str) -> List<List<Text>> {
  columns = tab.count(css("#{section} thead th"))
  tab.texts(css("#{section} tbody tr > *")).chunks(columns).map(it => it.list())
}

pub fn soaked_loads(tab: BrowserTab) -> List<Text> { tab.texts(css(".when-soaked .figure")) }

pub fn dry_loads(tab: BrowserTab) -> List<Text> { tab.texts(css(".when-dry .figure")) }

// Points at a place on a frame of 3 by 2 meters, given in centimeters from its middle. That frame
// fills 560 of the drawing's 800 units.
pub fn point_at(tab: BrowserTab, x: F64, y: F64) {
  scale = 560.0 / 300.0
  tab.point_at(css("#board"), 400.0 + x * scale, 280.0 + y * scale)
}

// Picks something up and brings it to a place, without letting go.
pub fn carry(tab: BrowserTab, label: Str, x: F64, y: F64) {
  tab.hover(label)
  tab.pointer_down()
  point_at(tab, x + 10.0, y)
  point_at(tab, x, y)
}
