import ./samples { Sample }

test "a plan reads back as it was written" (sample: Sample) {
  expect parse(write(sample.plan())) == sample.plan()
}

test "a file can't bring in a weight that the page would refuse, or a piece in midair" {
  text = write(Sample.cloud.plan())
  expect parse(text.replace(`"soaked":9000`, `"soaked":10`)) is none
  expect parse(text.replace(`"dry":3000`, `"dry":-3000`)) is none
  expect parse(text.replace(`"x":-950`, `"x":-9500`))?.pieces.first()?.at.x == -1500
}

test "a repeated name gets a number that no other piece has" {
  text = write(Sample.branch.plan()).replace("Eucalyptus", "Rose cloud")
  expect parse(text)?.pieces.map(it => it.name)
    == some(["Rose cloud", "Fern and moss", "Rose cloud 3", "Rose cloud 2", "Lantern"])
}
