import random
import ./examples { any_plan }
import ./samples { Sample }

test "a plan reads back as it was written" (sample: Sample) {
  expect parse(write(sample.plan())) == sample.plan()
}

// Reading brings things onto the frame. If that nudged them, a reload could change the verdict.
test "nothing moves when a plan on any frame is read back" (seed: u32) {
  var rng = random.new(seed)
  var plan = any_plan(edit rng, rng.below(13), rng.below(20))
  if plan.rig.shape.resized(100 + rng.below(19_901), 100 + rng.below(19_901)) is some(shape) {
    plan.stretch_onto(shape)
  }

  if seed % 2 == 0 { plan.space_cables() }
  expect parse(write(plan)) == plan
}

test "a file can't bring in a weight that the page would refuse, or a piece in midair" {
  text = write(Sample.cloud.plan())
  expect parse(text.replace(`"soaked":9000`, `"soaked":10`)) is none
  expect parse(text.replace(`"dry":3000`, `"dry":-3000`)) is none
  expect parse(text.replace(`"x":-950`, `"x":-9500`))?.pieces.first()?.at.x == -1500
}

test "a repeated name gets a number that no other piece has" {
  text = write(Sample.branch.plan()).replace("Eucalyptus", "Rose cloud")
  expect parse(text)?.pieces.map(it => it.name)
    == some(["Rose cloud", "Fern and moss", "Rose cloud 3", "Rose cloud 2", "Lantern"])
}
