import random
import ./examples { any_plan, hoop_on_one_hook, scatter_hooks }
import ./samples { Sample }

test "a plan reads back as it was written" (sample: Sample) {
  expect parse(write(sample.plan())) == sample.plan()
}

// Reading brings things onto the frame. If that nudged them, a reload could change the verdict.
test "nothing moves when a plan on any frame is read back" (seed: u32) {
  var rng = random.new(seed)
  var plan = any_plan(edit rng, rng.below(13), rng.below(20))
  if plan.rig.shape.resized(100 + rng.below(19_901), 100 + rng.below(19_901)) is some(shape) {
    plan.stretch_onto(shape)
  }

  if seed % 3 > 0 { scatter_hooks(edit plan, edit rng) }
  if seed % 2 == 0 { plan.space_cables() }
  expect parse(write(plan)) == plan
}

test "a file can't bring in a weight that the page would refuse, or a piece in midair" {
  text = write(Sample.cloud.plan())
  expect parse(text.replace(`"soaked":9000`, `"soaked":10`)) is none
  expect parse(text.replace(`"dry":3000`, `"dry":-3000`)) is none
  expect parse(text.replace(`"x":-950`, `"x":-9500`))?.pieces.first()?.at.x == -1500
}

test "a repeated name gets a number that no other piece has" {
  text = write(Sample.branch.plan()).replace("Eucalyptus", "Rose cloud")
  expect parse(text)?.pieces.map(it => it.name)
    == some(["Rose cloud", "Fern and moss", "Rose cloud 3", "Rose cloud 2", "Lantern"])
}

test "a file from before hooks could be placed has them above its cables, and the first drop" {
  cables = `[{"at":{"x":-600,"y":0},"limit":9000},{"at":{"x":600,"y":0},"limit":8000}]`
  rig = `{"shape":{"pole":3600},"frame_grams":4000,"cables":` + cables + "}"
  plan = parse(`{"title":"Old","notes":"","pieces":[],"rig":` + rig + "}") else panic("it's a plan")
  expect plan.rig.drop == 2000
  expect plan.rig.hooks().map(it => (it.is_placed, it.at.x, it.limit))
    == [(false, -600, 9000), (false, 600, 8000)]
}

test "a file can't bring in a drop that the page would refuse" {
  text = write(Sample.cloud.plan())
  expect parse(text.replace(`"drop":2000`, each(`"drop":99`, `"drop":20001`))) is none
}

test "a shared hook that a file gives two limits keeps the lower, even once that cable has gone" {
  var edited = hoop_on_one_hook(100)
  edited.rig.cables[2].limit = 15_000
  var plan = parse(write(edited)) else panic("it's a plan")
  expect plan.remove(:cable(2)) and plan.rig.hooks().map(it => it.limit) == [15_000]
}

test "a tick reads back, and no sample has one" (sample: Sample) {
  var plan = sample.plan()
  expect plan.pieces.all(it => not it.goes_last)
  for index in 0..plan.pieces.size by 2 { plan.pieces[index].goes_last = true }
  expect parse(write(plan)) == plan
}
