// The figures that the page shows for a frame. Every hook's load on the screen or on paper comes
// from here.
import ./piece { Foam, Piece }
import ./rig { Rig, is_within_limits }
import ./units { Units, tenths_text }

// A hook counts as near its limit from this share of it.
pub const near_percent = 90

pub table Strain | label: Str {
  slack          | "Slack"
  fine           | "Within limit"
  near           | "Near limit"
  over           | "Over limit"
}

// `tenths` is the figure to show for the load, in tenths of a kilogram or a pound, and
// `carried_tenths` is the one for the weight that the hook holds up.
pub data HookLoad { grams: Int, tenths: Int, carried_tenths: Int, strain: Strain }

// `hooks` is none if the frame tips, since it then has no steady loads to show.
pub data Reading { total_tenths: Int, hooks: List<HookLoad>?, slack_cables: List<Int> = [] }

pub fn Reading.new(rig: Rig, pieces: [Piece], foam: Foam, units: Units) -> Reading {
  claim result.total_tenths == units.tenths(rig.load(pieces, foam).grams)
  claim if result.hooks is some(hooks) {
    hooks.map(it => it.carried_tenths).sum() == result.total_tenths
  }

  // With no hook placed, the loads' own figures add up too.
  claim if result.hooks is some(hooks) and not rig.has_placed_hook() {
    every hook in hooks { hook.tenths == hook.carried_tenths }
  }

  claim if result.hooks is some(hooks) {
    hooks.size == rig.hooks().size and every i, hook in hooks {
      hook.tenths >= hook.carried_tenths >= 0
        and (hook.strain is :over) == (hook.grams > rig.hooks()[i].limit)
    }
  }

  claim if result.hooks is some(hooks) {
    every i, hook in hooks {
      (hook.strain is :slack) == (hook.grams == 0)
        and (hook.strain is :fine) == (0 < hook.grams * 10 < rig.hooks()[i].limit * 9)
    }
  }

  claim is_within_limits(rig, pieces, foam)
    == (result.hooks is some(hooks) and every hook in hooks { hook.strain is not :over })

  claim (result.hooks is none) == (rig.pulls(pieces, foam) is none)
  claim if result.hooks is some(hooks) and rig.pulls(pieces, foam) is some(pulls) {
    every i, hook in hooks {
      hook.grams == rig.loads_from(pulls)[i]
        and is_shown_as(hook.grams, hook.tenths, units)
        and is_shown_as(rig.carried_from(pulls)[i], hook.carried_tenths, units)
    }
  }

  claim if rig.pulls(pieces, foam) is some(pulls) {
    (every cable, pull in pulls { result.slack_cables.has(cable) == (pull == 0) })
      and every cable in result.slack_cables { 0 <= cable < pulls.size }
  }

  total_tenths = units.tenths(rig.load(pieces, foam).grams)
  pulls = rig.pulls(pieces, foam) else return Reading { total_tenths, hooks: none }
  slack_cables = List.filled_by(pulls.size, cable => cable).filter(cable => pulls[cable] == 0)
  Reading { total_tenths, hooks: hook_loads(rig, pulls, units), slack_cables }
}

fn hook_loads(rig: Rig, pulls: [Int], units: Units) -> List<HookLoad> {
  proved require pulls.size == rig.cables.size and every pull in pulls { pull >= 0 }
  claim result.size == rig.hooks().size and result.size == rig.loads_from(pulls).size
  claim result.map(it => it.carried_tenths).sum() == units.tenths(pulls.sum())
  claim every i, hook in result {
    hook.grams == rig.loads_from(pulls)[i]
      and hook.strain == strain_of(hook.grams, rig.hooks()[i].limit)
      and hook.tenths >= hook.carried_tenths >= 0
      and (rig.has_placed_hook() or hook.tenths == hook.carried_tenths)
      and is_shown_as(hook.grams, hook.tenths, units)
      and is_shown_as(rig.carried_from(pulls)[i], hook.carried_tenths, units)
  }

  (hooks, loads, carried) = (rig.hooks(), rig.loads_from(pulls), rig.carried_from(pulls))
  shown = units.tenths_adding_up(carried)
  found = List.filled_by(hooks.size, i => HookLoad {
    grams: loads[i],
    tenths: load_tenths(loads[i], carried[i], shown[i], units),
    carried_tenths: shown[i],
    strain: strain_of(loads[i], hooks[i].limit),
  })

  found
}

// Whether a figure is within a tenth of a weight.
spec fn is_shown_as(grams: Int, tenths: Int, units: Units) -> Bool {
  -units.tenth < grams * 1_000_000 - tenths * units.tenth < units.tenth
}

// A carried weight may have been rounded either way to make the total. Its load mustn't read as
// less, or differ if it's the same.
fn load_tenths(load: Int, carried: Int, carried_tenths: Int, units: Units) -> Int {
  claim if load >= carried and is_shown_as(carried, carried_tenths, units) {
    is_shown_as(load, result, units)
  }

  if load == carried { carried_tenths } else { max(units.tenths(load), carried_tenths) }
}

pub fn Reading.tips(self) -> Bool { @hooks is none }

pub fn Reading.hook(self, index: Int) -> HookLoad? { (try @hooks).get(index) }

// What to write for a hook where there's room for one word.
pub fn Reading.figure(self, index: Int) -> Text {
  load = @hook(index) else return "tips"
  if load.strain is :slack { "slack" } else { tenths_text(load.tenths) }
}

// The places of the hooks that are under this strain.
pub fn Reading.hooks_that_are(self, strain: Strain) -> List<Int> {
  claim if @hooks is some(hooks) {
    every i, hook in hooks { result.has(i) == (hook.strain == strain) }
  }

  claim every i in result { @hooks is some(hooks) and 0 <= i < hooks.size }

  count = @hooks?.size else 0
  List.filled_by(count, index => index).filter(index => @hook(index)?.strain == strain)
}

fn strain_of(grams: Int, limit: Int) -> Strain {
  if grams > limit { return :over }
  if grams * 100 >= limit * near_percent { return :near }
  if grams == 0 { :slack } else { :fine }
}

expect [0, 1, 899, 900, 1000, 1001].map(it => strain_of(it, 1000))
  == [:slack, :fine, :fine, :near, :near, :over]
