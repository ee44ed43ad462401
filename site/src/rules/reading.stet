// The figures that the page shows for a frame. Every load on the screen or on paper comes from
// here.
import ./piece { Foam, Piece }
import ./rig { Rig }
import ./units { Units, tenths_text }

// A hook counts as near its limit from this share of it.
pub const near_percent = 90

pub table Strain | label: Str {
  slack          | "Slack"
  fine           | "Within limit"
  near           | "Near limit"
  over           | "Over limit"
}

// `tenths` is the figure to show, in tenths of a kilogram or a pound.
pub data HookLoad { grams: Int, tenths: Int, strain: Strain }

// `hooks` is none if the frame tips, since it then has no steady loads to show.
pub data Reading { total_tenths: Int, hooks: List<HookLoad>? }

pub fn Reading.new(rig: Rig, pieces: [Piece], foam: Foam, units: Units) -> Reading {
  claim result.total_tenths == units.tenths(rig.load(pieces, foam).grams)
  claim if result.hooks is some(hooks) { hooks.map(it => it.tenths).sum() == result.total_tenths }
  claim if result.hooks is some(hooks) {
    hooks.size == rig.cables.size and every i, hook in hooks {
      hook.tenths >= 0 and (hook.strain is :over) == (hook.grams > rig.cables[i].limit)
    }
  }

  claim if result.hooks is some(hooks) {
    every i, hook in hooks {
      (hook.strain is :slack) == (hook.grams == 0)
        and (hook.strain is :fine) == (0 < hook.grams * 10 < rig.cables[i].limit * 9)
    }
  }

  claim (result.hooks is none) == (rig.pulls(pieces, foam) is none)
  claim if result.hooks is some(hooks) and rig.pulls(pieces, foam) is some(pulls) {
    every i, hook in hooks {
      hook.grams == pulls[i]
        and -units.tenth < hook.grams * 1_000_000 - hook.tenths * units.tenth < units.tenth
    }
  }

  total_tenths = units.tenths(rig.load(pieces, foam).grams)
  pulls = rig.pulls(pieces, foam) else return Reading { total_tenths, hooks: none }
  shown = units.tenths_adding_up(pulls)
  hooks = List.filled_by(pulls.size, i => {
    HookLoad { grams: pulls[i], tenths: shown[i], strain: strain_of(pulls[i], rig.cables[i].limit) }
  })

  Reading { total_tenths, hooks }
}

pub fn Reading.tips(self) -> Bool { @hooks is none }

pub fn Reading.hook(self, index: Int) -> HookLoad? { (try @hooks).get(index) }

// What to write for a hook where there's room for one word.
pub fn Reading.figure(self, index: Int) -> Text {
  load = @hook(index) else return "tips"
  if load.strain is :slack { "slack" } else { tenths_text(load.tenths) }
}

// The places of the hooks that are under this strain.
pub fn Reading.hooks_that_are(self, strain: Strain) -> List<Int> {
  claim if @hooks is some(hooks) {
    every i, hook in hooks { result.has(i) == (hook.strain == strain) }
  }

  claim every i in result { @hooks is some(hooks) and 0 <= i < hooks.size }

  count = @hooks?.size else 0
  List.filled_by(count, index => index).filter(index => @hook(index)?.strain == strain)
}

fn strain_of(grams: Int, limit: Int) -> Strain {
  if grams > limit { return :over }
  if grams * 100 >= limit * near_percent { return :near }
  if grams == 0 { :slack } else { :fine }
}

expect [0, 1, 899, 900, 1000, 1001].map(it => strain_of(it, 1000))
  == [:slack, :fine, :fine, :near, :near, :over]
