// The one thing that the florist most needs to hear about a frame.
import ./hook { cable_name, hook_name }
import ./piece { Foam, Piece }
import ./reading { Reading, Strain }
import ./rig { Rig, is_safe }
import ./steadiness { only_just_balances }
import ./units { Units }
import ./words { in_words }

pub type Tone = success | warning | danger
pub data Verdict { tone: Tone, headline: Text, detail: Text }

// The hooks or the cables that are under one strain, dry or soaked, and when.
type Finding { places: List<Int>, when: Text }

const all_clear = "Every hook is within its limit, dry and soaked"
const barely_balances = "The frame only just balances"

spec fn has_room_to_spare(rig: Rig, pieces: [Piece], foam: Foam) -> Bool {
  pulls = rig.pulls(pieces, foam) else return false
  (loads, hooks) = (rig.loads_from(pulls), rig.hooks())
  (every pull in pulls { pull > 0 })
    and loads.size == hooks.size
    and every index, hook in hooks { loads[index] * 10 < hook.limit * 9 }
}

pub fn Verdict.new(rig: Rig, pieces: [Piece], units: Units) -> Verdict {
  // It's red just when the frame tips or a hook is over its limit, dry or soaked.
  claim (result.tone is :danger) == not is_safe(rig, pieces)

  // The all-clear is always green, and nothing else is.
  claim (result.headline == all_clear) == (result.tone is :success)

  // It isn't given while a cable is slack, or a hook is at 90% of its limit. Otherwise it's only
  // withheld from a frame that a touch could tip.
  spec has_room = has_room_to_spare(rig, pieces, :dry) and has_room_to_spare(rig, pieces, :soaked)
  claim if result.tone is :success { has_room }
  claim if has_room {
    result.headline == all_clear or result.headline == barely_balances
  }

  (dry, soaked) = (Reading(rig, pieces, :dry, units), Reading(rig, pieces, :soaked, units))

  if rig.cables.is_empty() {
    return say(:danger, "Nothing holds the frame up", "Add a cable for each ceiling hook.")
  }

  if dry.tips() or soaked.tips() {
    headline = "The frame tips {when(dry.tips(), soaked.tips())}"
    return say(:danger, headline, "Its balance point isn't between the cables.")
  }

  if find(:over, dry, soaked) is some(over) {
    headline = over.sentence(hook_name, "Hook", "is over its limit", "are over their limits")
    excesses = over.places.map(hook => excess(rig, dry, soaked, hook, units))
    return say(:danger, headline, excesses.join(" "))
  }

  if not (dry.slack_cables.is_empty() and soaked.slack_cables.is_empty()) {
    slack = Finding(dry.slack_cables, soaked.slack_cables)
    headline = slack.sentence(it => cable_name(it, rig.hooks()), "Cable", "goes slack", "go slack")
    return say(:warning, headline, "A slack cable holds nothing, so the others carry it all.")
  }

  if only_just_balances(rig, pieces) {
    return say(:warning, barely_balances, "A touch could tip it. Spread the cables out.")
  }

  detail = busiest(rig, dry, soaked)
  if find(:near, dry, soaked) is some(near) {
    return say(
      :warning,
      near.sentence(hook_name, "Hook", "is near its limit", "are near their limits"),
      detail,
    )
  }

  say(:success, all_clear, detail)
}

fn say(tone: Tone, headline: Str, detail: Str) -> Verdict { Verdict { tone, headline, detail } }

table when(is_so_dry: Bool, is_so_soaked: Bool) -> Str {
  true  | true  => "both dry and soaked"
  false | true  => "once the foam is soaked"
  _     | false => "while the foam is dry"
}

spec fn has_none(reading: Reading, strain: Strain) -> Bool {
  if reading.hooks is some(hooks) {
    every hook in hooks { hook.strain != strain }
  } else {
    true
  }
}

fn find(strain: Strain, dry: Reading, soaked: Reading) -> Finding? {
  claim (result is none) == (has_none(dry, strain) and has_none(soaked, strain))

  (if_dry, if_soaked) = (dry.hooks_that_are(strain), soaked.hooks_that_are(strain))
  if if_dry.is_empty() and if_soaked.is_empty() { return none }
  Finding(if_dry, if_soaked)
}

fn Finding.new(if_dry: [Int], if_soaked: [Int]) -> Finding {
  places = Set.of(if_dry + if_soaked).keys().sorted()
  (is_so_dry, is_so_soaked) = (not if_dry.is_empty(), not if_soaked.is_empty())
  if is_so_dry and is_so_soaked and if_dry != if_soaked {
    return Finding { places, when: "either dry or soaked" }
  }

  Finding { places, when: when(is_so_dry, is_so_soaked) }
}

fn Finding.sentence(
  self,
  name_of: fn(Int) -> Text,
  noun: Str,
  for_one: Str,
  for_several: Str,
) -> Text {
  names = in_words(@places.map(name_of))
  if @places.size == 1 { return "{noun} {names} {for_one} {@when}" }
  "{noun}s {names} {for_several} {@when}"
}

fn excess(rig: Rig, dry: Reading, soaked: Reading, hook: Int, units: Units) -> Text {
  grams = most_on(hook, dry, soaked) - rig.hooks()[hook].limit
  amount = if units.tenths(grams) == 0 {
    "less than 0.1 {units.weight}"
  } else {
    units.weight_text(grams)
  }

  "{hook_name(hook)} is over by {amount}."
}

fn busiest(rig: Rig, dry: Reading, soaked: Reading) -> Text {
  hooks = rig.hooks()
  shares = List.filled_by(hooks.size, hook => {
    (hook, most_on(hook, dry, soaked) * 100 / hooks[hook].limit)
  })

  (hook, percent) = shares.min_by(share => -share.1) else panic("the frame has cables")
  "The busiest hook is {hook_name(hook)}, at {percent}% of its limit."
}

// Water in a piece that hangs past the cables lifts the far hooks, so a hook can hold more dry.
fn most_on(hook: Int, dry: Reading, soaked: Reading) -> Int {
  max(load_on(dry, hook), load_on(soaked, hook))
}

fn load_on(reading: Reading, hook: Int) -> Int {
  reading.hook(hook)?.grams else panic("a frame that hangs has a load on each hook")
}
