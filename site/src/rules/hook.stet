// The hooks in the ceiling. Each cable records where its own is, and those that were put at one
// place are one hook.
import ./geometry { Place }
import ./piece { Grams }
import ./rig { Cable }

// `cables` are places in the frame's list of cables.
pub data Hook { at: Place, is_placed: Bool, limit: Grams, cables: List<Int> }

// Whether these are some of the first `count` cables, in order and with none twice.
pub spec fn is_choice(chosen: [Int], count: Int) -> Bool {
  (every cable in chosen { 0 <= cable < count }) and every later in 0..chosen.size {
    every earlier in 0..later { chosen[earlier] < chosen[later] }
  }
}

// They're in the order of their first cables.
pub fn hooks_of(cables: [Cable]) -> List<Hook> {
  claim every hook in result {
    not hook.cables.is_empty() and is_choice(hook.cables, cables.size)
  }

  var hooks = List<Hook>()
  for index, cable in cables {
    (at, is_placed) = (cable.top(), cable.hook is not none)
    if is_placed and hooks.find_where(it => it.is_placed and it.at == at) is some(shared) {
      hooks[shared].cables.push(index)
      hooks[shared].limit = min(hooks[shared].limit, cable.limit)
    } else {
      hooks.push(Hook { at, is_placed, limit: cable.limit, cables: [index] })
    }
  }

  hooks
}

// Hooks are lettered by their place in the list.
pub fn hook_name(index: Int) -> Text { "{Char(u8(Int('A') + index))}" }

// The place in the list of the hook that a cable hangs from.
pub fn hook_of(cable: Int, hooks: [Hook]) -> Size {
  hooks.find_where(it => it.cables.has(cable)) else panic("every cable has a hook")
}

// A cable goes by its hook's letter, with a number if the hook is shared.
pub fn cable_name(cable: Int, hooks: [Hook]) -> Text {
  index = hook_of(cable, hooks)
  cables = hooks[index].cables
  if cables.size == 1 {
    hook_name(index)
  } else {
    "{hook_name(index)}{cables.count(it => it <= cable)}"
  }
}
