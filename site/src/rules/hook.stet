// The hooks in the ceiling. Each cable records where its own is, and those that were put at one
// place are one hook.
import ./geometry { Place }
import ./piece { Grams }
import ./rig { Cable }

// `cables` are places in the frame's list of cables.
pub data Hook { at: Place, is_placed: Bool, limit: Grams, cables: List<Int> }

// Whether these are some of the first `count` cables, in order and with none twice.
pub spec fn is_choice(chosen: [Int], count: Int) -> Bool {
  (every cable in chosen { 0 <= cable < count }) and every later in 0..chosen.size {
    every earlier in 0..later { chosen[earlier] < chosen[later] }
  }
}

// Whether this hook holds only cables that go to it, of the first `count`, and has their lowest
// limit.
spec fn is_hook_for(hook: Hook, cables: [Cable], count: Int) -> Bool {
  count <= cables.size
    and not hook.cables.is_empty()
    and is_choice(hook.cables, count)
    and (hook.is_placed or hook.cables.size == 1)
    and (every i in hook.cables {
      cables[i].top() == hook.at
        and (cables[i].hook is not none) == hook.is_placed
        and hook.limit <= cables[i].limit
    })
    and (any i in hook.cables { hook.limit == cables[i].limit })
}

spec fn are_apart(hooks: [Hook]) -> Bool {
  every later in 0..hooks.size {
    every earlier in 0..later {
      not (hooks[earlier].is_placed
        and hooks[later].is_placed
        and hooks[earlier].at == hooks[later].at)
    }
  }
}

// Whatever weights the first `count` cables carry, these hooks carry all of it, and none twice.
pub spec fn carry_it_all(hooks: [Hook], weights: [Int], count: Int) -> Bool {
  0 <= count <= weights.size
    and (every hook in hooks { is_choice(hook.cables, weights.size) })
    and hooks.sum(hook => carried_by(hook.cables, weights)) == weights[..count].sum()
}

pub spec fn carried_by(chosen: [Int], weights: [Int]) -> Int {
  chosen.sum(i => weights.get(i) else 0)
}

// They're in the order of their first cables.
pub fn hooks_of(cables: [Cable]) -> List<Hook> {
  claim every hook in result { is_hook_for(hook, cables, cables.size) }
  claim are_apart(result)
  claim every weights: List<Int> {
    if weights.size == cables.size { carry_it_all(result, weights, cables.size) }
  }

  // Until one is placed, each cable has its own.
  claim if every cable in cables { cable.hook is none } {
    result.size == cables.size and every index, hook in result { hook.cables == [index] }
  }

  var hooks = List<Hook>()
  for index, cable in cables {
    invariant every hook in hooks { is_hook_for(hook, cables, index) }
    invariant every weights: List<Int> {
      if weights.size == cables.size { carry_it_all(hooks, weights, index) }
    }

    (at, is_placed) = (cable.top(), cable.hook is not none)
    if is_placed and hooks.find_where(it => it.is_placed and it.at == at) is some(shared) {
      hooks[shared].cables.push(index)
      hooks[shared].limit = min(hooks[shared].limit, cable.limit)
    } else {
      hooks.push(Hook { at, is_placed, limit: cable.limit, cables: [index] })
    }
  }

  hooks
}

// Hooks are lettered by their place in the list.
pub fn hook_name(index: Int) -> Text { "{Char(u8(Int('A') + index))}" }

// The place in the list of the hook that a cable hangs from.
pub fn hook_of(cable: Int, hooks: [Hook]) -> Size {
  hooks.find_where(it => it.cables.has(cable)) else panic("every cable has a hook")
}

// A cable goes by its hook's letter, with a number if the hook is shared.
pub fn cable_name(cable: Int, hooks: [Hook]) -> Text {
  index = hook_of(cable, hooks)
  cables = hooks[index].cables
  if cables.size == 1 {
    hook_name(index)
  } else {
    "{hook_name(index)}{cables.count(it => it <= cable)}"
  }
}
