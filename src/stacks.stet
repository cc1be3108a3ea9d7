// A stack is the shims that one seat holds. A kind may repeat, and their order doesn't matter.

import ./ranges { Range, Span }

pub const max_shims = 3

// One shim. `id` is its kind's, so those of a kind are equal.
pub data Shim { id: Int, thickness: Range } where thickness.low > 0

pub fn thickness_of(stack: [Shim]) -> Range {
  claim result.span() == total(stack)

  Range { low: stack.sum(shim => shim.thickness.low), high: stack.sum(shim => shim.thickness.high) }
}

// The shims that stay in a seat when `stack` replaces `fitted`.
pub fn staying(fitted: [Shim], stack: [Shim]) -> List<Shim> {
  claim result == in_both(fitted, stack)

  var kept = List<Shim>()
  for shim in fitted {
    if copies(kept, shim) < copies(stack, shim) { kept.push(shim) }
  }

  kept
}

pub fn can_make(stack: [Shim], supply: [Shim]) -> Bool {
  claim result == is_stack_from(stack, supply)

  stack.size <= max_shims and stack.all(shim => copies(stack, shim) <= copies(supply, shim))
}

fn copies(shims: [Shim], shim: Shim) -> Int {
  claim result == shims.count_of(shim)

  shims.count(other => other == shim)
}

// Returns none if `supply` has no shim of one of these kinds.
pub fn look_up(ids: [Int], supply: [Shim]) -> List<Shim>? {
  claim if result is some(stack) { stack.map(shim => shim.id) == ids }
  claim (result is not none) == every id in ids {
    any shim in supply { shim.id == id }
  }

  claim if result is some(stack) {
    every shim in stack { supply.has(shim) }
  }

  var stack = List<Shim>()
  for id in ids { stack.push(try supply.first_where(shim => shim.id == id)) }
  stack
}

// What's shown as a stack's `shim_id`.
pub fn only_id(ids: [Int]) -> Int? {
  if ids is [only] { only } else { none }
}

// ## What the claims mean

pub spec fn total(stack: [Shim]) -> Span {
  Span { low: stack.sum(shim => shim.thickness.low), high: stack.sum(shim => shim.thickness.high) }
}

// Whether `shims` has no more of any kind than `supply` does.
pub spec fn is_drawn_from(shims: [Shim], supply: [Shim]) -> Bool {
  every shim: Shim { shims.count_of(shim) <= supply.count_of(shim) }
}

pub spec fn is_stack_from(stack: [Shim], supply: [Shim]) -> Bool {
  stack.size <= 3 and is_drawn_from(stack, supply)
}

pub spec fn in_both(fitted: [Shim], stack: [Shim]) -> [Shim] {
  claim every shim: Shim {
    result.count_of(shim) == min(fitted.count_of(shim), stack.count_of(shim))
  }

  last = fitted.last() else return []
  earlier = in_both(fitted[..fitted.size - 1], stack)
  if earlier.count_of(last) < stack.count_of(last) { earlier + [last] } else { earlier }
}
