part of catalogs

// ## Listing the stacks

spec fn is_wanted(stack: [Shim], size: Int, supply: [Shim], thickest: Int) -> Bool {
  stack.size == size and is_drawn_from(stack, supply) and total(stack).high <= thickest
}

spec fn is_matched(winners: Winners, stack: [Shim]) -> Bool {
  any low, winner in winners { low == total(stack).low and tie_goes_to(winner.shims, stack) }
}

spec fn has_winners(winners: Winners, size: Int, supply: [Shim], thickest: Int) -> Bool {
  opaque
  (every low, winner in winners {
    low == winner.thickness.low and winner.size == size and is_drawn_from(winner.shims, supply)
  })
    and every stack: List<Shim> {
      if is_wanted(stack, size, supply, thickest) { is_matched(winners, stack) }
    }
}

// Whether each winner is an earlier one, or one of the smaller stacks with this shim on top.
spec fn are_built_on(winners: Winners, earlier: Winners, smaller: Winners, shim: Shim) -> Bool {
  every low, winner in winners {
    (earlier.get(low) is some(same) and identical(same, winner))
      or (low == winner.thickness.low
        and any _, base in smaller { winner.shims == base.shims + [shim] })
  }
}

// A stack either doesn't need the new shim, or is a smaller stack with that shim on top.
proof fn one_more_shim(
  earlier: Winners,
  winners: Winners,
  smaller: Winners,
  shim: Shim,
  size: Int,
  supply: [Shim],
  thickest: Int,
) {
  require has_winners(smaller, size, supply, thickest),
    has_winners(earlier, size + 1, supply, thickest)
  require are_built_on(winners, earlier, smaller, shim)
  require every _, winner in earlier { is_matched(winners, winner.shims) }
  require every _, base in smaller {
    total(base.shims + [shim]).high > thickest or is_matched(winners, base.shims + [shim])
  }

  claim has_winners(winners, size + 1, supply + [shim], thickest)

  prove every stack: List<Shim> {
    if is_wanted(stack, size + 1, supply + [shim], thickest) { is_matched(winners, stack) }
  } by {
    if stack.find(shim) is some(at) {
      spec rest = stack.without(at)
      order_is_ignored(stack, rest + [shim])
      prove is_wanted(rest, size, supply, thickest)
      prove is_matched(smaller, rest)
      prove every _, base in smaller {
        if tie_goes_to(base.shims, rest) { tie_goes_to(base.shims + [shim], rest + [shim]) }
      }
    } else {
      prove is_wanted(stack, size + 1, supply, thickest)
    }
  }
}

spec fn stands_in_for(stack: [Shim], other: [Shim]) -> Bool {
  total(stack).low >= total(other).low
    and total(stack).high <= total(other).high
    and tie_goes_to(stack, other)
}

spec fn is_thickest_first(listed: [Summary]) -> Bool {
  every later in 0..listed.size {
    every earlier in 0..later {
      listed[earlier].thickness.low > listed[later].thickness.low
        and listed[earlier].thickness.high > listed[later].thickness.high
    }
  }
}

spec fn is_shortlist(listed: [Summary], size: Int, supply: [Shim], thickest: Int) -> Bool {
  opaque
  is_thickest_first(listed)
    and (every kept in listed { kept.size == size and is_drawn_from(kept.shims, supply) })
    and every stack: List<Shim> {
      if is_wanted(stack, size, supply, thickest) {
        any kept in listed { stands_in_for(kept.shims, stack) }
      }
    }
}

// ## Searching them

// Whether `best` is as good as any stack that suits, and that adds `count` shims to `kept`.
spec fn has_tried(best: Summary?, need: Need, kept: [Shim], count: Int, stock: [Shim]) -> Bool {
  every added: List<Shim> {
    if added.size == count
        and kept.size + count <= 3
        and is_drawn_from(added, stock)
        and need.suits(kept + added, kept) {
      is_unbeaten(best, kept + added, need.mending)
    }
  }
}
