part of catalogs

// ## Listing the stacks

spec fn is_wanted(stack: [Shim], size: Int, supply: [Shim], thickest: Int) -> Bool {
  stack.size == size and is_drawn_from(stack, supply) and total(stack).high <= thickest
}

spec fn is_matched(winners: Winners, stack: [Shim]) -> Bool {
  any low, winner in winners { low == total(stack).low and tie_goes_to(winner.shims, stack) }
}

spec fn has_winners(winners: Winners, size: Int, supply: [Shim], thickest: Int) -> Bool {
  opaque
  (every low, winner in winners {
    low == winner.thickness.low and winner.size == size and is_drawn_from(winner.shims, supply)
  })
    and every stack: List<Shim> {
      if is_wanted(stack, size, supply, thickest) { is_matched(winners, stack) }
    }
}

// Whether each winner is an earlier one, or one of the smaller stacks with this shim on top.
spec fn are_built_on(winners: Winners, earlier: Winners, smaller: Winners, shim: Shim) -> Bool {
  every low, winner in winners {
    (earlier.get(low) is some(same) and identical(same, winner))
      or (low == winner.thickness.low
        and any _, base in smaller { winner.shims == base.shims + [shim] })
  }
}

// A stack either doesn't need the new shim, or is a smaller stack with that shim on top.
proof fn one_more_shim(
  earlier: Winners,
  winners: Winners,
  smaller: Winners,
  shim: Shim,
  size: Int,
  supply: [Shim],
  thickest: Int,
) {
  require has_winners(smaller, size, supply, thickest),
    has_winners(earlier, size + 1, supply, thickest)
  require are_built_on(winners, earlier, smaller, shim)
  require every low, winner in earlier {
    low != winner.thickness.low or is_matched(winners, winner.shims)
  }

  require every _, base in smaller {
    total(base.shims + [shim]).high > thickest or is_matched(winners, base.shims + [shim])
  }

  claim has_winners(winners, size + 1, supply + [shim], thickest)

  prove every stack: List<Shim> {
    if is_wanted(stack, size + 1, supply + [shim], thickest) { is_matched(winners, stack) }
  } by {
    if stack.find(shim) is some(at) {
      spec rest = stack.without(at)
      order_is_ignored(stack, rest + [shim])
      prove is_wanted(rest, size, supply, thickest)
      prove is_matched(smaller, rest)
      prove every _, base in smaller {
        if tie_goes_to(base.shims, rest) { tie_goes_to(base.shims + [shim], rest + [shim]) }
      }
    } else {
      prove is_wanted(stack, size + 1, supply, thickest)
    }
  }
}

spec fn stands_in_for(stack: [Shim], other: [Shim]) -> Bool {
  total(stack).low >= total(other).low
    and total(stack).high <= total(other).high
    and tie_goes_to(stack, other)
}

spec fn is_thickest_first(listed: [Summary]) -> Bool {
  every later in 0..listed.size {
    every earlier in 0..later {
      listed[earlier].thickness.low > listed[later].thickness.low
        and listed[earlier].thickness.high > listed[later].thickness.high
    }
  }
}

spec fn is_shortlist(listed: [Summary], size: Int, supply: [Shim], thickest: Int) -> Bool {
  opaque
  is_thickest_first(listed)
    and (every kept in listed { kept.size == size and is_drawn_from(kept.shims, supply) })
    and every stack: List<Shim> {
      if is_wanted(stack, size, supply, thickest) {
        any kept in listed { stands_in_for(kept.shims, stack) }
      }
    }
}

// ## Searching them

// Whether `best` is as good as any stack that suits, and that adds `count` shims to `kept`.
spec fn has_tried(best: Summary?, need: Need, kept: [Shim], count: Int, stock: [Shim]) -> Bool {
  every added: List<Shim> {
    if added.size == count
        and kept.size + count <= 3
        and is_drawn_from(added, stock)
        and need.suits(kept + added, kept) {
      is_unbeaten(best, kept + added, need.mending)
    }
  }
}

spec fn is_thick(thickness: Range, allowed: Window, mending: Window) -> Bool {
  is_above_center = thickness.low + thickness.high > mending.thinnest + mending.thickest
  thickness.high > allowed.thickest or (is_above_center and thickness.low >= allowed.thinnest)
}

// What beats a whole shortlist also beats the stacks that it stands in for, on top of any others.
proof fn best_of_a_shortlist(
  best: Summary?,
  listed: [Summary],
  count: Int,
  stock: [Shim],
  thickest: Int,
  kept: Summary,
  allowed: Window,
  mending: Window,
  left: Window,
) {
  require is_shortlist(listed, count, stock, thickest), allowed.thickest <= thickest
  require left.thinnest == mending.thinnest - kept.thickness.low
  require left.thickest == mending.thickest - kept.thickness.high
  require every stack in listed {
    if allowed.holds(total(kept.shims + stack.shims)) { is_unbeaten(best, stack.shims, left) }
  }

  claim every added: List<Shim> {
    if added.size == count
        and is_drawn_from(added, stock)
        and allowed.holds(total(kept.shims + added)) {
      best is some(found) and ranks_first(kept.shims + found.shims, kept.shims + added, mending)
    }
  } by {
    prove is_wanted(added, count, stock, thickest)
    prove is_unbeaten(best, added, left)
    if best is some(found) {
      shared_shims_change_no_rank(kept.shims, found.shims, added, mending, left)
    }
  }
}

proof fn shared_shims_change_no_rank(
  kept: [Shim],
  stack: [Shim],
  other: [Shim],
  mending: Window,
  left: Window,
) {
  require left.thinnest == mending.thinnest - total(kept).low
  require left.thickest == mending.thickest - total(kept).high
  require ranks_first(stack, other, left)
  claim ranks_first(kept + stack, kept + other, mending)

  if tie_goes_to(stack, other) { shared_shims_break_no_tie(kept, stack, other) }
}

// The search may count a shim as leaving while another of its kind enters. That one really stays.
proof fn keeping_more_is_safer(need: Need, stack: [Shim], kept: [Shim]) {
  require is_drawn_from(kept, need.fitted), is_drawn_from(kept, stack), need.suits(stack, kept)
  claim need.suits(stack, in_both(need.fitted, stack))

  spec staying = in_both(need.fitted, stack)
  spec more = what_is_left(staying, kept)
  order_is_ignored(staying, kept + more)
  prove total(more).width() >= 0
}

// Any stack is some of the fitted shims, and some from the stock.
proof fn every_stack_is_tried(best: Summary?, need: Need, stack: [Shim], stock: [Shim]) {
  require need.is_met_by(stack, stock)
  require every count in 0..4 {
    has_tried(best, need, in_both(need.fitted, stack), count, stock)
  }

  claim is_unbeaten(best, stack, need.mending)

  spec kept = in_both(need.fitted, stack)
  spec added = what_is_left(stack, kept)
  order_is_ignored(stack, kept + added)
  prove is_drawn_from(added, stock)
}

spec fn what_is_left(shims: [Shim], taken: [Shim]) -> [Shim] {
  claim every shim: Shim {
    result.count_of(shim) == max(shims.count_of(shim) - taken.count_of(shim), 0)
  }

  last = shims.last() else return []
  earlier = what_is_left(shims[..shims.size - 1], taken)
  if shims.count_of(last) > taken.count_of(last) { earlier + [last] } else { earlier }
}
