// Finds the best stack for a seat. 200 kinds of shim make over a million stacks, and a mold's gaps
// may cross seats half a million times. So the stacks are listed once, in order, and each seat
// takes a few binary searches.

part proofs/catalogs

import ./ranges { Range, Span }
import ./stacks { Shim, in_both, is_drawn_from, is_stack_from, max_shims, thickness_of, total }
import ./summaries {
  Summary, order_is_ignored, ranks_first, shared_shims_break_no_tie, tie_goes_to,
}
import ./windows { Window }

// The stacks that can be made from `stock`, apart from any that may be thicker than `thickest`.
pub type Catalog {
  pub readonly stock: List<Shim>,
  pub readonly thickest: Int,
  by_size: List<Shortlist>,
}
  claim @by_size.size == 4
  claim every size, listed in @by_size { is_shortlist(listed.stacks, size, @stock, @thickest) }

// A search reads only the thicknesses, and misses the cache less when they're packed together.
type Shortlist { stacks: List<Summary>, thicknesses: List<Range> }
  claim @thicknesses == @stacks.map(stack => stack.thickness)

pub fn Catalog.of(stock: [Shim], thickest: Int) -> Catalog {
  claim result.stock == stock and result.thickest == thickest

  var found = List.filled(max_shims + 1, Map<Int, Summary>())
  found[0][0] = Summary.empty()
  for at, shim in stock {
    invariant found.size == 4
    invariant every size in 0..4 { has_winners(found[size], size, stock[..at], thickest) }

    // The larger stacks go first, so that none gets this shim twice.
    for size in reverse 0..max_shims {
      invariant found.size == 4
      invariant every left in 0..=size { has_winners(found[left], left, stock[..at], thickest) }
      invariant every done in size + 1..4 {
        has_winners(found[done], done, stock[..at] + [shim], thickest)
      }

      add_stacks(edit found[size + 1], found[size], shim, thickest)
    }

    prove has_winners(found[0], 0, stock[..at] + [shim], thickest)
    prove stock[..at] + [shim] == stock[..at + 1]
  }

  var by_size = List<Shortlist>()
  for size, winners in take found {
    invariant by_size.size == size
    invariant every done, listed in by_size { is_shortlist(listed.stacks, done, stock, thickest) }

    listed = shortlist(winners)
    by_size.push(Shortlist { thicknesses: listed.map(stack => stack.thickness), stacks: listed })
  }

  Catalog { stock, thickest, by_size }
}

// For each least thickness, the stack of one size that would win a tie.
type Winners = Map<Int, Summary>

// Tries `shim` on top of each of the smaller stacks.
fn add_stacks(edit winners: Winners, smaller: Winners, shim: Shim, thickest: Int) {
  claim every size: Int, supply: List<Shim> {
    if has_winners(smaller, size, supply, thickest)
        and has_winners(old winners, size + 1, supply, thickest) {
      has_winners(winners, size + 1, supply + [shim], thickest)
    }
  } by {
    one_more_shim(old winners, winners, smaller, shim, size, supply, thickest)
  }

  for _, base in smaller {
    invariant are_built_on(winners, old winners, smaller, shim)

    invariant every key, tried in smaller {
      _rest.has(key)
        or total(tried.shims + [shim]).high > thickest
        or is_matched(winners, tried.shims + [shim])
    }

    stack = base.with_shim(shim)
    if stack.thickness.high <= thickest { enter(edit winners, stack) }
  }
}

fn enter(edit winners: Winners, stack: Summary) {
  claim is_matched(winners, stack.shims)
  claim every other: List<Shim> {
    if is_matched(old winners, other) { is_matched(winners, other) }
  }

  if winners.get(stack.thickness.low) is some(rival) and rival.wins_tie(stack) { return }
  winners[stack.thickness.low] = stack
}

// A stack is never the best if another's range lies inside its own. Without those, the rest are in
// order at both ends of their ranges, with the thickest first.
fn shortlist(take winners: Winners) -> List<Summary> {
  proved require every low, winner in winners { low == winner.thickness.low }
  claim every size: Int, supply: List<Shim>, thickest: Int {
    if has_winners(old winners, size, supply, thickest) {
      is_shortlist(result, size, supply, thickest)
    }
  }

  var sorted = winners.values(), listed = List<Summary>()
  sorted.sort_by_int(stack => stack.thickness.low)
  sorted.reverse()
  prove every later in 0..sorted.size {
    every earlier in 0..later { sorted[earlier].thickness.low > sorted[later].thickness.low }
  }

  prove every stack in sorted {
    any _, winner in winners { identical(winner, stack) }
  }

  prove every _, winner in winners {
    any stack in sorted { identical(winner, stack) }
  }

  for at, stack in sorted {
    invariant is_thickest_first(listed)
    invariant every kept in listed {
      any passed in sorted[..at] { identical(kept, passed) }
    }

    invariant every passed in sorted[..at] {
      any kept in listed { stands_in_for(kept.shims, passed.shims) }
    }

    if listed.last() is some(last) and last.thickness.high <= stack.thickness.high { continue }
    listed.push(stack)
  }

  listed
}

// What a seat needs. A stack has to be in `mending`, and may only be outside `sparing` on a side
// where it's no worse than the one that's `fitted`.
pub data Need { fitted: [Shim], mending: Window, sparing: Window }

// For a stack that keeps this much of the fitted one.
pub fn Need.allowed(self, kept: Range) -> Window {
  claim every thickness: Span {
    result.holds(thickness)
      == (@mending.holds(thickness) and @sparing.tolerates(thickness, total(@fitted), kept.span()))
  }

  @sparing.or_no_worse(thickness_of(@fitted), kept).intersection(@mending)
}

// Of the stacks that meet the need, from the stock and the seat's own shims.
pub fn Catalog.best(self, need: Need) -> Summary? {
  proved require need.mending.is_empty() or need.mending.thickest <= @thickest
  claim if result is some(found) { need.is_met_by(found.shims, @stock) }
  claim every stack: List<Shim> {
    if need.is_met_by(stack, @stock) { is_unbeaten(result, stack, need.mending) }
  }

  if need.mending.is_empty() { return none }

  choices = ways_to_keep(need.fitted)
  var best: Summary? = none
  for at, kept in choices {
    invariant if best is some(found) { need.is_met_by(found.shims, @stock) }
    invariant every tried in choices[..at] {
      every count in 0..4 { has_tried(best, need, tried.shims, count, @stock) }
    }

    allowed = need.allowed(kept.thickness)
    for added in 0..max_shims + 1 {
      if kept.size + added > (best?.size else max_shims) { continue }
      candidate = @best_on(kept, added, allowed, need.mending)
      prove if candidate is some(found) { need.is_met_by(found.shims, @stock) } by {
        if candidate is some(stack) { keeping_more_is_safer(need, stack.shims, kept.shims) }
      }

      // Nothing else that adds this many shims to `kept` is better.
      prove has_tried(candidate, need, kept.shims, added, @stock)
      best = better(best, candidate, need.mending)
    }
  }

  prove every stack: List<Shim> {
    if need.is_met_by(stack, @stock) { is_unbeaten(best, stack, need.mending) }
  } by {
    every_stack_is_tried(best, need, stack, @stock)
  }

  best
}

// Every choice of the fitted shims, from none to all.
fn ways_to_keep(fitted: [Shim]) -> List<Summary> {
  claim every kept in result { is_drawn_from(kept.shims, fitted) }
  claim every stack: List<Shim> {
    any kept in result { kept.shims == in_both(fitted, stack) }
  }

  var ways: List<Summary> = [Summary.empty()]
  for at, shim in fitted {
    invariant every kept in ways { is_drawn_from(kept.shims, fitted[..at]) }

    ways.append(ways.map(kept => kept.with_shim(shim)))
  }

  ways
}

// The best of the stacks in `allowed` that add `count` shims from the stock to `kept`.
fn Catalog.best_on(self, kept: Summary, count: Int, allowed: Window, mending: Window) -> Summary? {
  proved require allowed.thickest <= @thickest
  claim if result is some(found) {
    allowed.holds(total(found.shims))
      and is_drawn_from(kept.shims, found.shims)
      and is_drawn_from(found.shims, kept.shims + @stock)
  }

  claim every added: List<Shim> {
    if added.size == count
        and is_drawn_from(added, @stock)
        and allowed.holds(total(kept.shims + added)) {
      is_unbeaten(result, kept.shims + added, mending)
    }
  }

  rest = @by_size[count].most_central(allowed.less(kept.thickness), mending.less(kept.thickness))
  proof best_of_a_shortlist(
    rest,
    @by_size[count].stacks,
    count,
    @stock,
    @thickest,
    kept,
    allowed,
    mending,
    mending.less(kept.thickness),
  )
  kept.plus(try rest)
}

fn Shortlist.most_central(self, allowed: Window, mending: Window) -> Summary? {
  proved require is_thickest_first(@stacks),
    every stack in @stacks { stack.size == @stacks[0].size }
  claim if result is some(found) {
    allowed.holds(total(found.shims)) and any stack in @stacks { identical(stack, found) }
  }

  claim every stack in @stacks {
    if allowed.holds(total(stack.shims)) { is_unbeaten(result, stack.shims, mending) }
  }

  if allowed.is_empty() { return none }

  // The best is the last that's on the thick side, or the first that isn't.
  middle = end_of_thick_side(@thicknesses, allowed, mending)
  prove every at, stack in @stacks { is_thick(stack.thickness, allowed, mending) == (at < middle) }
  better(@if_allowed(middle - 1, allowed), @if_allowed(middle, allowed), mending)
}

fn end_of_thick_side(thicknesses: [Range], allowed: Window, mending: Window) -> Int {
  claim 0 <= result <= thicknesses.size
  claim result == 0 or is_thick(thicknesses[result - 1], allowed, mending)
  claim result == thicknesses.size or not is_thick(thicknesses[result], allowed, mending)

  thicknesses.size.partition_point(at => is_on_the_thick_side(thicknesses[at], allowed, mending))
}

// Whether it's too thick, or else is above the center and not too thin. That's written without
// branches, which a binary search would mispredict.
fn is_on_the_thick_side(thickness: Range, allowed: Window, mending: Window) -> Bool {
  claim result == is_thick(thickness, allowed, mending)

  above_center = (thickness.low + thickness.high) - (mending.thinnest + mending.thickest)
  max(thickness.high - allowed.thickest, min(above_center, thickness.low - allowed.thinnest + 1))
    > 0
}

fn Shortlist.if_allowed(self, at: Int, allowed: Window) -> Summary? {
  if allowed.admits(try @thicknesses.get(at)) { @stacks[at] } else { none }
}

fn better(one: Summary?, other: Summary?, mending: Window) -> Summary? {
  claim every stack: List<Shim> {
    is_unbeaten(result, stack, mending)
      == (is_unbeaten(one, stack, mending) or is_unbeaten(other, stack, mending))
  }

  first = one else return other
  second = other else return one
  if first.is_as_good(second, mending) { first } else { second }
}

// ## What the claims mean

pub spec fn Need.is_met_by(self, stack: [Shim], stock: [Shim]) -> Bool {
  is_stack_from(stack, @fitted + stock) and @suits(stack, in_both(@fitted, stack))
}

pub spec fn Need.suits(self, stack: [Shim], kept: [Shim]) -> Bool {
  @mending.holds(total(stack)) and @sparing.tolerates(total(stack), total(@fitted), total(kept))
}

pub spec fn is_unbeaten(best: Summary?, stack: [Shim], mending: Window) -> Bool {
  best is some(found) and ranks_first(found.shims, stack, mending)
}
