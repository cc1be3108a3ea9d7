// Chooses the best of the stacks that would help a gap.

part of shims

// Have `seat` hold just `stack`, and the gap will be in `range`.
pub data Suggestion { seat: Dimension, stack: Summary, range: Range }

// Of the stacks that help, returns one with the fewest shims. Ties go to the one that leaves the
// gap furthest from its nearer limit, then to the first seat in the chain, then to the least
// tolerance, and then to the lowest ids.
pub fn Survey.suggest(self, target: Stackup, catalog: Catalog) -> Suggestion? {
  proved require target.gap.limits.contains(target.range) or is_enough(catalog.thickest, target)
  claim if result is some(found) {
    @helps(target, found.seat, found.stack.shims, catalog.stock)
      and found.range.low == least_after(target, found.seat, total(found.stack.shims))
      and found.range.high == most_after(target, found.seat, total(found.stack.shims))
  }

  claim every at in 0..target.links.size {
    every stack: List<Shim> { @is_preferred(result, target, at, stack, catalog.stock) }
  }

  claim if result is none {
    every link in target.links {
      every stack: List<Shim> { not @helps(target, link.dimension, stack, catalog.stock) }
    }
  }

  if target.verdict() is :within { return none }

  var best: Suggestion? = none, best_margin = 0
  for at, link in target.links {
    invariant if best is some(found) { best_margin == room(target, found.seat, found.stack.shims) }
    invariant if best is some(found) {
      any passed in target.links[..at] { passed.dimension == found.seat }
    }

    invariant every done in 0..at {
      every stack: List<Shim> { @is_preferred(best, target, done, stack, catalog.stock) }
    }

    stack = @best_in(target, link, catalog) else continue
    range = range_with(target, link, stack.thickness)
    margin = min(range.low - target.gap.limits.low, target.gap.limits.high - range.high)
    if best is some(found) and (found.stack.size, -best_margin) <= (stack.size, -margin) {
      continue
    }

    best = Suggestion { seat: link.dimension, stack, range }
    best_margin = margin
  }

  best
}

fn Survey.best_in(self, target: Stackup, link: Link, catalog: Catalog) -> Summary? {
  proved require target.links.has(link), not target.gap.limits.contains(target.range)
  proved require is_enough(catalog.thickest, target)
  claim if result is some(found) { @helps(target, link.dimension, found.shims, catalog.stock) }
  claim every stack: List<Shim> {
    if @helps(target, link.dimension, stack, catalog.stock) {
      result is some(found)
        and outranks(
          target,
          link.dimension,
          found.shims,
          link.dimension,
          stack,
          tie_goes_to(found.shims, stack),
        )
    }
  }

  if not @can_shim_now(link.dimension) { return none }
  need = @need(target, link)
  proof is_the_mending_window(need.mending, target, link, catalog.thickest)
  prove every stack: List<Shim> {
    @helps(target, link.dimension, stack, catalog.stock) == need.is_met_by(stack, catalog.stock)
  }

  catalog.best(need)
}

// ## What the claims mean

// How far the gap would be from its nearer limit, in the worst case.
pub spec fn room(target: Stackup, seat: Dimension, stack: [Shim]) -> Int {
  min(
    least_after(target, seat, total(stack)) - target.gap.limits.low,
    target.gap.limits.high - most_after(target, seat, total(stack)),
  )
}

// Whether it's right to offer `best`, and not this stack in the seat of link `at`.
pub spec fn Survey.is_preferred(
  self,
  best: Suggestion?,
  target: Stackup,
  at: Int,
  stack: [Shim],
  stock: [Shim],
) -> Bool {
  link = target.links.get(at) else return true
  if not @helps(target, link.dimension, stack, stock) { return true }

  found = best else return false
  wins_tie = (any passed in target.links[..at] { passed.dimension == found.seat })
    or (link.dimension == found.seat and tie_goes_to(found.stack.shims, stack))
  outranks(target, found.seat, found.stack.shims, link.dimension, stack, wins_tie)
}

pub spec fn outranks(
  target: Stackup,
  seat: Dimension,
  stack: [Shim],
  other_seat: Dimension,
  other: [Shim],
  wins_tie: Bool,
) -> Bool {
  if stack.size != other.size { return stack.size < other.size }
  lead = room(target, seat, stack) - room(target, other_seat, other)
  lead > 0 or (lead == 0 and wins_tie)
}
