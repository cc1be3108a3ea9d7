// Shims that bring a gap within its limits, and do no harm to any other gap. This file has the rule
// for whether a stack helps, and the parts in shims/ have the rest:
// - mending: the thicknesses in one seat that would mend one gap
// - survey: what each seat can take, given all of a mold's gaps
// - suggestions: the best stack for a gap
// - spacers: what to grind when no stack helps
// - obstacles: why no stack helps
// - harm: the theorems that a real mold comes to no harm

part shims/mending, shims/survey, shims/suggestions, shims/spacers, shims/obstacles, shims/harm
part proofs/shims

import json { Json }
import ./catalogs { Catalog, Need }
import ./chains {
  Dimension, Layout, Link, could_be, distance, leads, least_travel, least_travel_with, most_travel,
  most_travel_with, obeys,
}
import ./forests { Forest, Side, has_no_repeats }
import ./parts { Parts, bypassed_seats, can_open, has_whole_parts, may_move_apart, seats_between }
import ./ranges { Range, Span }
import ./stacks { Shim, in_both, is_stack_from, thickness_of, total }
import ./stackups { Gap, Stackup }
import ./summaries { Summary, tie_goes_to }
import ./windows { Window }

// Judges a stack that someone has picked by the same rule as a suggestion, though it needn't be the
// best.
pub fn Survey.would_help(self, target: Stackup, link: Link, stack: [Shim], stock: [Shim]) -> Bool {
  proved require target.links.has(link)
  claim result == @helps(target, link.dimension, stack, stock)

  seat = link.dimension
  if target.verdict() is :within or not @can_shim_now(seat) { return false }
  kept = thickness_of(stacks.staying(seat.shims, stack))
  stacks.can_make(stack, seat.shims + stock)
    and @need(target, link).allowed(kept).admits(thickness_of(stack))
}

// ## What the claims mean

// The rule for a stack. `stock` has an item for each shim on hand.
pub spec fn Survey.helps(
  self,
  target: Stackup,
  seat: Dimension,
  stack: [Shim],
  stock: [Shim],
) -> Bool {
  is_stack_from(stack, seat.shims + stock)
    and @works(target, seat, total(stack), total(in_both(seat.shims, stack)))
}

// Whether this thickness, of which `kept` is already in the seat, mends the gap and harms no other.
pub spec fn Survey.works(
  self,
  target: Stackup,
  seat: Dimension,
  thickness: Span,
  kept: Span,
) -> Bool {
  @mends(target, seat, thickness)
    and (any link in target.links { link.dimension == seat })
    and not target.gap.limits.contains(target.range)
    and not @on_hold.has(seat)
    and every stackup in @stackups { spares(stackup, seat, thickness, kept) }
}

// Whether this thickness would leave the gap within its limits, whatever it did to the others.
pub spec fn Survey.mends(self, target: Stackup, seat: Dimension, thickness: Span) -> Bool {
  @is_usable(seat)
    and target.gap.limits.low <= least_after(target, seat, thickness)
    and most_after(target, seat, thickness) <= target.gap.limits.high
}

pub spec fn spares(stackup: Stackup, seat: Dimension, thickness: Span, kept: Span) -> Bool {
  every link in stackup.links {
    if link.dimension == seat { spares_at(stackup, link, thickness, kept) }
  }
}

spec fn spares_at(stackup: Stackup, link: Link, thickness: Span, kept: Span) -> Bool {
  (entering, leaving) = (thickness.without(kept), total(link.dimension.shims).without(kept))
  may_be_thinner = entering.low < leaving.high
  may_be_thicker = entering.high > leaving.low
  (not may_be_thinner or holds_when_thinnest(stackup, link, thickness))
    and (not may_be_thicker or holds_when_thickest(stackup, link, thickness))
}
