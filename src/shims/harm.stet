// The harm that must never happen. These theorems speak of a real mold before and after shims are
// swapped, and not of ranges or windows.

part of shims

// The real thicknesses of the shims that stayed in `seat`, that came out of it, and that went in.
pub spec data Swap { seat: Dimension, kept: Int, removed: Int, inserted: Int }

// Whether the swap could be one to a stack of this thickness, of which `kept` was already there.
pub spec fn Swap.is_to(self, thickness: Span, kept: Span) -> Bool {
  kept.has(@kept)
    and total(@seat.shims).without(kept).has(@removed)
    and thickness.without(kept).has(@inserted)
}

// Whether the real mold was as this dimension says, and only the swap has changed it.
pub spec fn is_swapped(before: Layout, after: Layout, swap: Swap, dimension: Dimension) -> Bool {
  was = distance(before, dimension.from, dimension.to)
  now = distance(after, dimension.from, dimension.to)
  if dimension != swap.seat { return obeys(before, dimension) and now == was }
  holds_what_is_removed(before, swap) and now == was - swap.removed + swap.inserted
}

pub spec fn holds_what_is_removed(before: Layout, swap: Swap) -> Bool {
  seat = swap.seat
  bare = distance(before, seat.from, seat.to) - swap.kept - swap.removed
  could_be(Dimension { ..seat, shims: [] }, bare)
    and total(seat.shims).has(swap.kept + swap.removed)
}

// The gap that a stack was suggested for ends up within its limits. Every other gap that was within
// its limits stays there, and one that was out gets no further out.
pub proof fn a_suggestion_does_no_harm(
  survey: Survey,
  target: Stackup,
  other: Stackup,
  stack: [Shim],
  stock: [Shim],
  swap: Swap,
  before: Layout,
  after: Layout,
) {
  require survey.helps(target, swap.seat, stack, stock)
  require swap.is_to(total(stack), total(in_both(swap.seat.shims, stack)))
  require survey.stackups.has(other)
  require every link in target.links { is_swapped(before, after, swap, link.dimension) }
  require every link in other.links { is_swapped(before, after, swap, link.dimension) }

  spec was = distance(before, other.gap.from, other.gap.to)
  spec now = distance(after, other.gap.from, other.gap.to)
  claim target.gap.limits.has(distance(after, target.gap.from, target.gap.to))
  claim min(was, other.gap.limits.low) <= now <= max(was, other.gap.limits.high)

  effect_of_a_swap(target.links, target.gap.from, target.gap.to, total(stack), swap, before, after)
  a_spared_gap_is_unharmed(
    other,
    total(stack),
    total(in_both(swap.seat.shims, stack)),
    swap,
    before,
    after,
  )
}

// The same goes for any piece in a spacer's range, once the seat's whole stack has come out.
pub proof fn a_spacer_does_no_harm(
  survey: Survey,
  target: Stackup,
  other: Stackup,
  swap: Swap,
  before: Layout,
  after: Layout,
) {
  require survey.piece_works(target, swap.seat, swap.inserted)
  require swap.kept == 0, total(swap.seat.shims).has(swap.removed)
  require survey.stackups.has(other)
  require every link in target.links { is_swapped(before, after, swap, link.dimension) }
  require every link in other.links { is_swapped(before, after, swap, link.dimension) }

  spec was = distance(before, other.gap.from, other.gap.to)
  spec now = distance(after, other.gap.from, other.gap.to)
  claim target.gap.limits.has(distance(after, target.gap.from, target.gap.to))
  claim min(was, other.gap.limits.low) <= now <= max(was, other.gap.limits.high)

  spec piece = Span.exactly(swap.inserted)
  effect_of_a_swap(target.links, target.gap.from, target.gap.to, piece, swap, before, after)
  a_spared_gap_is_unharmed(other, piece, Span.exactly(0), swap, before, after)
}

// Whether this side's faces have all moved that far along the axis, and no others have moved.
pub spec fn has_slid(before: Layout, after: Layout, side: Side, travel: Int) -> Bool {
  every face: Int {
    (after.get(face) else 0) - (before.get(face) else 0)
      == if side.faces.has(face) { travel } else { 0 }
  }
}

// The proof above supposes that a swap changes only its seat. Solid parts can really do that: there
// are whole parts whose sliding makes room for the stack, and leaves every other dimension alone.
pub proof fn solid_parts_can_make_the_swap(
  forest: Forest,
  parts: Parts,
  gaps: [Gap],
  target: Stackup,
  thickness: Span,
  kept: Span,
  swap: Swap,
  before: Layout,
) {
  require Survey.of(forest, parts, gaps).stackups.has(target)
  require Survey.of(forest, parts, gaps).works(target, swap.seat, thickness, kept)
  require every dimension in forest.dimensions { obeys(before, dimension) }
  require holds_what_is_removed(before, swap)

  spec growth = swap.inserted - swap.removed
  claim any side: Side {
    has_whole_parts(side, parts) and every after: Layout {
      if has_slid(
        before,
        after,
        side,
        if side.faces.has(swap.seat.to) { growth } else { -growth },
      ) {
        every dimension in forest.dimensions { is_swapped(before, after, swap, dimension) }
      }
    }
  }

  prove can_open(swap.seat, forest.dimensions, parts)
}

// Nobody knows how much room a gap has until it has a chain. So a suggested stack doesn't move one
// that has none, whichever whole parts turn out to slide with the seat.
pub proof fn a_suggestion_moves_no_gap_that_lacks_a_chain(
  forest: Forest,
  parts: Parts,
  gaps: [Gap],
  target: Stackup,
  seat: Dimension,
  thickness: Span,
  kept: Span,
  side: Side,
) {
  require Survey.of(forest, parts, gaps).stackups.has(target)
  require Survey.of(forest, parts, gaps).works(target, seat, thickness, kept)
  require has_whole_parts(side, parts), side.hangs_by(seat, forest.dimensions)
  claim every gap in gaps {
    forest.joins(gap.from, gap.to) or not side.splits(gap.from, gap.to)
  }
}
