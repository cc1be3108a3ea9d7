// What another stack in one seat would do to one gap, leaving the mold's other gaps aside.

part of shims

// The stacks that, in this link's seat, leave the gap within its limits.
fn mending_window(stackup: Stackup, link: Link) -> Window {
  proved require stackup.links.has(link)
  claim every thickness: Span {
    (result.thinnest <= thickness.low) == holds_when_thinnest(stackup, link, thickness)
      and (thickness.high <= result.thickest) == holds_when_thickest(stackup, link, thickness)
  } by {
    only_the_seat_changes(stackup, link, thickness)
  }

  room_below = stackup.range.low - stackup.gap.limits.low
  room_above = stackup.gap.limits.high - stackup.range.high
  fitted = thickness_of(link.dimension.shims)
  if link.is_forward {
    Window { thinnest: fitted.low - room_below, thickest: fitted.high + room_above }
  } else {
    Window { thinnest: fitted.low - room_above, thickest: fitted.high + room_below }
  }
}

// The gap's range with a stack of this thickness in the link's seat, in place of the one there.
fn range_with(stackup: Stackup, link: Link, thickness: Range) -> Range {
  proved require stackup.links.has(link)
  claim result.low == least_after(stackup, link.dimension, thickness.span())
  claim result.high == most_after(stackup, link.dimension, thickness.span())

  proof only_the_seat_changes(stackup, link, thickness.span())
  fitted = thickness_of(link.dimension.shims)
  (before, after) = if link.is_forward {
    (fitted, thickness)
  } else {
    (fitted.negated(), thickness.negated())
  }

  Range {
    low: stackup.range.low - before.low + after.low,
    high: stackup.range.high - before.high + after.high,
  }
}

// ## What the claims mean

// The ends of the gap's range, added up afresh with the new stack in its seat.
pub spec fn least_after(stackup: Stackup, seat: Dimension, thickness: Span) -> Int {
  stackup.links.sum(link => least_travel_with(link, shims_after(link, seat, thickness)))
}

pub spec fn most_after(stackup: Stackup, seat: Dimension, thickness: Span) -> Int {
  stackup.links.sum(link => most_travel_with(link, shims_after(link, seat, thickness)))
}

spec fn shims_after(link: Link, seat: Dimension, thickness: Span) -> Span {
  if link.dimension == seat { thickness } else { total(link.dimension.shims) }
}

// Whether the gap is sure to meet the limit that a thinner shim moves it toward.
spec fn holds_when_thinnest(stackup: Stackup, link: Link, thickness: Span) -> Bool {
  if link.is_forward {
    stackup.gap.limits.low <= least_after(stackup, link.dimension, thickness)
  } else {
    most_after(stackup, link.dimension, thickness) <= stackup.gap.limits.high
  }
}

// Whether the gap is sure to meet the limit that a thicker shim moves it toward.
spec fn holds_when_thickest(stackup: Stackup, link: Link, thickness: Span) -> Bool {
  if link.is_forward {
    most_after(stackup, link.dimension, thickness) <= stackup.gap.limits.high
  } else {
    stackup.gap.limits.low <= least_after(stackup, link.dimension, thickness)
  }
}

spec fn holds_both_ways(stackup: Stackup, link: Link, thickness: Span) -> Bool {
  holds_when_thinnest(stackup, link, thickness) and holds_when_thickest(stackup, link, thickness)
}
