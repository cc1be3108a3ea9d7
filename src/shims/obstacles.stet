// The reasons that a gap may have no suggestion. The first that applies is given.

part of shims

pub type Obstacle =
  | no_seat
  | seat_bypassed
  | range_too_wide
  | no_thickness_fits
  | nothing_in_stock_fits
  | other_gap_has_no_chain
  | would_harm_other_gaps

pub Obstacle is Json

// Says what's in the way, for a gap that isn't within its limits and has no suggestion.
pub fn Survey.obstacle(self, target: Stackup, catalog: Catalog) -> Obstacle {
  proved require is_enough(catalog.thickest, target)

  spec has_seat = any link in target.links { link.dimension.takes_shim }
  spec has_usable_seat = any link in target.links { @is_usable(link.dimension) }
  spec is_narrow = any link in target.links {
    @is_usable(link.dimension) and is_narrow_enough(target, link.dimension)
  }

  spec has_thickness = any link in target.links { @could_grind(target, link.dimension) }
  spec is_mendable = any link in target.links { @can_mend(target, link.dimension, catalog.stock) }

  spec is_held_up = any link in target.links {
    @on_hold.has(link.dimension) and @can_mend(target, link.dimension, catalog.stock)
  }

  claim (result is :no_seat) == not has_seat
  claim (result is :seat_bypassed) == (has_seat and not has_usable_seat)
  claim (result is :range_too_wide) == (has_usable_seat and not is_narrow)
  claim (result is :no_thickness_fits) == (is_narrow and not has_thickness)
  claim (result is :nothing_in_stock_fits) == (has_thickness and not is_mendable)
  claim (result is :other_gap_has_no_chain) == is_held_up
  claim (result is :would_harm_other_gaps) == (is_mendable and not is_held_up)

  if not target.links.any(link => link.dimension.takes_shim) { return :no_seat }
  seats = target.links.filter(link => @can_shim(link.dimension))
  if seats.is_empty() { return :seat_bypassed }
  if not seats.any(link => @has_mending_piece(target, link)) {
    prove not is_mendable  // A piece could stand in for any stack that mended it.
    return if seats.any(link => is_no_wider_than_limits(target, link)) {
      :no_thickness_fits
    } else {
      :range_too_wide
    }
  }

  if not seats.any(link => @has_mending_stack(target, link, catalog)) {
    return :nothing_in_stock_fits
  }

  must_wait =
    seats.any(link => @on_hold.has(link.dimension) and @has_mending_stack(target, link, catalog))
  if must_wait { :other_gap_has_no_chain } else { :would_harm_other_gaps }
}

fn is_no_wider_than_limits(target: Stackup, link: Link) -> Bool {
  proved require target.links.has(link)
  claim result == is_narrow_enough(target, link.dimension)

  proof only_the_seat_changes(target, link, Span.exactly(0))
  not mending_window(target, link).is_empty()
}

fn Survey.has_mending_piece(self, target: Stackup, link: Link) -> Bool {
  proved require target.links.has(link), @is_usable(link.dimension)
  claim result == @could_grind(target, link.dimension)
  claim if result { is_narrow_enough(target, link.dimension) }
  claim result or every stack: List<Shim> { not @mends(target, link.dimension, total(stack)) }

  window = mending_window(target, link)
  prove @mends(target, link.dimension, Span.exactly(window.thickest))
    == (window.thinnest <= window.thickest)
  not window.is_empty() and window.thickest >= 0
}

fn Survey.has_mending_stack(self, target: Stackup, link: Link, catalog: Catalog) -> Bool {
  proved require target.links.has(link), @is_usable(link.dimension)
  proved require is_enough(catalog.thickest, target)
  claim result == @can_mend(target, link.dimension, catalog.stock)

  mending = mending_window(target, link)
  proof is_the_mending_window(mending, target, link, catalog.thickest)

  // The other gaps don't count here. A stack that's in `mending` also spares that window, so this
  // asks only whether some stack mends the gap.
  catalog.best(Need { fitted: link.dimension.shims, mending, sparing: mending }) is not none
}

// ## What the claims mean

// Whether the gap's range, with this seat empty, is no wider than its limits.
pub spec fn is_narrow_enough(target: Stackup, seat: Dimension) -> Bool {
  empty = Span.exactly(0)
  most_after(target, seat, empty) - least_after(target, seat, empty)
    <= target.gap.limits.high - target.gap.limits.low
}

// Whether some exact thickness would mend the gap.
pub spec fn Survey.could_grind(self, target: Stackup, seat: Dimension) -> Bool {
  any piece: Int { piece >= 0 and @mends(target, seat, Span.exactly(piece)) }
}

pub spec fn Survey.can_mend(self, target: Stackup, seat: Dimension, stock: [Shim]) -> Bool {
  any stack: List<Shim> {
    is_stack_from(stack, seat.shims + stock) and @mends(target, seat, total(stack))
  }
}
