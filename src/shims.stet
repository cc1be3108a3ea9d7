// Chooses a stack of shims that brings a gap within its limits, and does no harm to any other gap.

part proofs/shims

import json { Json }
import ./catalogs { Catalog, Need }
import ./chains {
  Dimension, Layout, Link, could_be, distance, leads, least_travel, least_travel_with, most_travel,
  most_travel_with, obeys,
}
import ./forests { Forest, Side, has_no_repeats }
import ./parts { Parts, bypassed_seats, can_open, has_whole_parts, may_move_apart, seats_between }
import ./ranges { Range, Span }
import ./stacks { Shim, in_both, is_stack_from, thickness_of, total }
import ./stackups { Gap, Stackup }
import ./summaries { Summary, tie_goes_to }
import ./windows { Window }

// Have `seat` hold just `stack`, and the gap will be in `range`.
pub data Suggestion { seat: Dimension, stack: Summary, range: Range }

// Every gap of a mold that has a chain, and what each seat can take without harming one of them.
pub type Survey {
  pub readonly stackups: List<Stackup>,
  pub readonly bypassed: Set<Dimension>,
  // A shim in one of these seats might move a gap that has no chain, so its harm can't be judged.
  pub readonly on_hold: Set<Dimension>,
  // The stacks that would leave every gap across a seat within its limits.
  mends_all: Map<Dimension, Window>,
}
  claim every seat: Dimension, thickness: Span, kept: Span {
    if seat.takes_shim {
      allows(@mends_all, seat, thickness, kept)
        == every stackup in @stackups { spares(stackup, seat, thickness, kept) }
    }
  }

pub fn Survey.of(forest: Forest, parts: Parts, gaps: [Gap]) -> Survey {
  claim every gap in gaps {
    if forest.joins(gap.from, gap.to) {
      any stackup in result.stackups { stackup.gap == gap }
    }
  }

  claim every stackup in result.stackups {
    gaps.has(stackup.gap) and forest.has_chain(stackup.links, stackup.gap.from, stackup.gap.to)
  }

  claim every seat in forest.dimensions {
    result.bypassed.has(seat) == (seat.takes_shim and not can_open(seat, forest.dimensions, parts))
  }

  claim every seat in forest.dimensions {
    if result.is_usable(seat) {
      result.on_hold.has(seat)
        == any gap in gaps { holds_up(forest, parts, (gap.from, gap.to), seat) }
    }
  }

  bypassed = bypassed_seats(forest.dimensions, parts)
  unjoined = gaps.map(gap => (gap.from, gap.to)).filter(ends => not forest.joins(ends.0, ends.1))
  on_hold = seats_between(forest.dimensions, parts, unjoined)
  var survey = Survey { stackups: [], bypassed, on_hold, mends_all: Map() }
  for gap in gaps {
    if Stackup.of(forest, gap) is some(stackup) { survey.add(stackup) }
  }

  survey
}

fn Survey.add(edit self, take stackup: Stackup) {
  claim @stackups == old @stackups + [old stackup]

  for at, link in stackup.links {
    invariant every seat: Dimension, thickness: Span, kept: Span {
      if seat.takes_shim {
        allows(@mends_all, seat, thickness, kept)
          == (allows(old @mends_all, seat, thickness, kept)
            and every passed in stackup.links[..at] {
              if passed.dimension == seat { spares_at(stackup, passed, thickness, kept) }
            })
      }
    }

    if not link.dimension.takes_shim { continue }
    window = mending_window(stackup, link)
    @mends_all[link.dimension] = @mends_all.get(link.dimension)?.intersection(window) else window
  }

  @stackups.push(stackup)
}

fn Survey.can_shim(self, dimension: Dimension) -> Bool {
  dimension.takes_shim and not @bypassed.has(dimension)
}

fn Survey.can_shim_now(self, dimension: Dimension) -> Bool {
  @can_shim(dimension) and not @on_hold.has(dimension)
}

// It leaves out the stacks that are too thick for every gap that needs one, so it's usually small.
pub fn Survey.catalog(self, stock: [Shim]) -> Catalog {
  claim result.stock == stock
  claim every stackup in @stackups {
    stackup.gap.limits.contains(stackup.range) or is_enough(result.thickest, stackup)
  }

  var thickest = 0
  for stackup in @stackups {
    if stackup.verdict() is not :within { thickest = max(thickest, thickest_of_use(stackup)) }
  }

  Catalog.of(stock, thickest)
}

fn thickest_of_use(stackup: Stackup) -> Int {
  claim is_enough(result, stackup)

  var thickest = 0
  for link in stackup.links {
    if not link.dimension.takes_shim { continue }
    window = mending_window(stackup, link)
    if not window.is_empty() { thickest = max(thickest, window.thickest) }
  }

  thickest
}

// Of the stacks that help, returns one with the fewest shims. Ties go to the one that leaves the
// gap furthest from its nearer limit, then to the first seat in the chain, then to the least
// tolerance, and then to the lowest ids.
pub fn Survey.suggest(self, target: Stackup, catalog: Catalog) -> Suggestion? {
  proved require target.gap.limits.contains(target.range) or is_enough(catalog.thickest, target)
  claim if result is some(found) {
    @helps(target, found.seat, found.stack.shims, catalog.stock)
      and found.range.low == least_after(target, found.seat, total(found.stack.shims))
      and found.range.high == most_after(target, found.seat, total(found.stack.shims))
  }

  claim every at in 0..target.links.size {
    every stack: List<Shim> { @is_preferred(result, target, at, stack, catalog.stock) }
  }

  claim if result is none {
    every link in target.links {
      every stack: List<Shim> { not @helps(target, link.dimension, stack, catalog.stock) }
    }
  }

  if target.verdict() is :within { return none }

  var best: Suggestion? = none, best_margin = 0
  for at, link in target.links {
    invariant if best is some(found) { best_margin == room(target, found.seat, found.stack.shims) }
    invariant if best is some(found) {
      any passed in target.links[..at] { passed.dimension == found.seat }
    }

    invariant every done in 0..at {
      every stack: List<Shim> { @is_preferred(best, target, done, stack, catalog.stock) }
    }

    stack = @best_in(target, link, catalog) else continue
    range = range_with(target, link, stack.thickness)
    margin = min(range.low - target.gap.limits.low, target.gap.limits.high - range.high)
    if best is some(found) and (found.stack.size, -best_margin) <= (stack.size, -margin) {
      continue
    }

    best = Suggestion { seat: link.dimension, stack, range }
    best_margin = margin
  }

  best
}

fn Survey.best_in(self, target: Stackup, link: Link, catalog: Catalog) -> Summary? {
  proved require target.links.has(link), not target.gap.limits.contains(target.range)
  proved require is_enough(catalog.thickest, target)
  claim if result is some(found) { @helps(target, link.dimension, found.shims, catalog.stock) }
  claim every stack: List<Shim> {
    if @helps(target, link.dimension, stack, catalog.stock) {
      result is some(found)
        and outranks(
          target,
          link.dimension,
          found.shims,
          link.dimension,
          stack,
          tie_goes_to(found.shims, stack),
        )
    }
  }

  if not @can_shim_now(link.dimension) { return none }
  need = @need(target, link)
  proof is_the_mending_window(need.mending, target, link, catalog.thickest)
  prove every stack: List<Shim> {
    @helps(target, link.dimension, stack, catalog.stock) == need.is_met_by(stack, catalog.stock)
  }

  catalog.best(need)
}

// Judges a stack that someone has picked by the same rule as a suggestion, though it needn't be the
// best.
pub fn Survey.would_help(self, target: Stackup, link: Link, stack: [Shim], stock: [Shim]) -> Bool {
  proved require target.links.has(link)
  claim result == @helps(target, link.dimension, stack, stock)

  seat = link.dimension
  if target.verdict() is :within or not @can_shim_now(seat) { return false }
  kept = thickness_of(stacks.staying(seat.shims, stack))
  stacks.can_make(stack, seat.shims + stock)
    and @need(target, link).allowed(kept).admits(thickness_of(stack))
}

// One new piece of any of these thicknesses, in place of all that `seat` holds, would help.
pub data Spacer { seat: Dimension, thickness: Range }

// It's for the first seat in the chain where any piece would do.
pub fn Survey.spacer(self, target: Stackup) -> Spacer? {
  claim if result is some(found) {
    every piece: Int {
      found.thickness.has(piece) == @piece_works(target, found.seat, piece)
    }
  }

  claim every at, link in target.links {
    every piece: Int {
      if @piece_works(target, link.dimension, piece) {
        result is some(found)
          and any passed in target.links[..at + 1] { passed.dimension == found.seat }
      }
    }
  }

  if target.verdict() is :within { return none }
  for link in target.links {
    thickness = @pieces_for(target, link) else continue
    return Spacer { seat: link.dimension, thickness }
  }

  none
}

fn Survey.pieces_for(self, target: Stackup, link: Link) -> Range? {
  proved require target.links.has(link), not target.gap.limits.contains(target.range)
  claim every piece: Int {
    (result is some(pieces) and pieces.has(piece)) == @piece_works(target, link.dimension, piece)
  }

  if not @can_shim_now(link.dimension) { return none }
  window = @need(target, link).allowed(Range.exactly(0))
  thinnest = max(window.thinnest, 0)
  if thinnest <= window.thickest { Range { low: thinnest, high: window.thickest } } else { none }
}

pub type Obstacle =
  | no_seat
  | seat_bypassed
  | range_too_wide
  | no_thickness_fits
  | nothing_in_stock_fits
  | other_gap_has_no_chain
  | would_harm_other_gaps

pub Obstacle is Json

// Says what's in the way, for a gap that isn't within its limits and has no suggestion.
pub fn Survey.obstacle(self, target: Stackup, catalog: Catalog) -> Obstacle {
  proved require is_enough(catalog.thickest, target)

  spec has_seat = any link in target.links { link.dimension.takes_shim }
  spec has_usable_seat = any link in target.links { @is_usable(link.dimension) }
  spec is_narrow = any link in target.links {
    @is_usable(link.dimension) and is_narrow_enough(target, link.dimension)
  }

  spec has_thickness = any link in target.links { @could_grind(target, link.dimension) }
  spec is_mendable = any link in target.links { @can_mend(target, link.dimension, catalog.stock) }

  spec is_held_up = any link in target.links {
    @on_hold.has(link.dimension) and @can_mend(target, link.dimension, catalog.stock)
  }

  claim (result is :no_seat) == not has_seat
  claim (result is :seat_bypassed) == (has_seat and not has_usable_seat)
  claim (result is :range_too_wide) == (has_usable_seat and not is_narrow)
  claim (result is :no_thickness_fits) == (is_narrow and not has_thickness)
  claim (result is :nothing_in_stock_fits) == (has_thickness and not is_mendable)
  claim (result is :other_gap_has_no_chain) == is_held_up
  claim (result is :would_harm_other_gaps) == (is_mendable and not is_held_up)

  if not target.links.any(link => link.dimension.takes_shim) { return :no_seat }
  seats = target.links.filter(link => @can_shim(link.dimension))
  if seats.is_empty() { return :seat_bypassed }
  if not seats.any(link => @has_mending_piece(target, link)) {
    prove not is_mendable  // A piece could stand in for any stack that mended it.
    return if seats.any(link => fits_limits(target, link)) {
      :no_thickness_fits
    } else {
      :range_too_wide
    }
  }

  if not seats.any(link => @has_mending_stack(target, link, catalog)) {
    return :nothing_in_stock_fits
  }

  must_wait =
    seats.any(link => @on_hold.has(link.dimension) and @has_mending_stack(target, link, catalog))
  if must_wait { :other_gap_has_no_chain } else { :would_harm_other_gaps }
}

fn fits_limits(target: Stackup, link: Link) -> Bool {
  proved require target.links.has(link)
  claim result == is_narrow_enough(target, link.dimension)

  proof only_the_seat_changes(target, link, Span.exactly(0))
  not mending_window(target, link).is_empty()
}

fn Survey.has_mending_piece(self, target: Stackup, link: Link) -> Bool {
  proved require target.links.has(link), @is_usable(link.dimension)
  claim result == @could_grind(target, link.dimension)
  claim if result { is_narrow_enough(target, link.dimension) }
  claim result or every stack: List<Shim> { not @mends(target, link.dimension, total(stack)) }

  window = mending_window(target, link)
  prove @mends(target, link.dimension, Span.exactly(window.thickest))
    == (window.thinnest <= window.thickest)
  not window.is_empty() and window.thickest >= 0
}

fn Survey.has_mending_stack(self, target: Stackup, link: Link, catalog: Catalog) -> Bool {
  proved require target.links.has(link), @is_usable(link.dimension)
  proved require is_enough(catalog.thickest, target)
  claim result == @can_mend(target, link.dimension, catalog.stock)

  mending = mending_window(target, link)
  proof is_the_mending_window(mending, target, link, catalog.thickest)
  catalog.best(Need { fitted: link.dimension.shims, mending, sparing: mending }) is not none
}

// The gap's range with a stack of this thickness in the link's seat, in place of the one there.
fn range_with(stackup: Stackup, link: Link, thickness: Range) -> Range {
  proved require stackup.links.has(link)
  claim result.low == least_after(stackup, link.dimension, thickness.span())
  claim result.high == most_after(stackup, link.dimension, thickness.span())

  proof only_the_seat_changes(stackup, link, thickness.span())
  fitted = thickness_of(link.dimension.shims)
  (before, after) = if link.is_forward {
    (fitted, thickness)
  } else {
    (fitted.negated(), thickness.negated())
  }

  Range {
    low: stackup.range.low - before.low + after.low,
    high: stackup.range.high - before.high + after.high,
  }
}

// ## Windows

// The stacks that, in this link's seat, leave the gap within its limits.
fn mending_window(stackup: Stackup, link: Link) -> Window {
  proved require stackup.links.has(link)
  claim every thickness: Span {
    (result.thinnest <= thickness.low) == holds_when_thinnest(stackup, link, thickness)
      and (thickness.high <= result.thickest) == holds_when_thickest(stackup, link, thickness)
  } by {
    only_the_seat_changes(stackup, link, thickness)
  }

  room_below = stackup.range.low - stackup.gap.limits.low
  room_above = stackup.gap.limits.high - stackup.range.high
  fitted = thickness_of(link.dimension.shims)
  if link.is_forward {
    Window { thinnest: fitted.low - room_below, thickest: fitted.high + room_above }
  } else {
    Window { thinnest: fitted.low - room_above, thickest: fitted.high + room_below }
  }
}

// What a stack in this link's seat has to meet, to mend the gap and harm no other.
fn Survey.need(self, target: Stackup, link: Link) -> Need {
  proved require target.links.has(link)

  mending = mending_window(target, link)
  Need {
    fitted: link.dimension.shims,
    mending,
    sparing: @mends_all.get(link.dimension) else mending,
  }
}

// ## The harm that must never happen
// These speak of a real mold before and after shims are swapped, and not of ranges or windows.

// The real thicknesses of the shims that stayed in `seat`, that came out of it, and that went in.
pub spec data Swap { seat: Dimension, kept: Int, removed: Int, inserted: Int }

// Whether the swap could be one to a stack of this thickness, of which `kept` was already there.
pub spec fn Swap.is_to(self, thickness: Span, kept: Span) -> Bool {
  kept.has(@kept)
    and total(@seat.shims).without(kept).has(@removed)
    and thickness.without(kept).has(@inserted)
}

// Whether the real mold was as this dimension says, and only the swap has changed it.
pub spec fn is_swapped(before: Layout, after: Layout, swap: Swap, dimension: Dimension) -> Bool {
  was = distance(before, dimension.from, dimension.to)
  now = distance(after, dimension.from, dimension.to)
  if dimension != swap.seat { return obeys(before, dimension) and now == was }
  holds_what_is_removed(before, swap) and now == was - swap.removed + swap.inserted
}

pub spec fn holds_what_is_removed(before: Layout, swap: Swap) -> Bool {
  seat = swap.seat
  bare = distance(before, seat.from, seat.to) - swap.kept - swap.removed
  could_be(Dimension { ..seat, shims: [] }, bare)
    and total(seat.shims).has(swap.kept + swap.removed)
}

// The gap that a stack was suggested for ends up within its limits. Every other gap that was within
// its limits stays there, and one that was out gets no further out.
pub proof fn a_suggestion_does_no_harm(
  survey: Survey,
  target: Stackup,
  other: Stackup,
  stack: [Shim],
  stock: [Shim],
  swap: Swap,
  before: Layout,
  after: Layout,
) {
  require survey.helps(target, swap.seat, stack, stock)
  require swap.is_to(total(stack), total(in_both(swap.seat.shims, stack)))
  require survey.stackups.has(other)
  require every link in target.links { is_swapped(before, after, swap, link.dimension) }
  require every link in other.links { is_swapped(before, after, swap, link.dimension) }

  spec was = distance(before, other.gap.from, other.gap.to)
  spec now = distance(after, other.gap.from, other.gap.to)
  claim target.gap.limits.has(distance(after, target.gap.from, target.gap.to))
  claim min(was, other.gap.limits.low) <= now <= max(was, other.gap.limits.high)

  effect_of_a_swap(target.links, target.gap.from, target.gap.to, total(stack), swap, before, after)
  a_spared_gap_is_unharmed(
    other,
    total(stack),
    total(in_both(swap.seat.shims, stack)),
    swap,
    before,
    after,
  )
}

// The same goes for any piece in a spacer's range, once the seat's whole stack has come out.
pub proof fn a_spacer_does_no_harm(
  survey: Survey,
  target: Stackup,
  other: Stackup,
  swap: Swap,
  before: Layout,
  after: Layout,
) {
  require survey.piece_works(target, swap.seat, swap.inserted)
  require swap.kept == 0, total(swap.seat.shims).has(swap.removed)
  require survey.stackups.has(other)
  require every link in target.links { is_swapped(before, after, swap, link.dimension) }
  require every link in other.links { is_swapped(before, after, swap, link.dimension) }

  spec was = distance(before, other.gap.from, other.gap.to)
  spec now = distance(after, other.gap.from, other.gap.to)
  claim target.gap.limits.has(distance(after, target.gap.from, target.gap.to))
  claim min(was, other.gap.limits.low) <= now <= max(was, other.gap.limits.high)

  spec piece = Span.exactly(swap.inserted)
  effect_of_a_swap(target.links, target.gap.from, target.gap.to, piece, swap, before, after)
  a_spared_gap_is_unharmed(other, piece, Span.exactly(0), swap, before, after)
}

// Whether this side's faces have all moved that far along the axis, and no others have moved.
pub spec fn has_slid(before: Layout, after: Layout, side: Side, travel: Int) -> Bool {
  every face: Int {
    (after.get(face) else 0) - (before.get(face) else 0)
      == if side.faces.has(face) { travel } else { 0 }
  }
}

// The proof above supposes that a swap changes only its seat. Solid parts can really do that: there
// are whole parts whose sliding makes room for the stack, and leaves every other dimension alone.
pub proof fn solid_parts_can_make_the_swap(
  forest: Forest,
  parts: Parts,
  gaps: [Gap],
  target: Stackup,
  thickness: Span,
  kept: Span,
  swap: Swap,
  before: Layout,
) {
  require Survey.of(forest, parts, gaps).stackups.has(target)
  require Survey.of(forest, parts, gaps).works(target, swap.seat, thickness, kept)
  require every dimension in forest.dimensions { obeys(before, dimension) }
  require holds_what_is_removed(before, swap)

  spec growth = swap.inserted - swap.removed
  claim any side: Side {
    has_whole_parts(side, parts) and every after: Layout {
      if has_slid(
        before,
        after,
        side,
        if side.faces.has(swap.seat.to) { growth } else { -growth },
      ) {
        every dimension in forest.dimensions { is_swapped(before, after, swap, dimension) }
      }
    }
  }

  prove can_open(swap.seat, forest.dimensions, parts)
}

// Nobody knows how much room a gap has until it has a chain. So a suggested stack doesn't move one
// that has none, whichever whole parts turn out to slide with the seat.
pub proof fn a_suggestion_moves_no_gap_that_lacks_a_chain(
  forest: Forest,
  parts: Parts,
  gaps: [Gap],
  target: Stackup,
  seat: Dimension,
  thickness: Span,
  kept: Span,
  side: Side,
) {
  require Survey.of(forest, parts, gaps).stackups.has(target)
  require Survey.of(forest, parts, gaps).works(target, seat, thickness, kept)
  require has_whole_parts(side, parts), side.hangs_by(seat, forest.dimensions)
  claim every gap in gaps {
    forest.joins(gap.from, gap.to) or not side.splits(gap.from, gap.to)
  }
}

// ## What the claims mean

spec fn allows(
  windows: Map<Dimension, Window>,
  seat: Dimension,
  thickness: Span,
  kept: Span,
) -> Bool {
  window = windows.get(seat) else return true
  window.tolerates(thickness, total(seat.shims), kept)
}

// The rule for a stack. `stock` has an item for each shim on hand.
pub spec fn Survey.helps(
  self,
  target: Stackup,
  seat: Dimension,
  stack: [Shim],
  stock: [Shim],
) -> Bool {
  is_stack_from(stack, seat.shims + stock)
    and @works(target, seat, total(stack), total(in_both(seat.shims, stack)))
}

// Whether this thickness, of which `kept` is already in the seat, mends the gap and harms no other.
pub spec fn Survey.works(
  self,
  target: Stackup,
  seat: Dimension,
  thickness: Span,
  kept: Span,
) -> Bool {
  @mends(target, seat, thickness)
    and (any link in target.links { link.dimension == seat })
    and not target.gap.limits.contains(target.range)
    and not @on_hold.has(seat)
    and every stackup in @stackups { spares(stackup, seat, thickness, kept) }
}

// Whether no chain joins a gap's ends, and a shim in this seat might move them.
pub spec fn holds_up(forest: Forest, parts: Parts, ends: (Int, Int), seat: Dimension) -> Bool {
  not forest.joins(ends.0, ends.1) and may_move_apart(seat, forest.dimensions, parts, ends)
}

// Whether this thickness would leave the gap within its limits, whatever it did to the others.
pub spec fn Survey.mends(self, target: Stackup, seat: Dimension, thickness: Span) -> Bool {
  @is_usable(seat)
    and target.gap.limits.low <= least_after(target, seat, thickness)
    and most_after(target, seat, thickness) <= target.gap.limits.high
}

pub spec fn Survey.can_mend(self, target: Stackup, seat: Dimension, stock: [Shim]) -> Bool {
  any stack: List<Shim> {
    is_stack_from(stack, seat.shims + stock) and @mends(target, seat, total(stack))
  }
}

// Whether some exact thickness would mend the gap.
pub spec fn Survey.could_grind(self, target: Stackup, seat: Dimension) -> Bool {
  any piece: Int { piece >= 0 and @mends(target, seat, Span.exactly(piece)) }
}

// Whether one new piece, in place of the seat's whole stack, mends the gap and harms no other.
pub spec fn Survey.piece_works(self, target: Stackup, seat: Dimension, piece: Int) -> Bool {
  piece >= 0 and @works(target, seat, Span.exactly(piece), Span.exactly(0))
}

pub spec fn Survey.is_usable(self, seat: Dimension) -> Bool {
  seat.takes_shim and not @bypassed.has(seat)
}

// Whether the gap's range, with this seat empty, is no wider than its limits.
pub spec fn is_narrow_enough(target: Stackup, seat: Dimension) -> Bool {
  empty = Span.exactly(0)
  most_after(target, seat, empty) - least_after(target, seat, empty)
    <= target.gap.limits.high - target.gap.limits.low
}

// How far the gap would be from its nearer limit, in the worst case.
pub spec fn room(target: Stackup, seat: Dimension, stack: [Shim]) -> Int {
  min(
    least_after(target, seat, total(stack)) - target.gap.limits.low,
    target.gap.limits.high - most_after(target, seat, total(stack)),
  )
}

// Whether it's right to offer `best`, and not this stack in the seat of link `at`.
pub spec fn Survey.is_preferred(
  self,
  best: Suggestion?,
  target: Stackup,
  at: Int,
  stack: [Shim],
  stock: [Shim],
) -> Bool {
  link = target.links.get(at) else return true
  if not @helps(target, link.dimension, stack, stock) { return true }

  found = best else return false
  wins_tie = (any passed in target.links[..at] { passed.dimension == found.seat })
    or (link.dimension == found.seat and tie_goes_to(found.stack.shims, stack))
  outranks(target, found.seat, found.stack.shims, link.dimension, stack, wins_tie)
}

pub spec fn outranks(
  target: Stackup,
  seat: Dimension,
  stack: [Shim],
  other_seat: Dimension,
  other: [Shim],
  wins_tie: Bool,
) -> Bool {
  if stack.size != other.size { return stack.size < other.size }
  lead = room(target, seat, stack) - room(target, other_seat, other)
  lead > 0 or (lead == 0 and wins_tie)
}

// Whether nothing that's thicker could mend the gap, in any of its seats.
pub spec fn is_enough(thickest: Int, stackup: Stackup) -> Bool {
  every link in stackup.links { is_enough_at(thickest, stackup, link) }
}

spec fn is_enough_at(thickest: Int, stackup: Stackup, link: Link) -> Bool {
  every piece: Int {
    not link.dimension.takes_shim
      or piece <= thickest
      or not holds_both_ways(stackup, link, Span.exactly(piece))
  }
}

spec fn holds_both_ways(stackup: Stackup, link: Link, thickness: Span) -> Bool {
  holds_when_thinnest(stackup, link, thickness) and holds_when_thickest(stackup, link, thickness)
}

// The ends of the gap's range, added up afresh with the new stack in its seat.
pub spec fn least_after(stackup: Stackup, seat: Dimension, thickness: Span) -> Int {
  stackup.links.sum(link => least_travel_with(link, shims_after(link, seat, thickness)))
}

pub spec fn most_after(stackup: Stackup, seat: Dimension, thickness: Span) -> Int {
  stackup.links.sum(link => most_travel_with(link, shims_after(link, seat, thickness)))
}

spec fn shims_after(link: Link, seat: Dimension, thickness: Span) -> Span {
  if link.dimension == seat { thickness } else { total(link.dimension.shims) }
}

pub spec fn spares(stackup: Stackup, seat: Dimension, thickness: Span, kept: Span) -> Bool {
  every link in stackup.links {
    if link.dimension == seat { spares_at(stackup, link, thickness, kept) }
  }
}

spec fn spares_at(stackup: Stackup, link: Link, thickness: Span, kept: Span) -> Bool {
  (entering, leaving) = (thickness.without(kept), total(link.dimension.shims).without(kept))
  may_be_thinner = entering.low < leaving.high
  may_be_thicker = entering.high > leaving.low
  (not may_be_thinner or holds_when_thinnest(stackup, link, thickness))
    and (not may_be_thicker or holds_when_thickest(stackup, link, thickness))
}

// Whether the gap is sure to meet the limit that a thinner shim moves it toward.
spec fn holds_when_thinnest(stackup: Stackup, link: Link, thickness: Span) -> Bool {
  if link.is_forward {
    stackup.gap.limits.low <= least_after(stackup, link.dimension, thickness)
  } else {
    most_after(stackup, link.dimension, thickness) <= stackup.gap.limits.high
  }
}

// Whether the gap is sure to meet the limit that a thicker shim moves it toward.
spec fn holds_when_thickest(stackup: Stackup, link: Link, thickness: Span) -> Bool {
  if link.is_forward {
    most_after(stackup, link.dimension, thickness) <= stackup.gap.limits.high
  } else {
    stackup.gap.limits.low <= least_after(stackup, link.dimension, thickness)
  }
}
