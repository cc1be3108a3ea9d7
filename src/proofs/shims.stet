part of shims

// A chain crosses a seat once, so a new stack there changes just one term of each sum.
proof fn only_the_seat_changes(stackup: Stackup, link: Link, thickness: Span) {
  require stackup.links.has(link)
  claim least_after(stackup, link.dimension, thickness)
    == stackup.range.low - least_travel(link) + least_travel_with(link, thickness)
  claim most_after(stackup, link.dimension, thickness)
    == stackup.range.high - most_travel(link) + most_travel_with(link, thickness)
}

// The real gap ends up in its new range, and moves only if its chain crosses the seat.
proof fn effect_of_a_swap(
  links: [Link],
  from: Int,
  to: Int,
  thickness: Span,
  swap: Swap,
  before: Layout,
  after: Layout,
) {
  require leads(links, from, to), has_no_repeats(links), thickness.has(swap.kept + swap.inserted)
  require every link in links { is_swapped(before, after, swap, link.dimension) }

  spec now = distance(after, from, to)
  spec moved = now - distance(before, from, to)
  claim links.sum(link => least_travel_with(link, shims_after(link, swap.seat, thickness))) <= now
  claim now <= links.sum(link => most_travel_with(link, shims_after(link, swap.seat, thickness)))
  claim moved == 0 or any link in links { link.dimension == swap.seat }
  claim every link in links {
    if link.dimension == swap.seat {
      moved
        == if link.is_forward { swap.inserted - swap.removed } else { swap.removed - swap.inserted }
    }
  }

  if links.last() is some(last) {
    effect_of_a_swap(links[..links.size - 1], from, last.start(), thickness, swap, before, after)
  }
}

proof fn a_spared_gap_is_unharmed(
  other: Stackup,
  thickness: Span,
  kept: Span,
  swap: Swap,
  before: Layout,
  after: Layout,
) {
  require spares(other, swap.seat, thickness, kept), swap.is_to(thickness, kept)
  require every link in other.links { is_swapped(before, after, swap, link.dimension) }

  spec was = distance(before, other.gap.from, other.gap.to)
  spec now = distance(after, other.gap.from, other.gap.to)
  claim min(was, other.gap.limits.low) <= now <= max(was, other.gap.limits.high)

  effect_of_a_swap(other.links, other.gap.from, other.gap.to, thickness, swap, before, after)
}

// A stack's margin in the mending window is the gap's, and the catalog reaches as far as the
// window.
proof fn is_the_mending_window(window: Window, target: Stackup, link: Link, thickest: Int) {
  require target.links.has(link), link.dimension.takes_shim, is_enough(thickest, target)
  require every thickness: Span {
    (window.thinnest <= thickness.low) == holds_when_thinnest(target, link, thickness)
      and (thickness.high <= window.thickest) == holds_when_thickest(target, link, thickness)
  }

  claim window.is_empty() or window.thickest <= thickest
  claim every stack: List<Shim> {
    window.room(total(stack)) == room(target, link.dimension, stack)
  } by {
    only_the_seat_changes(target, link, total(stack))
  }

  spec inside = Span { low: window.thinnest, high: window.thickest }
  spec outside = Span { low: window.thinnest - 1, high: window.thickest + 1 }
  only_the_seat_changes(target, link, inside)
  only_the_seat_changes(target, link, outside)
  prove window.is_empty() or holds_both_ways(target, link, Span.exactly(window.thickest))
}
