part of shims

// A chain crosses a seat once, so a new stack there changes just one term of each sum.
proof fn only_the_seat_changes(stackup: Stackup, link: Link, thickness: Span) {
  require stackup.links.has(link)
  claim least_after(stackup, link.dimension, thickness)
    == stackup.range.low - least_travel(link) + least_travel_with(link, thickness)
  claim most_after(stackup, link.dimension, thickness)
    == stackup.range.high - most_travel(link) + most_travel_with(link, thickness)
}

// The real gap ends up in its new range, and moves only if its chain crosses the seat.
proof fn effect_of_a_swap(
  links: [Link],
  from: Int,
  to: Int,
  thickness: Span,
  swap: Swap,
  before: Layout,
  after: Layout,
) {
  require leads(links, from, to), has_no_repeats(links), thickness.has(swap.kept + swap.inserted)
  require every link in links { is_swapped(before, after, swap, link.dimension) }

  spec now = distance(after, from, to)
  spec moved = now - distance(before, from, to)
  claim links.sum(link => least_travel_with(link, shims_after(link, swap.seat, thickness))) <= now
  claim now <= links.sum(link => most_travel_with(link, shims_after(link, swap.seat, thickness)))
  claim moved == 0 or any link in links { link.dimension == swap.seat }
  claim every link in links {
    if link.dimension == swap.seat {
      moved
        == if link.is_forward { swap.inserted - swap.removed } else { swap.removed - swap.inserted }
    }
  }

  if links.last() is some(last) {
    effect_of_a_swap(links[..links.size - 1], from, last.start(), thickness, swap, before, after)
  }
}
