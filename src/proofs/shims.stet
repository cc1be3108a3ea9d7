part of shims

// A chain crosses a seat once, so a new shim there changes just one term of each sum.
proof fn only_the_seat_changes(stackup: Stackup, link: Link, thickness: Range) {
  require stackup.links.has(link)
  claim least_after(stackup, link.dimension, thickness)
    == stackup.range.low
      - least_travel(link)
      + least_travel(link.with_shim(link.dimension, thickness))
  claim most_after(stackup, link.dimension, thickness)
    == stackup.range.high
      - most_travel(link)
      + most_travel(link.with_shim(link.dimension, thickness))

  if stackup.links.find(link) is some(at) {
    sum_differs_at(
      stackup.links,
      at,
      each => least_travel(each),
      each => least_travel(each.with_shim(link.dimension, thickness)),
    )
    sum_differs_at(
      stackup.links,
      at,
      each => most_travel(each),
      each => most_travel(each.with_shim(link.dimension, thickness)),
    )
  }
}
