// Dimensions, the chains that they form, and how long a chain can be.

import ./ranges { Range, Span }
import ./stacks { Shim, thickness_of, total }

// `against` is the range that the dimension was drawn with when this length was entered.
pub data Measured { length: Int, against: Range }

// Says how much further along the axis the face `to` is than the face `from`.
pub data Dimension {
  id: Int,
  from: Int,
  to: Int,
  drawn: Range,
  measured: Measured? = none,
  takes_shim: Bool = false,
  shims: List<Shim> = [],  // The stack that's fitted.
}

// How long it can be, with any fitted shims.
pub fn Dimension.size(self) -> Range {
  // Whichever part is in the mold, it's in this range, and some part is at each end.
  claim every length: Int {
    if could_be(self, length) { result.has(length) }
  }

  claim could_be(self, result.low) and could_be(self, result.high)

  // A measurement that's entered against today's drawing counts exactly.
  claim if @measured is some(latest) and latest.against == @drawn {
    result.low == latest.length + total(@shims).low
      and result.high == latest.length + total(@shims).high
  }

  @bare_size().plus(thickness_of(@shims))
}

// A measurement replaces the drawn range, even from outside it, unless the part may be a new one.
fn Dimension.bare_size(self) -> Range {
  latest = @measured else return @drawn
  if @needs_measuring() { @drawn.including(latest.length) } else { Range.exactly(latest.length) }
}

// Whether the part may have been remade since it was measured, to meet a revision.
pub fn Dimension.needs_measuring(self) -> Bool {
  claim result == (@measured is not none and may_be_unmeasured(self))

  @measured is some(latest) and latest.against != @drawn and @is_in_tolerance() == false
}

// Returns none until it's measured.
pub fn Dimension.is_in_tolerance(self) -> Bool? {
  @drawn.contains(Range.exactly(try @measured?.length))
}

// One step of a chain. It crosses a dimension from `from` to `to` if it's forward, and else back.
pub data Link { dimension: Dimension, is_forward: Bool }

pub fn Link.start(self) -> Int {
  if @is_forward { @dimension.from } else { @dimension.to }
}

pub fn Link.end(self) -> Int {
  if @is_forward { @dimension.to } else { @dimension.from }
}

pub fn Link.reversed(self) -> Link { Link { dimension: @dimension, is_forward: not @is_forward } }

// How far along the axis this step goes.
pub fn Link.travel(self) -> Range {
  if @is_forward { @dimension.size() } else { @dimension.size().negated() }
}

// How far a chain's last face can be from its first.
pub fn worst_case(links: [Link]) -> Range {
  claim result.low == links.sum(link => least_travel(link))
  claim result.high == links.sum(link => most_travel(link))

  var sum = Range.exactly(0)
  for link in links { sum = sum.plus(link.travel()) }
  sum
}

// ## What the claims mean

// Whether a part that the drawing allows may be in the mold, and never have been measured. Once one
// has been measured, that takes a remake, to meet a revision that the measured part doesn't.
pub spec fn may_be_unmeasured(dimension: Dimension) -> Bool {
  latest = dimension.measured else return true
  latest.against != dimension.drawn and not dimension.drawn.has(latest.length)
}

// Whether the real part, together with any fitted shims, could be this long.
pub spec fn could_be(dimension: Dimension, length: Int) -> Bool {
  (drawn, shim) = (dimension.drawn, total(dimension.shims))
  is_as_measured = dimension.measured is some(latest) and shim.has(length - latest.length)
  is_as_drawn = drawn.low + shim.low <= length <= drawn.high + shim.high
  is_as_measured or (is_as_drawn and may_be_unmeasured(dimension))
}

spec fn bare_span(dimension: Dimension) -> Span {
  drawn = dimension.drawn
  known = dimension.measured?.length else return drawn.span()
  if not may_be_unmeasured(dimension) { return Span.exactly(known) }
  Span { low: min(known, drawn.low), high: max(known, drawn.high) }
}

pub spec fn shortest(dimension: Dimension) -> Int {
  bare_span(dimension).low + total(dimension.shims).low
}

pub spec fn longest(dimension: Dimension) -> Int {
  bare_span(dimension).high + total(dimension.shims).high
}

pub spec fn least_travel(link: Link) -> Int {
  if link.is_forward { shortest(link.dimension) } else { -longest(link.dimension) }
}

pub spec fn most_travel(link: Link) -> Int {
  if link.is_forward { longest(link.dimension) } else { -shortest(link.dimension) }
}

// These two suppose that the link's dimension holds shims of this thickness instead.
pub spec fn least_travel_with(link: Link, shims: Span) -> Int {
  bare = bare_span(link.dimension)
  if link.is_forward { bare.low + shims.low } else { -(bare.high + shims.high) }
}

pub spec fn most_travel_with(link: Link, shims: Span) -> Int {
  bare = bare_span(link.dimension)
  if link.is_forward { bare.high + shims.high } else { -(bare.low + shims.low) }
}

// Whether the links lead from one face to the other, with no break.
pub spec fn leads(links: [Link], from: Int, to: Int) -> Bool {
  if links.is_empty() { return from == to }
  links[0].start() == from
    and links[links.size - 1].end() == to
    and every at in 1..links.size { links[at - 1].end() == links[at].start() }
}

// A real mold, as the position of each face along the axis.
pub type Layout = SpecMap<Int, Int>

pub spec fn distance(layout: Layout, from: Int, to: Int) -> Int {
  (layout.get(to) else 0) - (layout.get(from) else 0)
}

// Whether the real mold is as this dimension says.
pub spec fn obeys(layout: Layout, dimension: Dimension) -> Bool {
  could_be(dimension, distance(layout, dimension.from, dimension.to))
}

// No real mold has a gap outside the worst case, whichever way its dimensions point.
pub proof fn worst_case_covers_every_mold(links: [Link], from: Int, to: Int, layout: Layout) {
  require leads(links, from, to), every link in links { obeys(layout, link.dimension) }
  claim worst_case(links).has(distance(layout, from, to))

  distance_is_bounded(links, from, to, layout)
}

pub proof fn distance_is_bounded(links: [Link], from: Int, to: Int, layout: Layout) {
  require leads(links, from, to), every link in links { obeys(layout, link.dimension) }
  claim links.sum(link => least_travel(link)) <= distance(layout, from, to)
  claim distance(layout, from, to) <= links.sum(link => most_travel(link))

  if links.last() is some(last) {
    distance_is_bounded(links[..links.size - 1], from, last.start(), layout)
  }
}
