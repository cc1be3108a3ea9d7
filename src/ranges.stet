import json { Json }

// Every length from `low` to `high`, including both, in whole microns.
pub data Range { low: Int, high: Int } where low <= high

pub Range is Json {
  low as "min_um"
  high as "max_um"
}

pub fn Range.exactly(length: Int) -> Range { Range { low: length, high: length } }

pub fn Range.around(middle: Int, tolerance: Int) -> Range {
  Range { low: middle - tolerance, high: middle + tolerance }
}

pub fn Range.width(self) -> Int { @high - @low }

pub fn Range.contains(self, other: Range) -> Bool { @low <= other.low and other.high <= @high }

pub fn Range.overlaps(self, other: Range) -> Bool { @low <= other.high and other.low <= @high }

// The smallest range that holds both this one and `length`.
pub fn Range.including(self, length: Int) -> Range {
  Range { low: min(@low, length), high: max(@high, length) }
}

pub fn Range.plus(self, other: Range) -> Range {
  Range { low: @low + other.low, high: @high + other.high }
}

// The same lengths, read the other way along the axis. The longest becomes the lowest.
pub fn Range.negated(self) -> Range { Range { low: -@high, high: -@low } }

pub spec fn Range.has(self, length: Int) -> Bool { @low <= length <= @high }

// A Range for claims, whose sums can't overflow.
pub spec data Span { low: Int, high: Int }

pub spec fn Range.span(self) -> Span { Span { low: @low, high: @high } }

pub spec fn Span.exactly(length: Int) -> Span { Span { low: length, high: length } }

pub spec fn Span.width(self) -> Int { @high - @low }

pub spec fn Span.has(self, length: Int) -> Bool { @low <= length <= @high }

// What's left of a sum once one of its terms is taken away.
pub spec fn Span.without(self, term: Span) -> Span {
  Span { low: @low - term.low, high: @high - term.high }
}

expect Range { low: 1, high: 2 }.plus(Range { low: 10, high: 30 }.negated())
  == Range { low: -29, high: -8 }
