// Lengths as they come in. Ten metres is far more than any mold, and keeps every sum small.

const ten_metres = 10_000_000

pub type Length = Int where 0 <= it <= ten_metres

// A length that may point either way along the axis.
pub type Offset = Int where -ten_metres <= it <= ten_metres
