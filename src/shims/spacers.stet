// Says what thickness to grind a new piece to, for a gap that no stack helps.

part of shims

// One new piece of any of these thicknesses, in place of all that `seat` holds, would help.
pub data Spacer { seat: Dimension, thickness: Range }

// It's for the first seat in the chain where any piece would do.
pub fn Survey.spacer(self, target: Stackup) -> Spacer? {
  claim if result is some(found) {
    every piece: Int {
      found.thickness.has(piece) == @piece_works(target, found.seat, piece)
    }
  }

  claim every at, link in target.links {
    every piece: Int {
      if @piece_works(target, link.dimension, piece) {
        result is some(found)
          and any passed in target.links[..at + 1] { passed.dimension == found.seat }
      }
    }
  }

  if target.verdict() is :within { return none }
  for link in target.links {
    thickness = @pieces_for(target, link) else continue
    return Spacer { seat: link.dimension, thickness }
  }

  none
}

fn Survey.pieces_for(self, target: Stackup, link: Link) -> Range? {
  proved require target.links.has(link), not target.gap.limits.contains(target.range)
  claim every piece: Int {
    (result is some(pieces) and pieces.has(piece)) == @piece_works(target, link.dimension, piece)
  }

  if not @can_shim_now(link.dimension) { return none }
  window = @need(target, link).allowed(Range.exactly(0))
  thinnest = max(window.thinnest, 0)
  if thinnest <= window.thickest { Range { low: thinnest, high: window.thickest } } else { none }
}

// ## What the claims mean

// Whether one new piece, in place of the seat's whole stack, mends the gap and harms no other.
pub spec fn Survey.piece_works(self, target: Stackup, seat: Dimension, piece: Int) -> Bool {
  piece >= 0 and @works(target, seat, Span.exactly(piece), Span.exactly(0))
}
