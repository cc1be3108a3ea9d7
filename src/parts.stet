// A part is solid, so a shim moves all of its faces or none. A chain only shows what a shim does if
// whole parts can slide to open its seat, with no other dimension changing. A seat is bypassed if
// they can't, as when a part has a face chained to each side of it.

import ./chains { Dimension }
import ./forests { Side, is_on_no_loop, may_be_between }
import ./names { NameKey }
import ./ranges { Range }

// The name of each face's part. A face that isn't listed is a part by itself.
pub type Parts = Map<Int, NameKey>

// A part's steel joins its faces as dimensions would, so a bypassed seat is then on a loop.
pub fn bypassed_seats(dimensions: [Dimension], parts: Parts) -> Set<Dimension> {
  claim every seat in result { dimensions.has(seat) }
  claim every seat in dimensions {
    result.has(seat) == (seat.takes_shim and not can_open(seat, dimensions, parts))
  }

  ties = steel(parts)
  prove every seat in dimensions {
    if seat.takes_shim {
      can_open(seat, dimensions, parts) == is_on_no_loop(dimensions + ties, seat)
    }
  }

  looped = forests.on_loops(dimensions + ties)
  Set.of(dimensions.filter(dimension => dimension.takes_shim and looped.has(dimension)))
}

// A mold's dimensions, and the parts that their faces are on.
pub data Assembly { dimensions: [Dimension], parts: read Parts }

// The first seat that a change to the dimensions or the parts would bypass, if there's any.
pub fn newly_bypassed(before: Assembly, after: Assembly) -> Dimension? {
  claim if result is some(seat) {
    after.dimensions.has(seat)
      and seat.takes_shim
      and not before.is_stuck(seat)
      and after.is_stuck(seat)
  }

  // Otherwise whole parts can slide to make room for a shim in each new seat, and wherever they
  // could before.
  claim if result is none {
    every seat in after.dimensions {
      if seat.takes_shim and not before.is_stuck(seat) { not after.is_stuck(seat) }
    }
  }

  already = bypassed_seats(before.dimensions, before.parts)
  bypassed = bypassed_seats(after.dimensions, after.parts)
  after.dimensions.first_where(seat => bypassed.has(seat) and not already.has(seat))
}

// The seats where a shim might move one face of a pair and not the other, even if no chain joins
// them. A part that nothing locates yet may turn out to be on either side of any seat.
pub fn seats_between(dimensions: [Dimension], parts: Parts, pairs: [(Int, Int)]) -> Set<Dimension> {
  claim every seat in dimensions {
    if seat.takes_shim and can_open(seat, dimensions, parts) {
      result.has(seat) == any pair in pairs { may_move_apart(seat, dimensions, parts, pair) }
    }
  }

  ties = steel(parts)
  prove every seat in dimensions {
    if seat.takes_shim and can_open(seat, dimensions, parts) {
      is_on_no_loop(dimensions + ties, seat)
    }
  }

  prove every seat in dimensions {
    every pair in pairs {
      if seat.takes_shim {
        may_move_apart(seat, dimensions, parts, pair)
          == may_be_between(dimensions + ties, seat, pair)
      }
    }
  }

  found = forests.between(dimensions + ties, pairs)
  Set.of(dimensions.filter(dimension => dimension.takes_shim and found.has(dimension)))
}

// Joins the first face of each part to its others. Their lengths don't matter.
fn steel(parts: Parts) -> List<Dimension> {
  claim are_within_parts(result, parts)
  claim every side: Side {
    if splits_none(side, result) { has_whole_parts(side, parts) }
  }

  var firsts = Map<NameKey, Int>(), ties = List<Dimension>()
  for face, part in parts {
    invariant every name, first in firsts { parts.get(first) == name }
    invariant every other, name in parts {
      _rest.has(other)
        or (firsts.get(name) is some(first) and (first == other or ties.has(tie(first, other))))
    }

    if firsts.get(part) is some(first) { ties.push(tie(first, face)) } else { firsts[part] = face }
  }

  ties
}

fn tie(from: Int, to: Int) -> Dimension { Dimension { id: 0, from, to, drawn: Range.exactly(0) } }

// ## What the claims mean

pub spec fn has_whole_parts(side: Side, parts: Parts) -> Bool {
  every face, part in parts {
    every other, other_part in parts {
      if part == other_part { not side.splits(face, other) }
    }
  }
}

// Whether some whole parts can slide along the axis, changing this dimension and no other.
pub spec fn can_open(seat: Dimension, dimensions: [Dimension], parts: Parts) -> Bool {
  any side: Side {
    has_whole_parts(side, parts) and side.hangs_by(seat, dimensions)
  }
}

// Whether it has this seat, and no whole parts can slide to open it.
spec fn Assembly.is_stuck(self, seat: Dimension) -> Bool {
  @dimensions.has(seat) and not can_open(seat, @dimensions, @parts)
}

// Whether some such parts have one of the two faces, and not the other.
pub spec fn may_move_apart(
  seat: Dimension,
  dimensions: [Dimension],
  parts: Parts,
  pair: (Int, Int),
) -> Bool {
  any side: Side {
    has_whole_parts(side, parts) and side.hangs_by(seat, dimensions) and side.splits(pair.0, pair.1)
  }
}

spec fn are_within_parts(ties: [Dimension], parts: Parts) -> Bool {
  every each_one in ties {
    not each_one.takes_shim
      and parts.has(each_one.from)
      and parts.get(each_one.from) == parts.get(each_one.to)
  }
}

spec fn splits_none(side: Side, ties: [Dimension]) -> Bool {
  every each_one in ties { not side.splits(each_one.from, each_one.to) }
}
