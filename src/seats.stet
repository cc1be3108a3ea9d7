// A seat has to be all that joins two different parts, and point the way that a shim opens it. The
// database only checks the last of those, so a route that changes a drawing has to ask here:
// - one that adds or revises a seat calls `must_be_valid`
// - one that adds any dimension, or makes a seat of one, calls `must_allow_dimension`
// - one that moves a face to another part calls `must_allow_move`
import error
import server/db { Tx }
import ./chains { Dimension }
import ./drawings
import ./names { NameKey }
import ./parts { Assembly }

// For a seat between faces on these parts, whose nominal and upper deviation add up to `longest`.
pub fn must_be_valid(from_part: Str, to_part: Str, longest: Int) {
  must_join_two_parts(names.key(from_part), names.key(to_part))

  // The faces of a seat that can't reach 0 would overlap, so they've been entered the wrong way
  // round.
  if longest < 0 {
    fail error.bad_request(
      "A seat's nominal_um plus upper_um can't be below 0. A shim moves to_face further along, so swap the faces.",
      code: "seat_backward",
    )
  }
}

// `others` are the rest of the mold's dimensions.
pub fn must_allow_dimension(edit tx: Tx, mold_id: Int, others: [Dimension], new: Dimension) {
  parts = drawings.load_parts(edit tx, mold_id)
  dimensions = others + [new]
  must_bypass_none(Assembly { dimensions: others, parts }, Assembly { dimensions, parts })
}

// Call it before the move is written.
pub fn must_allow_move(edit tx: Tx, mold_id: Int, face: Int, new_part: NameKey) {
  dimensions = drawings.load(edit tx, mold_id).dimensions
  parts = drawings.load_parts(edit tx, mold_id)
  var moved = copy parts
  moved[face] = new_part

  its_seats = dimensions.filter(seat => seat.takes_shim and (seat.from == face or seat.to == face))
  for seat in its_seats { must_join_two_parts(moved[seat.from], moved[seat.to]) }
  must_bypass_none(Assembly { dimensions, parts }, Assembly { dimensions, parts: moved })
}

fn must_join_two_parts(from_part: NameKey, to_part: NameKey) {
  if from_part == to_part {
    fail error.bad_request(
      "A shim can only go between two different parts.",
      code: "seat_in_one_part",
    )
  }
}

// A seat that was bypassed already, as an earlier release allowed, doesn't hold up other work.
fn must_bypass_none(before: Assembly, after: Assembly) {
  if parts.newly_bypassed(before, after) is some(seat) {
    fail error.conflict(
      "The seat from face {seat.from} to face {seat.to} would have its two parts joined another way too. Dimension each part's faces to each other.",
      code: "seat_bypassed",
    )
  }
}
