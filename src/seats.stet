// A seat has to be all that joins two different parts, and point the way that a shim opens it. A
// change to a dimension or to a face that would break that gets one of these refusals.
import error
import ./chains { Dimension }

pub fn in_one_part() -> error.Error {
  error.bad_request("A shim can only go between two different parts.", code: "seat_in_one_part")
}

pub fn backward() -> error.Error {
  error.bad_request(
    "A seat's nominal_um plus upper_um can't be below 0. A shim moves to_face further along, so swap the faces.",
    code: "seat_backward",
  )
}

pub fn bypassed(seat: Dimension) -> error.Error {
  error.conflict(
    "The seat from face {seat.from} to face {seat.to} would have its two parts joined another way too. Dimension each part's faces to each other.",
    code: "seat_bypassed",
  )
}
