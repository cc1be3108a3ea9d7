// A face is a surface of a plate, an insert or a pin, square to the mold's axis.
import error
import json { Json }
import sql { Row }
import server/db { Page, Tx }
import server/http { Created, SignedIn }
import server/owned
import server/row
import server/row_ids { Id }
import server/verbs { Verbs }
import ./access { Designer, Faces }
import ./molds
import ./names { Name }
import ./seats

// This also limits a mold's dimensions, since it has fewer of those than faces.
const max_faces = 1_000

pub fn add_routes(edit router: http.Router<Text>) {
  router.query("GET /molds/:mold_id/faces", list_faces)
  router.change("POST /molds/:mold_id/faces", add_face)
  router.change("DELETE /molds/:mold_id/faces/:id", remove_face)

  // Checking the largest mold's names and seats can take more than the usual 250 ms.
  router.with(http.Options { cpu: 3s }, group => {
    group.change("PATCH /molds/:mold_id/faces/:id", correct_face)
  })
}

pub data Face is Json, Row { id: Id<Faces>, part: Text, name: Text }
data Naming is Json { part: Name, name: Name }

// Returns the two ends of a dimension or a gap. Fails with 400 unless they're two of this mold's.
pub fn find_pair(edit tx: Tx, mold_id: Int, from_face: Int, to_face: Int) -> (Face, Face) {
  error.check(from_face != to_face, "from_face and to_face have to be different faces.")
  from = tx.find<Face>(access.faces(mold_id), from_face)
  to = tx.find<Face>(access.faces(mold_id), to_face)
  (
    error.check_field("from_face", from, "isn't a face of this mold"),
    error.check_field("to_face", to, "isn't a face of this mold"),
  )
}

fn list_faces(
  _: SignedIn<Text>,
  edit tx: Tx,
  mold_id: Int,
  paging: owned.Wanted<max_faces>,
) -> Page<Face> {
  molds.must_exist(edit tx, mold_id)
  tx.page<Face>(access.faces(mold_id), "id", paging.page())
}

fn add_face(designer: Designer, edit tx: Tx, mold_id: Int, new: Naming) -> Created<Face> {
  access.lock_mold(edit tx, mold_id)
  others = tx.all<Face>("select * from {access.faces(mold_id)} order by id")
  if others.size >= max_faces {
    fail error.conflict("A mold can have {max_faces} faces.", code: "too_many")
  }

  must_be_free(others, new.part, new.name)
  Created(
    tx.execute_one<Face>("""
      insert into {access.faces_to_edit(designer, mold_id)} (mold_id, part, name)
      values ({mold_id}, {new.part}, {new.name})
      on conflict (mold_id, part, name) do nothing returning *
      """)
      else fail name_taken()
  )
}

// Only what's sent has to be a Name, since what's stored may be blank.
data Correction { part: Name? = none, name: Name? = none }
Correction is Json { null_is_none = false }

fn correct_face(
  designer: Designer,
  edit tx: Tx,
  mold_id: Int,
  id: Int,
  patch: http.Patch<Correction>,
) -> Face {
  // It writes only faces, so no work is lost.
  claim access.dimensions_to_edit never called and access.gaps_to_edit never called
  claim access.measurements_to_edit never called
  claim access.fittings_to_edit never called and access.shims_to_edit never called

  access.lock_mold(edit tx, mold_id)
  stored = error.found(tx.find<Face>(access.faces(mold_id), id))
  sent = patch.applied_to(Correction {})
  new = Face { ..stored, part: sent.part else stored.part, name: sent.name else stored.name }
  if new == stored { return stored }

  others = tx.all<Face>("select * from {access.faces(mold_id)} where id <> {id} order by id")
  must_be_free(others, new.part, new.name)
  part = names.key(new.part)
  if part != names.key(stored.part) { seats.must_allow_move(edit tx, mold_id, id, part) }

  row.required(tx.execute_one<Face>("""
    update {access.faces_to_edit(designer, mold_id)}
    set part = {new.part}, name = {new.name} where id = {id} returning *
    """))
}

fn must_be_free(others: [Face], wanted_part: Str, wanted_name: Str) {
  (part, name) = (names.key(wanted_part), names.key(wanted_name))
  if others.any(other => names.key(other.part) == part and names.key(other.name) == name) {
    fail name_taken()
  }
}

fn name_taken() -> error.Error {
  error.conflict("That part already has a face of that name.", code: "name_taken")
}

fn remove_face(designer: Designer, edit tx: Tx, mold_id: Int, id: Int) {
  access.lock_mold(edit tx, mold_id)
  user = tx.one<Int>("""
    select id from {access.dimensions(mold_id)} where {id} in (from_face, to_face)
    union all select id from {access.gaps(mold_id)} where {id} in (from_face, to_face)
    limit 1
    """)

  if user is not none {
    fail error.conflict("A dimension or a gap still uses the face.", code: "in_use")
  }

  tx.must_change("delete from {access.faces_to_edit(designer, mold_id)} where id = {id}")
}
