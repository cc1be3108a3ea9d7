// Designers enter the dimensions between faces.
import error
import json { Json }
import sql { Row }
import server/db { Tx }
import server/http { Created, SignedIn }
import server/row
import server/verbs { Verbs }
import ./access { Designer }
import ./drawings { DimensionRow }
import ./faces
import ./microns { Length, Offset }
import ./molds
import ./reports { GapView, Warned }
import ./seats
import ./stacks

pub fn add_routes(edit router: http.Router<Text>) {
  router.query("GET /molds/:mold_id/dimensions", list_dimensions)
  router.change("POST /molds/:mold_id/dimensions", add_dimension)
  router.change("PATCH /molds/:mold_id/dimensions/:id", revise_dimension)
  router.change("DELETE /molds/:mold_id/dimensions/:id", remove_dimension)
}

pub data DimensionView {
  id: Int,
  from_face: Int,
  to_face: Int,
  nominal_um: Int,
  lower_um: Int,
  upper_um: Int,
  takes_shim: Bool,
  measured_um: Int?,
  is_in_tolerance: Bool?,
  needs_measuring: Bool,
  shim_id: Int?,
  shim_ids: List<Int>,
}

pub DimensionView is Json { writes_null = true }

fn view(stored: DimensionRow) -> DimensionView {
  dimension = stored.dimension()
  DimensionView {
    id: stored.id,
    from_face: stored.from_face,
    to_face: stored.to_face,
    nominal_um: stored.nominal_um,
    lower_um: stored.lower_um,
    upper_um: stored.upper_um,
    takes_shim: stored.takes_shim,
    measured_um: stored.measured_um,
    is_in_tolerance: dimension.is_in_tolerance(),
    needs_measuring: dimension.needs_measuring(),
    shim_id: stacks.only_id(stored.shim_ids),
    shim_ids: stored.shim_ids,
  }
}

// Fails with 404 unless the mold has this dimension.
pub fn find(edit tx: Tx, mold_id: Int, id: Int) -> DimensionRow {
  error.found(tx.find<DimensionRow>(drawings.dimension_rows(mold_id), id))
}

// `gaps` are those whose chains cross the dimension.
pub data DimensionAndGaps is Json { dimension: DimensionView, gaps: List<GapView> }

// What an inspector is shown after working on a dimension.
pub fn view_with_gaps(edit tx: Tx, mold_id: Int, id: Int) -> Warned<DimensionAndGaps> {
  report = reports.load(edit tx, mold_id)
  dimension = view(find(edit tx, mold_id, id))
  report.warned(DimensionAndGaps { dimension, gaps: report.gaps_across(id) })
}

pub fn must_have_no_shim(stored: DimensionRow) {
  if not stored.shim_ids.is_empty() {
    fail error.conflict("The dimension's shim has to be taken out first.", code: "shim_fitted")
  }
}

data Dimensions is Json { items: List<DimensionView> }

fn list_dimensions(_: SignedIn<Text>, edit tx: Tx, mold_id: Int) -> Dimensions {
  molds.must_exist(edit tx, mold_id)
  rows = tx.all<DimensionRow>("select * from {drawings.dimension_rows(mold_id)} order by id")
  Dimensions { items: rows.map(view) }
}

// `to_face` is further along the axis than `from_face`, by the nominal plus a deviation.
data NewDimension is Json {
  from_face: Int,
  to_face: Int,
  nominal_um: Length,
  lower_um: Offset,
  upper_um: Offset,
  takes_shim: Bool = false,
} where lower_um <= upper_um, "lower_um can't be more than upper_um"

fn add_dimension(
  designer: Designer,
  edit tx: Tx,
  mold_id: Int,
  new: NewDimension,
) -> Created<DimensionView> {
  access.lock_mold(edit tx, mold_id)
  (from, to) = faces.find_pair(edit tx, mold_id, new.from_face, new.to_face)
  if new.takes_shim {
    seats.must_be_valid(from.part, to.part, new.nominal_um + new.upper_um)
  }

  forest = drawings.load(edit tx, mold_id)
  if forest.joins(new.from_face, new.to_face) {
    fail error.conflict(
      "A chain already controls those faces. See /molds/{mold_id}/chain?from_face={new.from_face}&to_face={new.to_face}",
      code: "second_chain",
    )
  }

  id = row.required(tx.execute_one<Int>("""
    insert into {access.dimensions_to_edit(designer, mold_id)}
      (mold_id, from_face, to_face, nominal_um, lower_um, upper_um, takes_shim)
    values ({mold_id}, {new.from_face}, {new.to_face},
      {new.nominal_um}, {new.lower_um}, {new.upper_um}, {new.takes_shim})
    returning id
    """))

  added = find(edit tx, mold_id, id)
  seats.must_allow_dimension(edit tx, mold_id, forest.dimensions, added.dimension())
  Created(view(added))
}

// A dimension's faces never change, so a revision can't close a loop.
data Revision is Json { nominal_um: Length, lower_um: Offset, upper_um: Offset, takes_shim: Bool }
  where lower_um <= upper_um, "lower_um can't be more than upper_um"

Revision is Row

fn revise_dimension(
  designer: Designer,
  edit tx: Tx,
  mold_id: Int,
  id: Int,
  patch: http.Patch<Revision>,
) -> DimensionView {
  access.lock_mold(edit tx, mold_id)
  stored = find(edit tx, mold_id, id)
  new = patch.applied_to(
    row.required(tx.one<Revision>("select * from {access.dimensions(mold_id)} where id = {id}"))
  )
  if new.takes_shim {
    (from, to) = faces.find_pair(edit tx, mold_id, stored.from_face, stored.to_face)
    seats.must_be_valid(from.part, to.part, new.nominal_um + new.upper_um)
  } else {
    must_have_no_shim(stored)
  }

  tx.must_change("""
    update {access.dimensions_to_edit(designer, mold_id)}
    set nominal_um = {new.nominal_um}, lower_um = {new.lower_um}, upper_um = {new.upper_um},
      takes_shim = {new.takes_shim}
    where id = {id}
    """)

  revised = find(edit tx, mold_id, id)
  if revised.takes_shim and not stored.takes_shim {
    others = drawings.load(edit tx, mold_id).dimensions.filter(other => other.id != id)
    seats.must_allow_dimension(edit tx, mold_id, others, revised.dimension())
  }

  view(revised)
}

fn remove_dimension(designer: Designer, edit tx: Tx, mold_id: Int, id: Int) {
  access.lock_mold(edit tx, mold_id)
  stored = find(edit tx, mold_id, id)
  must_have_no_shim(stored)
  if stored.measured_um is not none {
    fail error.conflict("An inspector has to withdraw its measurements first.", code: "in_use")
  }

  tx.must_change("delete from {access.dimensions_to_edit(designer, mold_id)} where id = {id}")
}
