// Inspectors say what a dimension really measures. Each entry is kept, and the latest one counts.
import format { Flat }
import json { Json }
import sql { Row }
import server/db { Page, Tx }
import server/http { Created, SignedIn }
import server/owned
import server/row
import server/verbs { Verbs }
import ./access { Inspector }
import ./dimensions { DimensionAndGaps }
import ./microns { Offset }
import ./reports { Warned }

pub fn add_routes(edit router: http.Router<Text>) {
  router.query("GET /molds/:mold_id/dimensions/:dimension_id/measurements", list_measurements)
  router.change("POST /molds/:mold_id/dimensions/:dimension_id/measurements", add_measurement)
  router.change("DELETE /molds/:mold_id/dimensions/:dimension_id/measurements/:id", withdraw)
}

data Measurement is Json, Row { id: Int, measured_um: Int, inspector_id: Int, measured_at: Moment }

fn list_measurements(
  _: SignedIn<Text>,
  edit tx: Tx,
  mold_id: Int,
  dimension_id: Int,
  paging: owned.Wanted<100>,
) -> Page<Measurement> {
  _ = dimensions.find(edit tx, mold_id, dimension_id)
  rows = access.measurements().where("dimension_id = {dimension_id}")
  tx.page<Measurement>(rows, "id desc", paging.page())
}

// It may be negative, as when a face that was drawn flush turns out to be below the other.
data NewMeasurement is Json { measured_um: Offset }

data Entered is Json { measurement: Measurement, outcome: Flat<Warned<DimensionAndGaps>> }

fn add_measurement(
  inspector: Inspector,
  edit tx: Tx,
  mold_id: Int,
  dimension_id: Int,
  new: NewMeasurement,
) -> Created<Entered> {
  access.lock_mold(edit tx, mold_id)
  stored = dimensions.find(edit tx, mold_id, dimension_id)

  // A measurement across a shim would count that shim twice.
  dimensions.must_have_no_shim(stored)
  drawn = stored.dimension().drawn
  measurement = row.required(tx.execute_one<Measurement>("""
    insert into {access.measurements_to_edit(inspector)}
      (dimension_id, measured_um, inspector_id, against_min_um, against_max_um)
    values ({dimension_id}, {new.measured_um}, {inspector.id}, {drawn.low}, {drawn.high})
    returning *
    """))

  outcome = dimensions.view_with_gaps(edit tx, mold_id, dimension_id)
  Created(Entered { measurement, outcome: Flat(outcome) })
}

// For an entry that was a mistake. The one before it, or else the drawing, counts again.
fn withdraw(inspector: Inspector, edit tx: Tx, mold_id: Int, dimension_id: Int, id: Int) {
  access.lock_mold(edit tx, mold_id)
  _ = dimensions.find(edit tx, mold_id, dimension_id)
  tx.must_change("""
    delete from {access.measurements_to_edit(inspector)}
    where id = {id} and dimension_id = {dimension_id}
    """)
}
