// Reads a mold's stored dimensions, in the form that chains are worked out from.
import sql { Row }
import server/db { Tx }
import ./access
import ./chains { Dimension, Measured }
import ./forests { Forest }
import ./names
import ./parts { Parts }
import ./ranges { Range }
import ./stacks { Shim }

pub data DimensionRow is Row {
  id: Int,
  from_face: Int,
  to_face: Int,
  nominal_um: Int,
  lower_um: Int,
  upper_um: Int,
  takes_shim: Bool,
  measured_um: Int?,  // This and the next two are from the latest measurement.
  against_min_um: Int?,
  against_max_um: Int?,
  shim_ids: List<Int>,  // This and the next two have an item for each fitted shim, in order of id.
  shim_thicknesses_um: List<Int>,
  shim_tolerances_um: List<Int>,
}

pub fn dimension_rows(mold_id: Int) -> sql.Rows<DimensionRow> {
  """
    select dimension.*, latest.measured_um, latest.against_min_um, latest.against_max_um,
    coalesce(stack.ids, array[]::bigint[]) as shim_ids,
    coalesce(stack.thicknesses, array[]::bigint[]) as shim_thicknesses_um,
    coalesce(stack.tolerances, array[]::bigint[]) as shim_tolerances_um
    from {access.dimensions(mold_id)}
    left join lateral (
      select * from {access.measurements()}
      where measurement.dimension_id = dimension.id order by measurement.id desc limit 1
    ) latest on true
    left join lateral (
      select array_agg(shim.id order by shim.id) as ids,
        array_agg(shim.thickness_um order by shim.id) as thicknesses,
        array_agg(shim.tolerance_um order by shim.id) as tolerances
      from {access.fittings()} join {access.shims()} on shim.id = fitting.shim_id
      where fitting.dimension_id = dimension.id
    ) stack on true
    """
}

pub fn DimensionRow.dimension(self) -> Dimension {
  Dimension {
    id: @id,
    from: @from_face,
    to: @to_face,
    drawn: Range { low: @nominal_um + @lower_um, high: @nominal_um + @upper_um },
    measured: @measured(),
    takes_shim: @takes_shim,
    shims: List.filled_by(@shim_ids.size, at => Shim {
      id: @shim_ids[at],
      thickness: Range.around(@shim_thicknesses_um[at], @shim_tolerances_um[at]),
    }),
  }
}

fn DimensionRow.measured(self) -> Measured? {
  Measured {
    length: try @measured_um,
    against: Range { low: try @against_min_um, high: try @against_max_um },
  }
}

pub fn load(edit tx: Tx, mold_id: Int) -> Forest {
  rows = tx.all<DimensionRow>("select * from {dimension_rows(mold_id)} order by id")
  Forest.of(rows.map(row => row.dimension()))
    else panic("a dimension that closes a loop is refused")
}

data FaceRow is Row { id: Int, part: Text }

pub fn load_parts(edit tx: Tx, mold_id: Int) -> Parts {
  rows = tx.all<FaceRow>("select id, part from {access.faces(mold_id)} order by id")
  Map.of(rows, face => (face.id, names.key(face.part)))
}
