// Inspectors record which shims went in, so that later suggestions allow for them.
import error
import json { Json }
import server/db { Tx }
import server/http
import server/verbs { Verbs }
import ./access { Inspector }
import ./dimensions { DimensionAndGaps }
import ./reports { Warned }
import ./stacks { max_shims }

pub fn add_routes(edit router: http.Router<Text>) {
  router.change("POST /molds/:mold_id/gaps/:gap_id/shim", fit_stack)
  router.change("DELETE /molds/:mold_id/dimensions/:dimension_id/shim", take_stack_out)
}

type ShimIds = List<Int> where it.size <= max_shims, "can't have more than three shims"

data Choice is Json { dimension_id: Int, shim_id: Int?, shim_ids: ShimIds? }
  where (shim_id is none) != (shim_ids is none), "send either shim_ids or shim_id"

// The seat's whole new stack.
fn Choice.stack(self) -> List<Int> {
  if @shim_id is some(only) { return [only] }
  @shim_ids else panic("a choice has one or the other")
}

// The mold or the stock may have changed since the suggestion was made, so it's judged again.
fn fit_stack(
  inspector: Inspector,
  edit tx: Tx,
  mold_id: Int,
  gap_id: Int,
  choice: Choice,
) -> Warned<DimensionAndGaps> {
  claim before access.fittings_to_edit(_) {
    reports.Report.would_help(_, gap_id, choice.dimension_id, choice.stack()) returned some(true)
  }

  claim before set_stack(_, _, seat, stack) {
    seat == choice.dimension_id and stack == choice.stack()
  }

  access.lock_mold(edit tx, mold_id)
  (seat_id, shim_ids) = (choice.dimension_id, choice.stack())
  if not error.found(reports.load(edit tx, mold_id).would_help(gap_id, seat_id, shim_ids)) {
    fail would_not_help()
  }

  set_stack(inspector, edit tx, seat_id, shim_ids)
  dimensions.view_with_gaps(edit tx, mold_id, seat_id)
}

fn would_not_help() -> error.Error {
  error.conflict(
    "That stack isn't in stock, wouldn't mend the gap from there, or would harm another gap.",
    code: "would_not_help",
  )
}

fn take_stack_out(inspector: Inspector, edit tx: Tx, mold_id: Int, dimension_id: Int) {
  access.lock_mold(edit tx, mold_id)
  if dimensions.find(edit tx, mold_id, dimension_id).shim_ids.is_empty() {
    fail error.not_found("No shim is fitted there.")
  }

  set_stack(inspector, edit tx, dimension_id, [])
}

// Shims that enter the seat come from the stock, and those that leave go back.
fn set_stack(inspector: Inspector, edit tx: Tx, seat_id: Int, shim_ids: [Int]) {
  old_ids = tx.execute_all<Int>("""
    delete from {access.fittings_to_edit(inspector)} where dimension_id = {seat_id}
    returning shim_id
    """)

  // The counts change in order of id, so that two fittings can't deadlock over them.
  for kind in Set.of(old_ids + shim_ids).keys().sorted() {
    returned = old_ids.count(id => id == kind) - shim_ids.count(id => id == kind)
    if returned == 0 { continue }

    // The stock isn't locked, so the last of a kind may have gone since the stack was judged.
    changed = tx.execute_and_count("""
      update {access.shims_to_edit(inspector)} set on_hand = on_hand + {returned}
      where id = {kind} and on_hand >= {-returned}
      """)

    if changed == 0 { fail would_not_help() }
  }

  for at, shim_id in shim_ids {
    tx.execute("""
      insert into {access.fittings_to_edit(inspector)} (dimension_id, shim_id, slot)
      values ({seat_id}, {shim_id}, {at + 1})
      """)
  }
}
