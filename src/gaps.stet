// Designers specify the gaps that matter, and anyone may look at the chains behind them.
import error
import json { Json }
import sql { Row }
import server/db { Tx }
import server/http { Created, SignedIn }
import server/row
import server/verbs { Verbs }
import ./access { Designer }
import ./chains
import ./drawings
import ./faces
import ./microns { Offset }
import ./molds
import ./names { Name }
import ./parts
import ./ranges { Range }
import ./reports { GapView, LinkView, Warned }

const max_gaps = 500

pub fn add_routes(edit router: http.Router<Text>) {
  router.query("GET /molds/:mold_id/gaps", list_gaps)
  router.change("POST /molds/:mold_id/gaps", add_gap)
  router.query("GET /molds/:mold_id/gaps/:id", show_gap)
  router.change("PATCH /molds/:mold_id/gaps/:id", revise_gap)
  router.change("DELETE /molds/:mold_id/gaps/:id", remove_gap)
  router.query("GET /molds/:mold_id/chain", show_chain)
}

data GapList is Json { items: List<GapView> }

fn list_gaps(_: SignedIn<Text>, edit tx: Tx, mold_id: Int) -> Warned<GapList> {
  molds.must_exist(edit tx, mold_id)
  report = reports.load(edit tx, mold_id)
  report.warned(GapList { items: report.all_gaps() })
}

fn show_gap(_: SignedIn<Text>, edit tx: Tx, mold_id: Int, id: Int) -> Warned<GapView> {
  error.found(reports.load(edit tx, mold_id).gap_with_chain(id))
}

// A negative limit allows the faces to overlap, as in a preload.
data NewGap is Json { name: Name, from_face: Int, to_face: Int, min_um: Offset, max_um: Offset }
  where min_um <= max_um, "min_um can't be more than max_um"

fn add_gap(designer: Designer, edit tx: Tx, mold_id: Int, new: NewGap) -> Created<Warned<GapView>> {
  access.lock_mold(edit tx, mold_id)
  _ = faces.find_pair(edit tx, mold_id, new.from_face, new.to_face)
  if row.required(tx.one<Int>("select count(*) from {access.gaps(mold_id)}")) >= max_gaps {
    fail error.conflict("A mold can have {max_gaps} gaps.", code: "too_many")
  }

  id = tx.execute_one<Int>("""
    insert into {access.gaps_to_edit(designer, mold_id)}
      (mold_id, name, from_face, to_face, min_um, max_um)
    values ({mold_id}, {new.name}, {new.from_face}, {new.to_face}, {new.min_um}, {new.max_um})
    on conflict (mold_id, name) do nothing returning id
    """)
    else fail error.conflict("The mold already has a gap of that name.", code: "name_taken")

  Created(error.found(reports.load(edit tx, mold_id).gap_with_chain(id)))
}

data Limits is Json, Row { min_um: Offset, max_um: Offset }
  where min_um <= max_um, "min_um can't be more than max_um"

fn revise_gap(
  designer: Designer,
  edit tx: Tx,
  mold_id: Int,
  id: Int,
  patch: http.Patch<Limits>,
) -> Warned<GapView> {
  access.lock_mold(edit tx, mold_id)
  stored = error.found(tx.one<Limits>("select * from {access.gaps(mold_id)} where id = {id}"))
  new = patch.applied_to(stored)
  tx.must_change("""
    update {access.gaps_to_edit(designer, mold_id)}
    set min_um = {new.min_um}, max_um = {new.max_um} where id = {id}
    """)

  error.found(reports.load(edit tx, mold_id).gap_with_chain(id))
}

fn remove_gap(designer: Designer, edit tx: Tx, mold_id: Int, id: Int) {
  access.lock_mold(edit tx, mold_id)
  tx.must_change("delete from {access.gaps_to_edit(designer, mold_id)} where id = {id}")
}

data Ends is http.Query { from_face: Int, to_face: Int }
data ChainView is Json { range: Range, chain: List<LinkView> }

// For any two faces, whether or not a gap is specified between them.
fn show_chain(_: SignedIn<Text>, edit tx: Tx, mold_id: Int, ends: Ends) -> Warned<ChainView> {
  molds.must_exist(edit tx, mold_id)
  _ = faces.find_pair(edit tx, mold_id, ends.from_face, ends.to_face)
  forest = drawings.load(edit tx, mold_id)
  links = forest.chain(ends.from_face, ends.to_face)
    else fail error.new(404, "No chain joins those faces.", code: "no_chain")

  // A report has these too, but loading one goes over every gap and the stock, which can take
  // seconds.
  bypassed = parts.bypassed_seats(forest.dimensions, drawings.load_parts(edit tx, mold_id))
  shown = ChainView { range: chains.worst_case(links), chain: links.map(reports.link_view) }
  reports.warned(shown, bypassed)
}
