// The toolroom's shims, which all of its molds draw on. Inspectors keep the counts.
import error
import json { Json }
import sql { Row }
import server/db { Page, Tx }
import server/http { Created, SignedIn }
import server/owned
import server/row
import server/row_ids { Id }
import server/verbs { Verbs }
import ./access { Inspector, Shims }
import ./microns { Length }
import ./names { Name }
import ./ranges { Range }
import ./stacks { Shim, max_shims }

const max_kinds = 200

pub fn add_routes(edit router: http.Router<Text>) {
  router.read("GET /shims", list_kinds)
  router.change("POST /shims", add_kind)
  router.change("PATCH /shims/:id", recount)
  router.change("DELETE /shims/:id", remove_kind)
}

data KindRow is Json, Row {
  id: Id<Shims>,
  name: Text,
  thickness_um: Int,
  tolerance_um: Int,
  on_hand: Int,
}

// An item for each shim on hand, up to as many of a kind as one stack could use.
pub fn load(edit tx: Tx) -> List<Shim> {
  tx.all<KindRow>("select * from {access.shims()} order by id").flat_map(kind => {
    shim = Shim { id: kind.id.value, thickness: Range.around(kind.thickness_um, kind.tolerance_um) }
    List.filled(min(kind.on_hand, max_shims), shim)
  })
}

fn list_kinds(_: SignedIn<Text>, paging: owned.Wanted<max_kinds>) -> Page<KindRow> {
  db.page<KindRow>(access.shims(), "id", paging.page())
}

type Count = Int where 0 <= it <= 1_000_000

data NewKind is Json { name: Name, thickness_um: Length, tolerance_um: Length, on_hand: Count }
  where tolerance_um < thickness_um, "thickness_um has to be more than tolerance_um"

fn add_kind(inspector: Inspector, edit tx: Tx, new: NewKind) -> Created<KindRow> {
  // Those who add a kind take turns, so that two can't both have the last place.
  _ = tx.one<Text>("select pg_advisory_xact_lock(hashtext('kinds of shim'))::text")
  if row.required(tx.one<Int>("select count(*) from {access.shims()}")) >= max_kinds {
    fail error.conflict("The stock can have {max_kinds} kinds of shim.", code: "too_many")
  }

  Created(
    tx.execute_one<KindRow>("""
      insert into {access.shims_to_edit(inspector)}
        (name, thickness_um, tolerance_um, on_hand, owned)
      values ({new.name}, {new.thickness_um}, {new.tolerance_um}, {new.on_hand}, {new.on_hand})
      on conflict (name) do nothing returning *
      """)
      else fail error.conflict("Another shim has that name.", code: "name_taken")
  )
}

data Recount is Json { on_hand: Count }

fn recount(inspector: Inspector, edit tx: Tx, id: Int, new: Recount) -> KindRow {
  error.found(tx.execute_one<KindRow>("""
    update {access.shims_to_edit(inspector)}
    set on_hand = {new.on_hand}, owned = owned - on_hand + {new.on_hand}
    where id = {id} returning *
    """))
}

fn remove_kind(inspector: Inspector, edit tx: Tx, id: Int) {
  // This waits for a fitting that has taken one, and keeps any other from doing so.
  _ = error.found(tx.find_for_update<KindRow>(access.shims_to_edit(inspector), id))
  if tx.one<Int>("select shim_id from {access.fittings()} where shim_id = {id} limit 1")
      is not none {
    fail error.conflict("One of those shims is fitted in a mold.", code: "in_use")
  }

  tx.must_change("delete from {access.shims_to_edit(inspector)} where id = {id}")
}
