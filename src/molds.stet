// A mold is a set of plates, inserts and pins, dimensioned along one axis.
import error
import json { Json }
import sql { Row }
import server/db { Page, Tx }
import server/http { Created, SignedIn }
import server/owned
import server/row_ids { Id }
import server/verbs { Verbs }
import ./access { Designer, Molds }
import ./names { Name }

pub fn add_routes(edit router: http.Router<Text>) {
  router.read("GET /molds", list_molds)
  router.change("POST /molds", add_mold)
  router.change("DELETE /molds/:mold_id", remove_mold)
}

data Mold is Json, Row { id: Id<Molds>, name: Text }
data NewMold is Json { name: Name }

// Fails with 404 if there's no such mold, which would otherwise look like an empty one.
pub fn must_exist(edit tx: Tx, mold_id: Int) {
  _ = error.found(tx.find<Mold>(access.molds(), mold_id))
}

fn list_molds(_: SignedIn<Text>, paging: owned.Wanted<100>) -> Page<Mold> {
  db.page<Mold>(access.molds(), "id", paging.page())
}

fn add_mold(designer: Designer, edit tx: Tx, new: NewMold) -> Created<Mold> {
  Created(
    tx.execute_one<Mold>("""
      insert into {access.molds_to_edit(designer)} (name) values ({new.name})
      on conflict (name) do nothing returning *
      """)
      else fail error.conflict("Another mold has that name.", code: "name_taken")
  )
}

fn remove_mold(designer: Designer, edit tx: Tx, mold_id: Int) {
  access.lock_mold(edit tx, mold_id)
  if tx.one<Int>("select id from {access.faces(mold_id)} limit 1") is not none {
    fail error.conflict("The mold still has faces.", code: "in_use")
  }

  tx.must_change("delete from {access.molds_to_edit(designer)} where id = {mold_id}")
}
