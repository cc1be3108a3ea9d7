// A mold is one stack of plates, inserts and pins, along one axis.
import error
import json { Json }
import sql { Row }
import server/db { Tx }
import server/http { Created, SignedIn }
import server/row_ids { Id }
import server/verbs { Verbs }
import ./access { Molds }
import ./names { Name }

pub fn add_routes(edit router: http.Router<Text>) { router.change("POST /molds", add_mold) }

data Mold is Json, Row { id: Id<Molds>, name: Text }
data NewMold is Json { name: Name }

fn add_mold(caller: SignedIn<Text>, edit tx: Tx, new: NewMold) -> Created<Mold> {
  Created(
    tx.execute_one<Mold>("""
      insert into {access.molds_to_edit(caller)} (name) values ({new.name})
      on conflict (name) do nothing returning *
      """)
      else fail error.conflict("Another mold has that name.", code: "name_taken")
  )
}
