// Who is calling, and which rows they may write. A statement can only get a table from one of these
// functions, and each that allows a write takes the kind of caller who may make it.

import error
import json { Json }
import keys
import sql { Row }
import server/auth
import server/db { Tx }
import server/http { SignedIn, Staff }
import server/row_ids
import server/tables
import server/verbs

// ## Callers

// The library knows a role by its number, and counts the last as staff. No role includes another.
pub type Role = inspector | designer | admin
pub Role is Json
pub Role is Row

// The first migration adds this account, which is an admin.
pub const admin_id = 1

data TokenOwner is Row { id: Int, role: Role }

// The admin's token is a setting. Every other is stored, as its hash.
pub fn sign_in(request: http.SignInRequest, admin_token: keys.Key) -> auth.SignIn<Text> {
  proof = auth.verify_key("ADMIN_TOKEN", request.bearer(), admin_token) catch e {
    return auth.key_unavailable(e)
  }

  if proof is not none {
    return auth.by_proof_lookup(proof, _ => :found("{admin_id}", Int(Role.admin)))
  }

  auth.by_hash(request.bearer(), hash => {
    owner = Accounts.whole().find_by_token<TokenOwner>("token_hash", hash) else return :unknown
    :found("{owner.id}", Int(owner.role))
  })
}

pub check Designer {}

pub Designer is verbs.Caller<Text> {
  checks = ["designer"]
  fn admit(take by: SignedIn<Text>, _given: (), edit _tx: verbs.NoDatabase) -> Designer {
    if by.role != Int(Role.designer) { fail error.forbidden("Only a designer may do that.") }
    Designer {}
  }
}

pub check Inspector { pub readonly id: Int }

pub Inspector is verbs.Caller<Text> {
  checks = ["inspector"]
  fn admit(take by: SignedIn<Text>, _given: (), edit _tx: verbs.NoDatabase) -> Inspector {
    if by.role != Int(Role.inspector) { fail error.forbidden("Only an inspector may do that.") }
    Inspector { id: by.id.to_int() else panic("sign_in gives an account's number") }
  }
}

// ## Tables
// The service is for one toolroom, whose people all see everything. Their roles decide who writes.

pub type Accounts {}

Accounts is tables.OfMember {
  name = "account"
  member_column = "id"
}

pub fn accounts_for_staff(staff: Staff<Text>) -> sql.Writable<Accounts, sql.Everyone> {
  Accounts.whole().for_staff(staff)
}

pub type Molds {}
Molds is tables.Shared { name = "mold" }

pub Molds is row_ids.Table {
  Key = Int
  fn column() -> row_ids.Column { Molds.whole().ids_in("id") }
}

pub fn molds() -> sql.Rows<Molds> { Molds.rows().read_only() }

pub fn molds_to_edit(_: Designer) -> sql.Writable<Molds, sql.Everyone> { Molds.rows() }

// Changes to one mold take turns. Each calls this before it reads the mold, so what it checks still
// holds when it commits. Fails with 404 if there's no such mold.
pub fn lock_mold(edit tx: Tx, mold_id: Int) {
  _ = error.found(tx.one<Int>("select id from {Molds.rows()} where id = {mold_id} for update"))
}

pub type Faces {}

// Moving a face to another part could bypass a seat, so a route that does has to ask seats.stet.
Faces is tables.Shared {
  name = "face"
  fixed = ["mold_id"]
}

pub Faces is row_ids.Table {
  Key = Int
  fn column() -> row_ids.Column { Faces.whole().ids_in("id") }
}

pub fn faces(mold_id: Int) -> sql.Rows<Faces> {
  Faces.rows().where("mold_id = {mold_id}").read_only()
}

pub fn faces_to_edit(_: Designer, mold_id: Int) -> sql.Writable<Faces, sql.Everyone> {
  Faces.rows().where("mold_id = {mold_id}")
}

pub type Dimensions {}

Dimensions is tables.Shared {
  name = "dimension"
  fixed = ["mold_id", "from_face", "to_face"]
}

pub fn dimensions(mold_id: Int) -> sql.Rows<Dimensions> {
  Dimensions.rows().where("mold_id = {mold_id}").read_only()
}

pub fn dimensions_to_edit(_: Designer, mold_id: Int) -> sql.Writable<Dimensions, sql.Everyone> {
  Dimensions.rows().where("mold_id = {mold_id}")
}

pub type Gaps {}
Gaps is tables.Shared { name = "gap" }

pub Gaps is row_ids.Table {
  Key = Int
  fn column() -> row_ids.Column { Gaps.whole().ids_in("id") }
}

pub fn gaps(mold_id: Int) -> sql.Rows<Gaps> { Gaps.rows().where("mold_id = {mold_id}").read_only() }

pub fn gaps_to_edit(_: Designer, mold_id: Int) -> sql.Writable<Gaps, sql.Everyone> {
  Gaps.rows().where("mold_id = {mold_id}")
}

pub type Measurements {}

// Moving a measurement on to a later drawing would hide that the part may have been remade.
Measurements is tables.Shared {
  name = "measurement"
  fixed = ["against_min_um", "against_max_um"]
}

pub fn measurements() -> sql.Rows<Measurements> { Measurements.rows().read_only() }

pub fn measurements_to_edit(_: Inspector) -> sql.Writable<Measurements, sql.Everyone> {
  Measurements.rows()
}

pub type Shims {}

Shims is tables.Shared {
  name = "shim"
  fixed = ["thickness_um", "tolerance_um"]
}

pub Shims is row_ids.Table {
  Key = Int
  fn column() -> row_ids.Column { Shims.whole().ids_in("id") }
}

pub fn shims() -> sql.Rows<Shims> { Shims.rows().read_only() }

pub fn shims_to_edit(_: Inspector) -> sql.Writable<Shims, sql.Everyone> { Shims.rows() }

pub type Fittings {}
Fittings is tables.Shared { name = "fitting" }

pub fn fittings() -> sql.Rows<Fittings> { Fittings.rows().read_only() }

pub fn fittings_to_edit(_: Inspector) -> sql.Writable<Fittings, sql.Everyone> { Fittings.rows() }
