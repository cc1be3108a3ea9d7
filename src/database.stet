// The tables. `stet test` checks every statement in the program against them.
import server/db
import server/db_rules
import server/idempotency_sql

pub type Migrations {}

// At startup the server runs any of these that it hasn't run before. To change a table, add a step
// at the end, and never edit one that has run. For a rule that spans rows, such as a total, add a
// step from server/db_rules (`stet doc SQL-RULES.checked`).
pub Migrations is db.Schema {
  steps = [
    // Another app has another id, so neither starts on the other's database. Only change it if you
    // copy this project to begin a new app.
    db.app_id("3b8d2d87d01aa7a9"),
    idempotency_sql.create_table,
    db.step(
      "create_account",
      """
        create table account (
          id bigserial primary key,
          name text not null,
          role text not null,
          token_hash bytea unique);
        insert into account (name, role) values ('admin', 'admin')
        """,
    ),
    db.step(
      "create_mold",
      "create table mold (id bigserial primary key, name text not null unique)",
    ),
    db.step(
      "create_face",
      """
        create table face (
          id bigserial primary key,
          mold_id bigint not null references mold,
          part text not null,
          name text not null,
          unique (mold_id, part, name),
          unique (mold_id, id))
        """,
    ),
    db.step(
      "create_dimension",
      """
        create table dimension (
          id bigserial primary key,
          mold_id bigint not null,
          from_face bigint not null,
          to_face bigint not null check (to_face <> from_face),
          nominal_um bigint not null check (nominal_um >= 0),
          lower_um bigint not null,
          upper_um bigint not null check (upper_um >= lower_um),
          takes_shim boolean not null,
          foreign key (mold_id, from_face) references face (mold_id, id),
          foreign key (mold_id, to_face) references face (mold_id, id));
        create index on dimension (mold_id, from_face);
        create index on dimension (mold_id, to_face)
        """,
    ),
    db.step(
      "create_gap",
      """
        create table gap (
          id bigserial primary key,
          mold_id bigint not null,
          name text not null,
          from_face bigint not null,
          to_face bigint not null check (to_face <> from_face),
          min_um bigint not null,
          max_um bigint not null check (max_um >= min_um),
          unique (mold_id, name),
          foreign key (mold_id, from_face) references face (mold_id, id),
          foreign key (mold_id, to_face) references face (mold_id, id))
        """,
    ),
    db.step(
      "create_measurement",
      """
        create table measurement (
          id bigserial primary key,
          dimension_id bigint not null references dimension,
          measured_um bigint not null,
          inspector_id bigint not null references account,
          measured_at timestamptz not null default now());
        create index on measurement (dimension_id, id)
        """,
    ),
    db.step(
      "create_shim",
      """
        create table shim (
          id bigserial primary key,
          name text not null unique,
          thickness_um bigint not null check (thickness_um > tolerance_um),
          tolerance_um bigint not null check (tolerance_um >= 0),
          on_hand bigint not null check (on_hand >= 0))
        """,
    ),
    db.step(
      "create_fitting",
      """
        create table fitting (
          dimension_id bigint primary key references dimension,
          shim_id bigint not null references shim);
        create index on fitting (shim_id)
        """,
    ),
    // A stored loop would make every later reading of its mold's gaps fail.
    db_rules.on_insert(
      "no_second_chain",
      "dimension",
      """
        new.from_face not in (
          with recursive reached (face_id) as (
            select new.to_face
            union
            select next.face_id from reached, lateral (
              select to_face as face_id from dimension
              where mold_id = new.mold_id and from_face = reached.face_id and id <> new.id
              union all
              select from_face from dimension
              where mold_id = new.mold_id and to_face = reached.face_id and id <> new.id) next)
          select reached.face_id from reached)
        """,
    ),
    db_rules.on_update(
      "dimension_keeps_its_faces",
      "dimension",
      "new.from_face = old.from_face and new.to_face = old.to_face",
    ),
    // `owned` counts a kind's shims in the stock and in molds. Only a recount changes it. An older
    // build doesn't set it, so it couldn't add a kind or recount one.
    db.step(
      "add_shim_owned",
      """
        alter table shim add column owned bigint;
        update shim set owned = on_hand + (select count(*) from fitting where shim_id = shim.id);
        alter table shim alter column owned set not null
        """,
    ).block_rollback(),
    db_rules.always(
      "no_shim_is_made_or_lost",
      "shim",
      "owned = on_hand + (select count(*) from fitting where shim_id = shim.id)",
    ),
    db_rules.always(
      "shim_is_in_a_seat",
      "fitting",
      "(select takes_shim from dimension where id = fitting.dimension_id)",
    ),
    db_rules.on_insert(
      "no_measurement_across_a_shim",
      "measurement",
      "not exists (select 1 from fitting where dimension_id = new.dimension_id)",
    ),
    // A stored token for the first admin would outlast a change of ADMIN_TOKEN.
    db.step(
      "first_admin_has_no_stored_token",
      """
        update account set token_hash = null where id = 1;
        alter table account add check (id <> 1 or token_hash is null)
        """,
    ),
    // Given an index on `id` alone, Postgres may walk all of it for each dimension's latest.
    db.step(
      "key_measurement_by_dimension",
      """
        alter table measurement drop constraint measurement_pkey;
        alter table measurement add constraint measurement_pkey primary key (dimension_id, id);
        drop index measurement_dimension_id_id_idx
        """,
    ),
    // The dimension's drawn range when the measurement was entered. Nothing says what that was for
    // those already stored, so they get today's. An older build couldn't enter a measurement, and
    // would trust one that a revision has put in doubt.
    db.step(
      "add_measurement_against",
      """
        alter table measurement add column against_min_um bigint, add column against_max_um bigint;
        update measurement
        set against_min_um = nominal_um + lower_um, against_max_um = nominal_um + upper_um
        from dimension where dimension.id = measurement.dimension_id;
        alter table measurement
          alter column against_min_um set not null,
          alter column against_max_um set not null,
          add check (against_max_um >= against_min_um)
        """,
    ).block_rollback(),
    db_rules.on_insert(
      "measured_against_todays_drawing",
      "measurement",
      """
        exists (
          select 1 from dimension
          where id = new.dimension_id
            and nominal_um + lower_um = new.against_min_um
            and nominal_um + upper_um = new.against_max_um)
        """,
    ),
    // A seat has three slots, and each row is one shim. An older build would read a seat with two
    // rows as two dimensions.
    db.step(
      "add_fitting_slot",
      """
        alter table fitting add column slot bigint not null default 1 check (slot between 1 and 3);
        alter table fitting drop constraint fitting_pkey;
        alter table fitting add constraint fitting_pkey primary key (dimension_id, slot)
        """,
    ).block_rollback(),
    // It's `not valid` so that a backward seat that's already stored stays until it's revised.
    db.step(
      "no_seat_is_backward",
      """
        alter table dimension add constraint no_seat_is_backward
        check (not takes_shim or nominal_um + upper_um >= 0) not valid
        """,
    ),
  ]
}
