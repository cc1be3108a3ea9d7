// Molds as the first release stored them, for scenes that begin with an upgrade.
import sql
import ../main { with_upgraded_server }
import ./bench { Bench }

// The scene's bench is at the mold that `rows` store.
pub fn with_old_mold(rows: [Sql], scene: fn(Bench)) {
  with_upgraded_server(rows, () => scene(Bench { ..Bench(), mold: "/molds/1" }))
}

// README.md's mold, with its measurements and its one kind of shim. The rest of these change it.
pub const old_example: Sql = """
  insert into mold (name) values ('old');
  insert into face (mold_id, part, name) values (1, 'plate', 'floor'), (1, 'plate', 'rim'),
    (1, 'insert', 'base'), (1, 'insert', 'top');
  insert into dimension values (default, 1, 1, 2, 20000, 0, 20, false),
    (default, 1, 1, 3, 0, 0, 0, true), (default, 1, 3, 4, 19915, -15, 5, false);
  insert into measurement (dimension_id, measured_um, inspector_id)
  values (1, 20010, 1), (3, 19912, 1);
  insert into gap values (default, 1, 'vent', 4, 2, 10, 30);
  insert into shim values (default, '0.08 steel', 80, 2, 5)
  """

pub const its_shim_fitted: Sql = "insert into fitting values (2, 1); update shim set on_hand = 4"

// The insert was measured twice and then revised. The seat is measured too.
pub const its_insert_revised: Sql = """
  delete from measurement where dimension_id = 3;
  insert into measurement (dimension_id, measured_um, inspector_id)
  values (2, 0, 1), (3, 19911, 1), (3, 19912, 1);
  update dimension set nominal_um = 19995 where id = 3
  """

// Face 5 is the insert's step. Dimension 4 goes to it from the plate's floor, so the chain of gap
// 2, from the step to the rim, misses the seat.
pub const its_seat_bypassed: Sql = """
  insert into face (mold_id, part, name) values (1, 'insert', 'step');
  insert into dimension values (default, 1, 1, 5, 20005, 0, 0, false);
  insert into gap values (default, 1, 'step', 5, 2, 0, 10)
  """

pub const its_step_misspelled: Sql =
  "update face set part = 'insert' || chr(127) where name = 'step'"
