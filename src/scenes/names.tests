// Which names count as the same, and which can't be used.
import json
import sql
import tasks
import ../main { with_server }
import ./bench { Bench, admin, conflict_of, range_at }
import ./old_molds { its_seat_bypassed, its_step_misspelled, old_example, with_old_mold }

with main

// ## Other spellings

test "a part is the same part when it's typed in full-width letters" {
  with_server(() => {
    bench = Bench()
    (floor, base) = (bench.face("模板", "底"), bench.face("镶件(A)", "底"))
    step = bench.face("镶件（Ａ）", "台阶")
    expect bench.add_dimension(floor, base, 0, takes_shim: true).status() == 201
    expect conflict_of(bench.add_dimension(floor, step, 19_995)) == "seat_bypassed"
    expect bench.add_dimension(base, step, 0, takes_shim: true).text_at("code")
      == "seat_in_one_part"
  })
}

test "a face can't be added again under another spelling, to take a second chain" {
  with_server(() => {
    bench = Bench()
    twins = [("plate", "rim"), ("plate", "rim"), ("Plate", "rim"), ("plate", "rim\u{200b}")]
    statuses = tasks.map_index(4, n => bench.add_face(twins[n].0, twins[n].1).status())
    expect statuses.sorted() == [201, 409, 409, 409]
  })
}

test "a face may respell its own name, but not take that of another in its part" {
  with_server(() => {
    bench = Bench()
    top = bench.example().0.top
    expect conflict_of(bench.correct(top, `{"name":"BASE"}`)) == "name_taken"
    expect bench.face_names()[3] == "insert/top"
    for body in [`{"name":"Top"}`, `{}`] {
      corrected = bench.correct(top, body)
      expect corrected.status() == 200 and corrected.text_at("name") == "Top"
      expect bench.face_names()[3] == "insert/Top"
    }

    expect bench.correct(top, `{"name":"rim"}`).status() == 200
  })
}

test "a face needs a free name in its new part, whose other faces keep their spelling" {
  with_server(() => {
    bench = Bench()
    _ = bench.example()
    face = bench.face("pin", "top")
    expect conflict_of(bench.correct(face, `{"part":"Insert"}`)) == "name_taken"
    expect bench.face_names()[4] == "pin/top"
    expect bench.correct(face, `{"part":"Insert","name":"step"}`).status() == 200
    expect bench.face_names()[2..] == ["insert/base", "insert/top", "Insert/step"]
    expect bench.add_face("pin", "top").status() == 201
  })
}

test "of corrections and a new face that want one name at once, only one gets it" {
  set_time_limit(5m)
  with_server(() => {
    bench = Bench()
    (renamed, moved) = (bench.face("insert", "tpo"), bench.face("insret", "top"))

    // The table's own constraint only sees a clash of the same spelling.
    (name, part) = each(("top", "insert"), ("TOP", "Insert"))
    replies = simulate(only: [], () => tasks.map_index(3, n => match n {
      0 => bench.correct(renamed, json.object().put("name", name).finish())
      1 => bench.correct(moved, json.object().put("part", part).finish())
      else => bench.add_face("insert", "top")
    }))

    expect replies.count(reply => reply.status() < 300) == 1
    expect replies.filter_map(conflict_of) == ["name_taken", "name_taken"]
    expect bench.face_names().count(shown => shown.lower_ascii() == "insert/top") == 1
  })
}

const twin_faces: Sql = """
  insert into mold (name) values ('old');
  insert into face (mold_id, part, name) values (1, 'plate', 'rim'), (1, 'plate', 'Rim')
  """

test "faces that were stored under two spellings of a name can be left alone or told apart" {
  with_old_mold([twin_faces], bench => {
    expect bench.correct(2, `{}`).status() == 200
    for body in [`{"name":"rim"}`, `{"name":"RIM"}`] {
      expect conflict_of(bench.correct(2, body)) == "name_taken"
    }

    expect bench.correct(2, `{"name":"ledge"}`).status() == 200
  })
}

// ## Invisible characters

test "an invisible character makes neither another part nor another face" {
  with_server(() => {
    bench = Bench()
    (pocket, _) = bench.example()
    hidden =
      each("\u{7f}", "\u{1}", "\u{8}", "\u{1d}", "\u{9f}", "\u{2800}", "\u{fff9}", "\u{fffc}")
    added = bench.add_face("insert{hidden}", "step")
    expect added.status() == 201 and added.text_at("part") == "insert{hidden}"

    step = added.int_at("id")
    expect conflict_of(bench.add_dimension(pocket.floor, step, 20_005)) == "seat_bypassed"
    expect bench.add_dimension(pocket.base, step, 20_005).status() == 201
    shutoff = bench.add_gap("shutoff", step, pocket.rim, 0, 10)
    expect range_at(shutoff) == (5, 5) and shutoff.text_at("verdict") == "within"
    expect bench.gap(pocket.vent).text_at("why_no_shim") == "would_harm_other_gaps"

    twin = json.object().put("name", "base{hidden}").finish()
    expect conflict_of(bench.correct(pocket.top, twin)) == "name_taken"
  })
}

test "an invisible character in a stored name doesn't hide that a seat is bypassed" {
  with_old_mold([old_example, its_seat_bypassed, its_step_misspelled], bench => {
    (vent, seat, shim) = (1, 2, 1)
    expect bench.designer.get("/molds/1/gaps").json_at("bypassed_seats") == "[{seat}]"
    expect conflict_of(bench.fit(vent, seat, shim)) == "would_not_help"
    expect conflict_of(bench.add_face("insert", "step")) == "name_taken"
  })
}

test "nothing can be given a name that shows as nothing" {
  with_server(() => {
    bench = Bench()
    pocket = bench.draw_pocket()
    blank = each("\u{200b}", "\u{7f}", "\u{2800}", "\u{200b} \u{200b}")
    named = json.object().put("name", blank)
    for (field, reply) in [
      ("name", admin().post("/accounts", (copy named).put("role", "designer").finish())),
      ("name", bench.designer.post("/molds", (copy named).finish())),
      ("part", bench.add_face(blank, "tip")),
      ("name", bench.add_face("pin", blank)),
      ("name", bench.add_gap(blank, pocket.floor, pocket.rim, 0, 1)),
      ("name", bench.add_kind(blank, 50)),
      ("part", bench.correct(pocket.top, json.object().put("part", blank).finish())),
      ("name", bench.correct(pocket.top, named.finish())),
    ] {
      expect reply.status() == 400 and reply.text_at("field") == field
    }

    expect bench.face_names() == ["plate/floor", "plate/rim", "insert/base", "insert/top"]
  })
}

const blank_names: Sql = """
  insert into account (name, role) values (chr(8203), 'designer');
  insert into mold (name) values (chr(8203));
  insert into face (mold_id, part, name) values (1, chr(8203), chr(8203)), (1, 'plate', 'rim');
  insert into gap values (default, 1, chr(8203), 1, 2, 10, 30);
  insert into shim values (default, chr(8203), 20, 0, 1)
  """

test "what was stored under a blank name still works, and a face is corrected a field at a time" {
  with_old_mold([blank_names], bench => {
    (face, rim, gap, shim, blank) = (1, 2, 1, 1, "\u{200b}")
    expect admin().get("/accounts").text_at("items.1.name") == blank
    expect bench.designer.get("/molds").text_at("items.0.name") == blank
    expect bench.face_names()[0] == "{blank}/{blank}"

    seat = bench.add_dimension(face, rim, 0, takes_shim: true).int_at("id")
    expect bench.designer.patch("/molds/1/gaps/{gap}", `{"max_um":31}`).text_at("name") == blank
    expect bench.fit(gap, seat, shim).status() == 200
    expect bench.inspector.patch("/shims/{shim}", `{"on_hand":2}`).text_at("name") == blank

    expect bench.correct(face, `{"name":"\u200b"}`).status() == 400
    (named, moved) = (`{"name":"tip"}`, `{"part":"pin"}`)
    for body in each([`{}`, named, moved], [`{}`, moved, named]) {
      expect bench.correct(face, body).status() == 200
    }

    expect bench.face_names()[0] == "pin/tip"
  })
}
