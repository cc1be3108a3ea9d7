// Two small molds share a stock. Random work is done on the server and on a model, and after each
// request the two have to agree on every gap and every count.
import json
import random
import server/scenarios { Reply }
import ../main { with_server }
import ./bench { Bench, conflict_of, range_at, spacer_of, stack_at }
import ./model { Drawn, Toolroom }

with main

// `seen` has what happened, to show that the work wasn't too dull.
type Shift {
  benches: List<Bench>,
  rng: random.Rng,
  typist: random.Rng,
  room: Toolroom = Toolroom {},
  seen: Set<Text> = Set(),
}

fn Shift.new(seed: u64) -> Shift {
  var shift = Shift {
    benches: [Bench(), Bench("bo")],
    rng: random.new(seed),
    typist: random.new(seed),
  }

  for mold in 0..2 {
    for n in 0..6 {
      part = n % model.part_count
      id = shift.add_face(mold, part, n).int_at("id")
      shift.room.faces.push(model.Face { id, mold, part, name: n })
    }
  }

  expect conflict_of(shift.add_face(0, 0, 0)) == "name_taken"

  for (thickness, tolerance) in [(4, 1), (2, 0), (6, 0), (8, 1)] {
    id = shift.benches[0].add_kind("{thickness}", thickness, tolerance, 2).int_at("id")
    shift.room.kinds.push(model.Kind { id, thickness, tolerance, on_hand: 2 })
  }

  for _ in 0..12 { shift.add_dimension() }
  for _ in 0..6 { shift.add_gap() }
  shift
}

fn Shift.add_face(edit self, mold: Int, part: Int, number: Int) -> Reply {
  part_name = @typed("part {part}")
  name = @typed("face {number}")
  @benches[mold].add_face(part_name, name)
}

// An ASCII name as it might arrive from another keyboard, or be pasted from a drawing.
fn Shift.typed(edit self, name: Str) -> Text {
  name.char_list()
    .map(letter => {
      forms: List<Text> = if letter == ' ' {
        [" ", "", "  ", "\u{a0}", "\u{3000}"]
      } else {
        wide = Char.of(u32(Int(letter) + 0xfee0)) else panic("ASCII has full-width forms")
        hidden = ["\u{200b}", "\u{8}", "\u{7f}", "\u{2800}", "\u{fffc}"][@typist.below(5)]
        ["{letter}", "{letter}".upper_ascii(), "{wide}", "{letter}{hidden}"]
      }

      forms[@typist.below(forms.size)]
    })
    .join("")
}

// Expects a success if `expected` is "ok", and otherwise that code or status.
fn Shift.is_done(edit self, reply: Reply, expected: Str) -> Bool {
  outcome = match reply.status() {
    200..=204 => "ok"
    400 | 409 => reply.text_at("code")
    else => "{reply.status()}"
  }

  expect outcome == expected
  @seen.add(outcome)
  outcome == "ok"
}

// It sends a part, a name, both or neither.
fn Shift.correct_face(edit self) {
  stored = @room.faces[@rng.below(@room.faces.size)]
  var new = copy stored, body = Map<Text, Text>()
  if @rng.below(4) > 0 {
    new.part = @rng.below(model.part_count)
    body["part"] = @typed("part {new.part}")
  }

  if @rng.below(2) == 0 {
    new.name = @rng.below(6)
    body["name"] = @typed("face {new.name}")
  }

  reply = @benches[new.mold].correct(new.id, json.encode(body))
  expected: Text = @room.judge_correction(new)
  if new.part != stored.part { @seen.add("a move that's {expected}") }
  if @is_done(reply, expected) {
    for field, sent in body { expect reply.text_at(field) == sent }
    @room = @room.corrected(new)
  }
}

fn Shift.two_faces(edit self) -> (model.Face, model.Face) {
  mold = @rng.below(2)
  pair = @rng.sample(@room.faces.filter(face => face.mold == mold), 2)
  (pair[0], pair[1])
}

fn Shift.draw(edit self, from: model.Face, to: model.Face) -> Drawn {
  lower = @rng.between(-1, 1)
  upper = lower + @rng.below(3)
  Drawn { from, to, nominal: @rng.below(8), lower, upper, is_seat: @rng.below(3) > 0 }
}

// It often goes back to a range that the dimension was measured against, from another nominal.
fn Shift.redraw(edit self, stored: Drawn) -> Drawn {
  new = Drawn {
    ..@draw(stored.from, stored.to),
    id: stored.id,
    measurements: stored.measurements,
    shim_ids: stored.shim_ids,
  }

  earlier = @rng.choice(stored.measurements) else return new
  if @rng.below(3) > 0 { return new }
  Drawn { ..new, lower: earlier.limits[0] - new.nominal, upper: earlier.limits[1] - new.nominal }
}

fn Shift.add_dimension(edit self) {
  (from, to) = @two_faces()
  new = @draw(from, to)
  reply = @benches[from.mold].add_dimension(
    from.id, to.id, new.nominal, new.lower, new.upper, new.is_seat,
  )
  if @is_done(reply, @room.judge(new)) { @room.drawn.push(Drawn { ..new, id: reply.int_at("id") }) }
}

type Job = revise | remove | measure | withdraw | take_stack_out

fn Shift.work_on_dimension(edit self, job: Job) {
  if @room.drawn.is_empty() { return }
  at = @rng.below(@room.drawn.size)
  stored = @room.drawn[at]
  bench = @benches[stored.from.mold]
  path = "{bench.mold}/dimensions/{stored.id}"
  has_shim = not stored.shim_ids.is_empty()
  match job {
    :revise => {
      new = @redraw(stored)
      body = json.object()
        .put("nominal_um", new.nominal)
        .put("lower_um", new.lower)
        .put("upper_um", new.upper)
        .put("takes_shim", new.is_seat)
      if @is_done(bench.designer.patch(path, body.finish()), @room.judge(new)) {
        @room.drawn[at] = new
      }
    }
    :remove => {
      expected = if has_shim {
        "shim_fitted"
      } else if stored.measurements.is_empty() {
        "ok"
      } else {
        "in_use"
      }

      if @is_done(bench.designer.delete(path), expected) { @room.drawn.remove(at) }
    }
    :measure => {
      length = stored.nominal + @rng.between(-3, 3)
      reply = bench.measure(stored.id, length)
      if @is_done(reply, if has_shim { "shim_fitted" } else { "ok" }) {
        @room.drawn[at].measurements.push(model.Measurement {
          id: reply.int_at("measurement.id"),
          length,
          limits: stored.limits(),
        })
      }
    }
    :withdraw => {
      mistake = @rng.choice(stored.measurements) else return
      expect bench.inspector.delete("{path}/measurements/{mistake.id}").status() == 204
      @room.drawn[at].measurements.retain(entry => entry != mistake)
      if stored.measurements.size > 1 and stored.measurements.last() == mistake {
        @seen.add("an earlier measurement")
      }
    }
    :take_stack_out => {
      if @is_done(bench.inspector.delete("{path}/shim"), if has_shim { "ok" } else { "404" }) {
        @room.set_stack(at, [])
        @seen.add("taken out")
      }
    }
  }
}

// Its limits are near its range, so that a shim often matters. Some are far enough away to take a
// stack, and some are where the gap would be with a seat emptied.
fn Shift.specify(edit self, from: model.Face, to: model.Face) -> model.Gap {
  shimmed = @room.drawn.filter(seat => seat.from.mold == from.mold and not seat.shim_ids.is_empty())
  emptied = if @rng.below(3) == 0 { @rng.choice(shimmed)?.id } else { none }
  (low, high) = @room.range(from, to, emptied) else (0, 0)
  offset = if emptied is none { @rng.between(-6, 6) * (1 + @rng.below(3)) } else { 0 }
  model.Gap { from, to, least: low + offset - @rng.below(4), most: high + offset + @rng.below(4) }
}

fn Shift.add_gap(edit self) {
  (from, to) = @two_faces()
  gap = @specify(from, to)
  reply = @benches[from.mold].add_gap("{@rng.next()}", from.id, to.id, gap.least, gap.most)
  @room.gaps.push(model.Gap { ..gap, id: reply.int_at("id") })
}

fn Shift.replace_gap(edit self) {
  gap = @room.gaps.remove(@rng.below(@room.gaps.size))
  bench = @benches[gap.from.mold]
  expect bench.designer.delete("{bench.mold}/gaps/{gap.id}").status() == 204
  @add_gap()
}

// It prefers a gap that's within its limits, so that a fitted shim often has to be swapped.
fn Shift.revise_gap(edit self) {
  settled = @room.gaps.filter(gap => @room.verdict(gap) == "within")
  stored = @rng.choice(settled) else @room.gaps[@rng.below(@room.gaps.size)]
  new = model.Gap { ..@specify(stored.from, stored.to), id: stored.id }
  body = json.object().put("min_um", new.least).put("max_um", new.most)
  bench = @benches[new.from.mold]
  expect bench.designer.patch("{bench.mold}/gaps/{new.id}", body.finish()).status() == 200
  @room.gaps = @room.gaps.map(gap => if gap == stored { new } else { gap })
}

// Tries a stack that would mend a gap, harmless or not. If there's none, it tries any in any place.
fn Shift.fit(edit self) {
  mendable = @room.gaps.filter(gap => not @room.remedies(gap).is_empty())
  gap = @rng.choice(mendable) else @room.gaps[@rng.below(@room.gaps.size)]
  remedy = @rng.choice(@room.remedies(gap))
  seat = remedy?.seat else @rng.choice(@room.drawn) else return
  var shim_ids = remedy?.shim_ids
    else List.filled_by(@rng.below(4), _ => @room.kinds[@rng.below(@room.kinds.size)].id)
  @rng.shuffle(edit shim_ids)
  bench = @benches[gap.from.mold]
  reply = if shim_ids is [only] and @rng.below(2) == 0 {
    bench.fit(gap.id, seat.id, only)
  } else {
    bench.fit_stack(gap.id, seat.id, shim_ids)
  }

  if @is_done(reply, if remedy?.is_harmless == true { "ok" } else { "would_not_help" }) {
    expect stack_at(reply, "dimension") == shim_ids.sorted()
    @room.set_stack(@room.drawn.find(seat) else panic("it was picked from these"), shim_ids)
    if not seat.shim_ids.is_empty() { @seen.add("swapped") }
    if seat.shim_ids.any(id => shim_ids.has(id)) { @seen.add("a shim stayed") }
  }
}

fn Shift.recount(edit self) {
  (at, count) = (@rng.below(@room.kinds.size), @rng.below(3))
  body = json.object().put("on_hand", count).finish()
  expect @benches[0].inspector.patch("/shims/{@room.kinds[at].id}", body).status() == 200
  @room.kinds[at].on_hand = count
}

fn Shift.compare(edit self) {
  expect @benches[0].counts_on_hand() == @room.kinds.map(kind => kind.on_hand)
  for mold in 0..2 {
    listed = @benches[mold].inspector.get("{@benches[mold].mold}/gaps")
    expected = @room.gaps.filter(gap => gap.from.mold == mold)
    expect listed.int_at("items.size") == expected.size
    for n, gap in expected { @compare_gap(listed, "items.{n}", gap) }

    in_doubt = @room.drawn.filter(drawn => drawn.from.mold == mold and drawn.needs_measuring())
    expect @benches[mold].to_measure() == in_doubt.map(drawn => drawn.id)
    if not in_doubt.is_empty() { @seen.add("needs measuring") }
  }
}

fn Shift.compare_gap(edit self, reply: Reply, at: Str, gap: model.Gap) {
  expect reply.int_at("{at}.id") == gap.id and reply.text_at("{at}.verdict") == @room.verdict(gap)
  @seen.add(@room.verdict(gap))
  if @room.range(gap.from, gap.to) is some(range) { expect range_at(reply, "{at}.range") == range }

  if @room.suggestion(gap) is some(best) {
    expect reply.int_at("{at}.suggestion.dimension_id") == best.seat.id
    expect stack_at(reply, "{at}.suggestion") == best.shim_ids
    @seen.add("a stack of {best.shim_ids.size}")
    expect range_at(reply, "{at}.suggestion.range") == (best.least, best.most)
    expect spacer_of(reply, "{at}.") is none
  } else {
    spacer = @room.spacer(gap)
    expect spacer_of(reply, "{at}.") == spacer
    if spacer is not none { @seen.add("a spacer") }
    expect reply.json_at("{at}.suggestion") == "null"
    remedies = @room.remedies(gap)
    is_held_up = remedies.any(remedy => @room.is_a_gamble(remedy.seat))
    is_blocked = not remedies.is_empty() and not is_held_up
    expect (reply.json_at("{at}.why_no_shim") == `"other_gap_has_no_chain"`) == is_held_up
    expect (reply.json_at("{at}.why_no_shim") == `"would_harm_other_gaps"`) == is_blocked
    if is_held_up { @seen.add("held up") }
    if is_blocked { @seen.add("blocked") }
  }
}

fn work_a_shift(seed: u64, requests: Size, corrects_faces: Bool = false) -> Set<Text> {
  var shift = Shift(seed)
  for _ in 0..requests {
    match shift.rng.below(if corrects_faces { 24 } else { 20 }) {
      0..=1 => shift.add_dimension()
      2..=3 => shift.work_on_dimension(:revise)
      4 => shift.work_on_dimension(:remove)
      5..=7 => shift.work_on_dimension(:measure)
      8..=10 => shift.work_on_dimension(:withdraw)
      11 => shift.work_on_dimension(:take_stack_out)
      12 => shift.replace_gap()
      13..=14 => shift.revise_gap()
      15 => shift.recount()
      16..=19 => shift.fit()
      else => shift.correct_face()
    }

    shift.compare()
  }

  shift.seen
}

test "the server agrees with a model through a long shift that has every kind of event" {
  set_time_limit(5m)

  // One pair of molds seldom has them all, so the shift moves on to a second toolroom. In a third,
  // faces are corrected too.
  var seen = Set<Text>()
  with_server(() => seen.add_all(work_a_shift(1, 400)))
  with_server(() => seen.add_all(work_a_shift(3, 400)))
  with_server(() => seen.add_all(work_a_shift(2, 300, corrects_faces: true)))

  refusals = [
    "second_chain", "seat_bypassed", "seat_in_one_part", "seat_backward", "shim_fitted", "in_use",
    "would_not_help",
  ]
  events = [
    "a shim stayed",
    "a spacer",
    "an earlier measurement",
    "blocked",
    "held up",
    "needs measuring",
    "swapped",
    "taken out",
  ]
  verdicts = ["within", "at_risk", "out", "no_chain"]
  for wanted in refusals[..] + events + verdicts { expect seen.has(wanted) }
  for size in 0..=3 { expect seen.has("a stack of {size}") }
  for outcome in ["ok", "name_taken", "seat_bypassed", "seat_in_one_part"] {
    expect seen.has("a move that's {outcome}")
  }
}

test "the server agrees with a model through any short shift" (seed: u64) {
  set_time_limit(5m)
  with_server(() => { _ = work_a_shift(seed, 48, corrects_faces: true) })
}
