// A slow, plain toolroom for shifts.tests to compare the server with. It shares no code with the
// server, and knows nothing of trees or windows. It sees what moves when a dimension is lengthened.

pub data Face { id: Int, mold: Int, part: Int, name: Int }

// `limits` are its dimension's when it was entered.
pub data Measurement { id: Int, length: Int, limits: List<Int> }

pub data Drawn {
  id: Int = 0,
  from: Face,
  to: Face,
  nominal: Int,
  lower: Int,
  upper: Int,
  is_seat: Bool,
  measurements: List<Measurement> = [],
  shim_ids: List<Int> = [],
}

pub data Gap { id: Int = 0, from: Face, to: Face, least: Int, most: Int }
pub data Kind { id: Int, thickness: Int, tolerance: Int, on_hand: Int }

pub data Toolroom {
  faces: List<Face> = [],
  drawn: List<Drawn> = [],
  gaps: List<Gap> = [],
  kinds: List<Kind> = [],
}

// Each mold's parts are numbered from 0.
pub const part_count = 4

// ## Drawings

// How far the faces move apart if this dimension grows by 1, or none if nothing joins them.
fn Toolroom.effect(self, grown_id: Int?, from: Face, to: Face) -> Int? {
  var moved = Map.of_pairs([(from.id, 0)])
  for _ in @drawn {
    for each_one in @drawn {
      growth = if each_one.id == grown_id { 1 } else { 0 }
      if moved.get(each_one.from.id) is some(at) { moved[each_one.to.id] = at + growth }
      if moved.get(each_one.to.id) is some(at) { moved[each_one.from.id] = at - growth }
    }
  }

  moved.get(to.id)
}

fn Toolroom.joins(self, from: Face, to: Face) -> Bool { @effect(none, from, to) is not none }

// `sliding` has a bit for each part that slides.
fn moves_apart(sliding: Int, from: Face, to: Face) -> Bool {
  ((sliding >> from.part) & 1) != ((sliding >> to.part) & 1)
}

// Every choice of parts to slide that changes the seat, and no other dimension of its mold.
fn ways_to_open(seat: Drawn, drawn: [Drawn]) -> List<Int> {
  drawing = drawn.filter(each_one => each_one.from.mold == seat.from.mold)
  List.filled_by(1 << part_count, sliding => sliding).filter(sliding => {
    drawing.filter(each_one => moves_apart(sliding, each_one.from, each_one.to)) == [seat]
  })
}

// The code that this dimension is refused with, or "ok". It replaces any that has its id.
pub fn Toolroom.judge(self, new: Drawn) -> Str {
  if new.is_seat and new.from.part == new.to.part { return "seat_in_one_part" }
  if new.is_seat and new.limits().all(length => length < 0) { return "seat_backward" }
  if not new.shim_ids.is_empty() and not new.is_seat { return "shim_fitted" }

  others = @drawn.filter(other => other.from.mold == new.from.mold and other.id != new.id)
  if (Toolroom { drawn: others }).joins(new.from, new.to) { return "second_chain" }
  drawing = others + [new]
  if drawing.any(seat => seat.is_seat and ways_to_open(seat, drawing).is_empty()) {
    "seat_bypassed"
  } else {
    "ok"
  }
}

// The toolroom once this face has replaced the one that has its id.
pub fn Toolroom.corrected(self, new: Face) -> Toolroom {
  Toolroom {
    faces: @faces.map(face => face.or_corrected(new)),
    drawn: @drawn.map(drawn => {
      Drawn { ..drawn, from: drawn.from.or_corrected(new), to: drawn.to.or_corrected(new) }
    }),
    gaps: @gaps.map(gap => {
      Gap { ..gap, from: gap.from.or_corrected(new), to: gap.to.or_corrected(new) }
    }),
    kinds: @kinds,
  }
}

fn Face.or_corrected(self, new: Face) -> Face {
  if @id == new.id { new } else { self }
}

// The code that this correction is refused with, or "ok".
pub fn Toolroom.judge_correction(self, new: Face) -> Str {
  if @faces.any(other => other.id != new.id and (Face { ..other, id: new.id }) == new) {
    return "name_taken"
  }

  drawn = @corrected(new).drawn
  seats = drawn.filter(each_one => each_one.is_seat)
  if seats.any(seat => seat.from.part == seat.to.part) { return "seat_in_one_part" }
  if seats.any(seat => ways_to_open(seat, drawn).is_empty()) { "seat_bypassed" } else { "ok" }
}

// ## Parts

pub fn Drawn.limits(self) -> List<Int> { [@nominal + @lower, @nominal + @upper] }

pub fn Drawn.needs_measuring(self) -> Bool {
  latest = @measurements.last() else return false
  deviation = latest.length - @nominal
  latest.limits != @limits() and (deviation < @lower or deviation > @upper)
}

// The part that was measured, and the shortest and longest that may have been made instead.
fn Drawn.real_lengths(self) -> List<Int> {
  latest = @measurements.last() else return @limits()
  if @needs_measuring() { @limits() + [latest.length] } else { [latest.length] }
}

// ## Gaps

fn Toolroom.thickness(self, shim_ids: [Int]) -> [Int; 2] {
  shims = shim_ids.flat_map(id => @kinds.filter(kind => kind.id == id))
  (thickness, tolerance) = (shims.sum(kind => kind.thickness), shims.sum(kind => kind.tolerance))
  [thickness - tolerance, thickness + tolerance]
}

// It leaves out any shim in the seat `emptied`.
pub fn Toolroom.range(self, from: Face, to: Face, emptied: Int? = none) -> (Int, Int)? {
  if not @joins(from, to) { return none }

  var least = 0, most = 0
  for each_one in @drawn {
    effect = try @effect(each_one.id, from, to)
    shims = if each_one.id == emptied { [0, 0] } else { @thickness(each_one.shim_ids) }
    added = each_one.real_lengths().flat_map(bare => shims.map(shim => effect * (bare + shim)))
    least += try added.min()
    most += try added.max()
  }

  (least, most)
}

pub fn Toolroom.verdict(self, gap: Gap) -> Str {
  (least, most) = @range(gap.from, gap.to) else return "no_chain"
  are_in = List.filled_by(most - least + 1, n => gap.least <= least + n <= gap.most)
  if not are_in.has(false) { "within" } else if are_in.has(true) { "at_risk" } else { "out" }
}

// ## Shims

// Every stack that the seat could hold. Each is sorted.
fn Toolroom.stacks(self, seat: Drawn) -> List<List<Int>> {
  var found: List<List<Int>> = [[]]
  for kind in @kinds {
    available = kind.on_hand + seat.shim_ids.count(id => id == kind.id)
    found = found.flat_map(ids => List.filled_by(available + 1, n => ids + List.filled(n, kind.id)))
    found.retain(ids => ids.size <= 3)
  }

  found
}

// The real thickness in the seat before and after, at each extreme of the shims that stay, leave
// and enter.
fn Toolroom.swaps(self, seat: Drawn, shim_ids: [Int]) -> List<(Int, Int)> {
  var leaving = copy seat.shim_ids, staying = List<Int>(), entering = List<Int>()
  for id in shim_ids {
    if leaving.find(id) is some(at) { staying.push(leaving.remove(at)) } else { entering.push(id) }
  }

  var found = List<(Int, Int)>()
  for kept in @thickness(staying) {
    for removed in @thickness(leaving) {
      for inserted in @thickness(entering) { found.push((kept + removed, kept + inserted)) }
    }
  }

  found
}

// Whether no real gap goes out, or further out, in any of these swaps.
fn Toolroom.is_harmless(self, seat: Drawn, swaps: [(Int, Int)]) -> Bool {
  not @is_a_gamble(seat) and @gaps.all(gap => {
    effect = @effect(seat.id, gap.from, gap.to) else return true
    if effect == 0 { return true }
    (least, most) = @range(gap.from, gap.to, emptied: seat.id) else return true
    [least, most].all(bare => swaps.all(((before, after)) => {
      (was, now) = (bare + effect * before, bare + effect * after)
      min(was, gap.least) <= now <= max(was, gap.most)
    }))
  })
}

// Whether a shim in this seat might move a gap whose size nobody knows.
pub fn Toolroom.is_a_gamble(self, seat: Drawn) -> Bool {
  unknown = @gaps.filter(gap => gap.from.mold == seat.from.mold and not @joins(gap.from, gap.to))
  ways_to_open(seat, @drawn)
    .any(sliding => unknown.any(gap => moves_apart(sliding, gap.from, gap.to)))
}

// A stack that would bring a gap within its limits.
pub data Remedy { seat: Drawn, shim_ids: List<Int>, least: Int, most: Int, is_harmless: Bool }

pub fn Toolroom.remedies(self, gap: Gap) -> List<Remedy> {
  var found = List<Remedy>()
  if @verdict(gap) is "within" | "no_chain" { return found }

  for seat in @drawn.filter(each_one => each_one.is_seat) {
    effect = @effect(seat.id, gap.from, gap.to) else continue
    bare = @range(gap.from, gap.to, emptied: seat.id) else continue
    for shim_ids in @stacks(seat) {
      added = @thickness(shim_ids).map(shims => effect * shims).sorted()
      (least, most) = (bare.0 + added[0], bare.1 + added[1])
      if least < gap.least or most > gap.most { continue }

      is_harmless = @is_harmless(seat, @swaps(seat, shim_ids))
      found.push(Remedy { seat, shim_ids, least, most, is_harmless })
    }
  }

  found
}

fn Toolroom.steps(self, from: Face, to: Face) -> Int {
  @drawn.count(each_one => @effect(each_one.id, from, to) != 0)
}

pub fn Toolroom.suggestion(self, gap: Gap) -> Remedy? {
  @remedies(gap)
    .filter(remedy => remedy.is_harmless)
    .min_by(
      remedy => (
        remedy.shim_ids.size,
        -min(remedy.least - gap.least, gap.most - remedy.most),
        @steps(gap.from, remedy.seat.from) + @steps(gap.from, remedy.seat.to),
        @thickness(remedy.shim_ids)[1] - @thickness(remedy.shim_ids)[0],
        remedy.shim_ids,
      )
    )
}

// The seat's id, and the thinnest and thickest piece. It's for a gap that has no suggestion.
pub fn Toolroom.spacer(self, gap: Gap) -> (Int, (Int, Int))? {
  if @verdict(gap) is "within" | "no_chain" { return none }

  seats = @drawn.filter(seat => seat.is_seat and @effect(seat.id, gap.from, gap.to) != 0)
  for seat in seats.sorted_by(seat => @steps(gap.from, seat.from) + @steps(gap.from, seat.to)) {
    effect = try @effect(seat.id, gap.from, gap.to)
    (least, most) = try @range(gap.from, gap.to, emptied: seat.id)

    // These put the gap's least at each length that's within its limits.
    tried = List.filled_by(gap.most - gap.least + 1, n => effect * (gap.least + n - least))
    pieces = tried.filter(piece => {
      swaps = @thickness(seat.shim_ids).map(removed => (removed, piece))
      piece >= 0 and most + effect * piece <= gap.most and @is_harmless(seat, swaps)
    })

    if not pieces.is_empty() { return (seat.id, (try pieces.min(), try pieces.max())) }
  }

  none
}

// Returns what a seat holds to the stock, and puts these shims there.
pub fn Toolroom.set_stack(edit self, at: Int, shim_ids: [Int]) {
  for edit kind in @kinds {
    kind.on_hand += @drawn[at].shim_ids.count(id => id == kind.id)
    kind.on_hand -= shim_ids.count(id => id == kind.id)
  }

  @drawn[at].shim_ids = shim_ids.sorted()
}
