import random
import ./chains { Measured }
import ./names

// A pocket (faces 1 to 2) has a seat on its floor (1 to 3), where an insert stands (3 to 4). The
// insert has a shoulder (3 to 5), which is below the pocket's ledge (1 to 6).
fn pocket(fitted: [Int] = []) -> Forest {
  Forest.of([
    Dimension { id: 1, from: 1, to: 2, drawn: Range.exactly(20_000) },
    Dimension {
      id: 2,
      from: 1,
      to: 3,
      drawn: Range.exactly(0),
      takes_shim: true,
      shims: stock_of(fitted),
    },
    Dimension { id: 3, from: 3, to: 4, drawn: Range.exactly(19_900) },
    Dimension { id: 4, from: 3, to: 5, drawn: Range { low: 4_990, high: 5_010 } },
    Dimension { id: 5, from: 1, to: 6, drawn: Range.exactly(5_200) },
  ]) else panic("these have no loop")
}

// With no shim, the vent is 100 and the shoulder's clearance is 190 to 210.
const vent = Gap { id: 1, from: 4, to: 2, limits: Range { low: 10, high: 30 } }

fn shoulder(low: Int, high: Int) -> Gap {
  Gap { id: 2, from: 5, to: 6, limits: Range { low, high } }
}

fn stock_of(thicknesses: [Int]) -> List<Shim> {
  thicknesses.map(thickness => Shim { id: thickness, thickness: Range.exactly(thickness) })
}

// The ids of the stack that's suggested for the first gap.
fn chosen(forest: Forest, gaps: [Gap], stock: [Shim]) -> List<Int>? {
  survey = Survey.of(forest, Map(), gaps)
  survey.suggest(survey.stackups[0], survey.catalog(stock))?.stack.shim_ids()
}

test "the shim that centers the gap is chosen, and a tie goes to the lowest id" {
  expect chosen(pocket(), [vent], stock_of([50, 70, 80, 90, 100])) == [80]
  expect chosen(pocket(), [vent], stock_of([90, 70])) == [70]
  thinner = Shim { id: 91, thickness: Range.exactly(70) }
  expect chosen(pocket(), [vent], stock_of([90]) + [thinner]) == [90]
  expect chosen(pocket(), [vent], stock_of([69, 91])) is none
}

test "a shim has to be on hand, and to fit at both ends of its own tolerance" {
  expect chosen(pocket(), [vent], []) is none
  loose = Shim { id: 1, thickness: Range { low: 70, high: each(90, 91) } }
  expect (chosen(pocket(), [vent], [loose]) is not none) == (loose.thickness.high == 90)
}

test "a gap that's within its limits gets no shim" {
  expect chosen(pocket([70]), [vent], stock_of([80])) is none
}

test "a shim that would push another gap out gives way to one that wouldn't" {
  expect chosen(pocket(), [vent, shoulder(120, 300)], stock_of([70, 80])) == [70]
  expect chosen(pocket(), [vent, shoulder(121, 300)], stock_of([70, 80])) is none
}

test "a gap that's already out may get better, but not worse" {
  expect chosen(pocket(), [vent, shoulder(0, 50)], stock_of([80])) == [80]
  expect chosen(pocket(), [vent, shoulder(250, 300)], stock_of([80])) is none
}

test "a fitted shim that's too thick is swapped for a thinner one" {
  expect chosen(pocket([100]), [vent], stock_of([20, 80])) == [80]
}

test "fewer shims beat a more central stack, and there are never four" {
  expect chosen(pocket(), [vent], stock_of([40, 40, 70])) == [70]
  expect chosen(pocket(), [vent], stock_of([20, 20, 40, 31])) == [31, 40]
  expect chosen(pocket(), [vent], stock_of([20, 20, 40])) == [20, 20, 40]
  expect chosen(pocket([20, 20]), [vent], stock_of([20, 20])) is none
}

test "a seat's own shims can be used with none on hand" {
  expect chosen(pocket([30, 50, 100]), [vent], []) == [30, 50]
}

test "a bypassed seat gives way to another in the chain" {
  forest = Forest.of([
    Dimension { id: 1, from: 1, to: 2, drawn: Range.exactly(0), takes_shim: true },
    Dimension { id: 2, from: 2, to: 3, drawn: Range.exactly(0), takes_shim: true },
    Dimension { id: 3, from: 1, to: 4, drawn: Range.exactly(500) },
  ]) else panic("these have no loop")

  var insert: Parts = Map()
  for face in [2, 4] { insert[face] = names.key("insert") }
  survey = Survey.of(forest, insert, [Gap { id: 1, from: 1, to: 3, limits: Range.exactly(80) }])
  expect survey.suggest(survey.stackups[0], survey.catalog(stock_of([80])))?.seat.id == 2
  expect survey.obstacle(survey.stackups[0], survey.catalog(stock_of([70])))
    == :nothing_in_stock_fits
}

// ## Against real molds
// The model knows nothing of chains. It builds every mold whose parts are at an end of their
// tolerances, and reads the gaps off the faces' positions.

// Dimension n joins face n + 1 to an earlier face.
fn random_dimension(edit rng: random.Rng, id: Int, kinds: [Shim]) -> Dimension {
  (earlier, is_upward, takes_shim) = (rng.below(id + 1), rng.below(2) == 0, rng.below(2) == 0)
  drawn = random_range(edit rng, 0, 3)
  against = if rng.below(2) == 0 { drawn } else { random_range(edit rng, 0, 3) }
  Dimension {
    id,
    from: if is_upward { earlier } else { id + 1 },
    to: if is_upward { id + 1 } else { earlier },
    drawn,
    measured: if rng.below(3) == 0 { Measured { length: rng.below(6), against } } else { none },
    takes_shim,
    shims: if takes_shim and rng.below(3) == 0 {
      List.filled_by(1 + rng.below(3), _ => kinds[rng.below(kinds.size)])
    } else {
      []
    },
  }
}

fn random_range(edit rng: random.Rng, least: Int, widths: Int) -> Range {
  low = least + rng.below(6)
  Range { low, high: low + rng.below(widths) }
}

// The part that was measured, and the ends of the drawing if the part may have been made since.
fn real_parts(dimension: Dimension) -> List<Int> {
  (low, high) = (dimension.drawn.low, dimension.drawn.high)
  latest = dimension.measured else return [low, high]
  is_kept = latest.against == dimension.drawn or low <= latest.length <= high
  if is_kept { [latest.length] } else { [latest.length, low, high] }
}

// Their thickness when all are at their thinnest, and at their thickest.
fn real_shims(shims: [Shim]) -> [Int; 2] {
  [shims.sum(shim => shim.thickness.low), shims.sum(shim => shim.thickness.high)]
}

// Every combination of those parts, with each fitted stack at its thinnest and at its thickest.
fn extreme_lengths(dimensions: [Dimension]) -> List<List<Int>> {
  var molds: List<List<Int>> = [[]]
  for each_one in dimensions {
    ends =
      real_parts(each_one).flat_map(bare => real_shims(each_one.shims).map(shims => bare + shims))
    molds = molds.flat_map(lengths => Set.of(ends).map(end => lengths + [end]))
  }

  molds
}

fn real_gap(dimensions: [Dimension], lengths: [Int], gap: Gap) -> Int {
  var positions: List<Int> = [0]
  for n, each_one in dimensions {
    positions.push(
      if each_one.to == n + 1 {
        positions[each_one.from] + lengths[n]
      } else {
        positions[each_one.to] - lengths[n]
      }
    )
  }

  positions[gap.to] - positions[gap.from]
}

// Every stack that the seat could hold. Each is sorted by id.
fn possible_stacks(seat: Dimension, stock: [Shim]) -> List<List<Shim>> {
  var found: List<List<Shim>> = [[]]
  for shim in (seat.shims + stock).sorted_by(shim => shim.id) {
    for stack in found.filter(stack => stack.size < 3) { found.push_unique(stack + [shim]) }
  }

  found
}

// The real thickness in the seat before and after, at each extreme of the shims that stay, leave
// and enter.
fn real_swaps(fitted: [Shim], stack: [Shim]) -> Set<(Int, Int)> {
  var leaving = copy fitted
  var staying = List<Shim>()
  var entering = List<Shim>()
  var swaps = Set<(Int, Int)>()
  for shim in stack {
    if leaving.find(shim) is some(at) {
      staying.push(leaving.remove(at))
    } else {
      entering.push(shim)
    }
  }

  for kept in real_shims(staying) {
    for removed in real_shims(leaving) {
      for inserted in real_shims(entering) { swaps.add((kept + removed, kept + inserted)) }
    }
  }

  swaps
}

// The least room that the first gap has to a limit with this stack, or none if it isn't safe.
fn real_margin(dimensions: [Dimension], gaps: [Gap], seat: Dimension, stack: [Shim]) -> Int? {
  if not seat.takes_shim { return none }

  var bare = copy dimensions, margins = List<Int>()
  bare[seat.id].shims = []
  for lengths in extreme_lengths(bare) {
    for (old_stack, new_stack) in real_swaps(seat.shims, stack) {
      var before = copy lengths, after = copy lengths
      before[seat.id] += old_stack
      after[seat.id] += new_stack
      for gap in gaps {
        (was, now) = (real_gap(dimensions, before, gap), real_gap(dimensions, after, gap))
        if now > max(was, gap.limits.high) or now < min(was, gap.limits.low) { return none }
        if gap == gaps[0] {
          if now < gap.limits.low or now > gap.limits.high { return none }
          margins.push(min(now - gap.limits.low, gap.limits.high - now))
        }
      }
    }
  }

  margins.min()
}

// The thicknesses at which one new piece would be safe. No gap here could need more than 120.
fn real_pieces(dimensions: [Dimension], gaps: [Gap], seat: Dimension) -> List<Int> {
  List.filled_by(121, piece => piece).filter(piece => {
    stack: List<Shim> = if piece == 0 {
      []
    } else {
      [Shim { id: -1, thickness: Range.exactly(piece) }]
    }

    real_margin(dimensions, gaps, seat, stack) is not none
  })
}

// Why the gap has no suggestion. A seat is on its chain if lengthening the seat moves the gap.
fn real_obstacle(dimensions: [Dimension], gap: Gap, stock: [Shim]) -> Obstacle {
  seats = dimensions.filter(seat => {
    lengths = dimensions.map(other => if other == seat { 1 } else { 0 })
    seat.takes_shim and real_gap(dimensions, lengths, gap) != 0
  })

  if seats.is_empty() { return :no_seat }
  if seats.any(
    seat => possible_stacks(seat, stock)
      .any(stack => real_margin(dimensions, [gap], seat, stack) is not none)
  ) {
    return :would_harm_other_gaps
  }

  if seats.any(seat => not real_pieces(dimensions, [gap], seat).is_empty()) {
    return :nothing_in_stock_fits
  }

  for seat in seats {
    var bare = copy dimensions
    bare[seat.id].shims = []
    real = extreme_lengths(bare).map(lengths => real_gap(dimensions, lengths, gap)).sorted()
    if real[real.size - 1] - real[0] <= gap.limits.high - gap.limits.low {
      return :no_thickness_fits
    }
  }

  :range_too_wide
}

test "ranges, suggestions and obstacles agree with every real mold" {
  var rng = random.new(1), suggested = 0, blocked = 0, ground = 0, obstacles = List<Obstacle>()
  for _ in 0..2_000 {
    kinds = List.filled_by(4, id => Shim { id, thickness: random_range(edit rng, 1, 2) })
    dimensions = List.filled_by(4, id => random_dimension(edit rng, id, kinds))
    stock = kinds.flat_map(kind => List.filled(rng.below(3), kind))
    gaps = List.filled_by(3, id => {
      from = rng.below(5)
      Gap { id, from, to: (from + 1 + rng.below(4)) % 5, limits: random_range(edit rng, -6, 14) }
    })

    forest = Forest.of(dimensions) else panic("each dimension adds a face")
    survey = Survey.of(forest, Map(), gaps)
    expect survey.stackups.size == gaps.size
    for stackup in survey.stackups {
      real = extreme_lengths(dimensions).map(lengths => real_gap(dimensions, lengths, stackup.gap))
      expect real.min() == stackup.range.low and real.max() == stackup.range.high
    }

    target = survey.stackups[0]
    if target.verdict() is :within { continue }
    ranks = dimensions.flat_map(seat => possible_stacks(seat, stock).filter_map(stack => {
      (stack.size, -(try real_margin(dimensions, gaps, seat, stack)))
    }))

    catalog = survey.catalog(stock)
    if survey.suggest(target, catalog) is some(found) {
      stack = found.stack.shim_ids().map(id => kinds[id])
      expect possible_stacks(found.seat, stock).has(stack)
      expect ranks.min() is some(best)
        and stack.size == best.0
        and real_margin(dimensions, gaps, found.seat, stack) == -best.1
      suggested += 1
    } else {
      expect ranks.is_empty()
      obstacle = survey.obstacle(target, catalog)
      expect obstacle == real_obstacle(dimensions, gaps[0], stock)
      obstacles.push(obstacle)
      if survey.spacer(target) is some(spacer) {
        expect real_pieces(dimensions, gaps, spacer.seat)
          == List.filled_by(spacer.thickness.width() + 1, n => spacer.thickness.low + n)
        ground += 1
      } else {
        expect dimensions.all(seat => real_pieces(dimensions, gaps, seat).is_empty())
      }

      if chosen(forest, gaps[..1], stock) is not none { blocked += 1 }
    }
  }

  // Otherwise the molds would be too dull to show much.
  expect suggested >= 30 and blocked >= 30 and ground >= 30
  for kind in Obstacle.all {
    if kind is :seat_bypassed | :other_gap_has_no_chain { continue }  // These molds have neither.
    expect obstacles.count(seen => seen == kind) >= 30
  }
}
