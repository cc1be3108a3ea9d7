// Goes over all of a mold's gaps once, to find what each seat can take without harming one.

part of shims

// Every gap of a mold that has a chain, and what each seat can take without harming one of them.
pub type Survey {
  pub readonly stackups: List<Stackup>,
  pub readonly bypassed: Set<Dimension>,
  // A shim in one of these seats might move a gap that has no chain, so its harm can't be judged.
  pub readonly on_hold: Set<Dimension>,
  // The stacks that would leave every gap across a seat within its limits.
  mends_all: Map<Dimension, Window>,
}
  claim every seat: Dimension, thickness: Span, kept: Span {
    if seat.takes_shim {
      allows(@mends_all, seat, thickness, kept)
        == every stackup in @stackups { spares(stackup, seat, thickness, kept) }
    }
  }

pub fn Survey.of(forest: Forest, parts: Parts, gaps: [Gap]) -> Survey {
  claim every gap in gaps {
    if forest.joins(gap.from, gap.to) {
      any stackup in result.stackups { stackup.gap == gap }
    }
  }

  claim every stackup in result.stackups {
    gaps.has(stackup.gap) and forest.has_chain(stackup.links, stackup.gap.from, stackup.gap.to)
  }

  claim every seat in forest.dimensions {
    result.bypassed.has(seat) == (seat.takes_shim and not can_open(seat, forest.dimensions, parts))
  }

  claim every seat in forest.dimensions {
    if result.is_usable(seat) {
      result.on_hold.has(seat)
        == any gap in gaps { holds_up(forest, parts, (gap.from, gap.to), seat) }
    }
  }

  bypassed = bypassed_seats(forest.dimensions, parts)
  unjoined = gaps.map(gap => (gap.from, gap.to)).filter(ends => not forest.joins(ends.0, ends.1))
  on_hold = seats_between(forest.dimensions, parts, unjoined)
  var survey = Survey { stackups: [], bypassed, on_hold, mends_all: Map() }
  for gap in gaps {
    if Stackup.of(forest, gap) is some(stackup) { survey.add(stackup) }
  }

  survey
}

fn Survey.add(edit self, take stackup: Stackup) {
  claim @stackups == old @stackups + [old stackup]

  for at, link in stackup.links {
    invariant every seat: Dimension, thickness: Span, kept: Span {
      if seat.takes_shim {
        allows(@mends_all, seat, thickness, kept)
          == (allows(old @mends_all, seat, thickness, kept)
            and every passed in stackup.links[..at] {
              if passed.dimension == seat { spares_at(stackup, passed, thickness, kept) }
            })
      }
    }

    if not link.dimension.takes_shim { continue }
    window = mending_window(stackup, link)
    @mends_all[link.dimension] = @mends_all.get(link.dimension)?.intersection(window) else window
  }

  @stackups.push(stackup)
}

fn Survey.can_shim(self, dimension: Dimension) -> Bool {
  dimension.takes_shim and not @bypassed.has(dimension)
}

fn Survey.can_shim_now(self, dimension: Dimension) -> Bool {
  @can_shim(dimension) and not @on_hold.has(dimension)
}

// What a stack in this link's seat has to meet, to mend the gap and harm no other.
fn Survey.need(self, target: Stackup, link: Link) -> Need {
  proved require target.links.has(link)

  // A seat that's not in `mends_all` is on no surveyed gap's chain, so there's nothing to spare.
  // Sparing `mending` rules out no stack, since each has to be in that window anyway.
  mending = mending_window(target, link)
  Need {
    fitted: link.dimension.shims,
    mending,
    sparing: @mends_all.get(link.dimension) else mending,
  }
}

// It leaves out the stacks that are too thick for every gap that needs one, so it's usually small.
pub fn Survey.catalog(self, stock: [Shim]) -> Catalog {
  claim result.stock == stock
  claim every stackup in @stackups {
    stackup.gap.limits.contains(stackup.range) or is_enough(result.thickest, stackup)
  }

  var thickest = 0
  for stackup in @stackups {
    if stackup.verdict() is not :within { thickest = max(thickest, thickest_of_use(stackup)) }
  }

  Catalog.of(stock, thickest)
}

fn thickest_of_use(stackup: Stackup) -> Int {
  claim is_enough(result, stackup)

  var thickest = 0
  for link in stackup.links {
    if not link.dimension.takes_shim { continue }
    window = mending_window(stackup, link)
    if not window.is_empty() { thickest = max(thickest, window.thickest) }
  }

  thickest
}

// ## What the claims mean

spec fn allows(
  windows: Map<Dimension, Window>,
  seat: Dimension,
  thickness: Span,
  kept: Span,
) -> Bool {
  window = windows.get(seat) else return true
  window.tolerates(thickness, total(seat.shims), kept)
}

// Whether no chain joins a gap's ends, and a shim in this seat might move them.
pub spec fn holds_up(forest: Forest, parts: Parts, ends: (Int, Int), seat: Dimension) -> Bool {
  not forest.joins(ends.0, ends.1) and may_move_apart(seat, forest.dimensions, parts, ends)
}

pub spec fn Survey.is_usable(self, seat: Dimension) -> Bool {
  seat.takes_shim and not @bypassed.has(seat)
}

// Whether nothing that's thicker could mend the gap, in any of its seats.
pub spec fn is_enough(thickest: Int, stackup: Stackup) -> Bool {
  every link in stackup.links { is_enough_at(thickest, stackup, link) }
}

spec fn is_enough_at(thickest: Int, stackup: Stackup, link: Link) -> Bool {
  every piece: Int {
    not link.dimension.takes_shim
      or piece <= thickest
      or not holds_both_ways(stackup, link, Span.exactly(piece))
  }
}
