// What callers are told about a mold's gaps. Nothing here is stored, so none of it can be stale.
import format { Flat }
import json { Json }
import sql { Row }
import server/db { Tx }
import server/row_ids { Id }
import ./access { Gaps }
import ./catalogs { Catalog }
import ./chains { Dimension, Link }
import ./drawings
import ./forests { Forest }
import ./parts { Parts, can_open }
import ./ranges { Range }
import ./shims { Obstacle, Spacer, Suggestion, Survey, holds_up, is_enough }
import ./stacks { Shim }
import ./stackups { Gap, Stackup, Verdict }
import ./stock

data GapRow is Row {
  id: Id<Gaps>,
  name: Text,
  from_face: Int,
  to_face: Int,
  min_um: Int,
  max_um: Int,
}

fn GapRow.gap(self) -> Gap {
  Gap {
    id: @id.value,
    from: @from_face,
    to: @to_face,
    limits: Range { low: @min_um, high: @max_um },
  }
}

spec fn GapRow.specifies(self, gap: Gap) -> Bool {
  (gap.id, gap.from, gap.to) == (@id.value, @from_face, @to_face)
    and (gap.limits.low, gap.limits.high) == (@min_um, @max_um)
}

// A mold as one transaction sees it.
pub type Report {
  gaps: List<GapRow>,
  forest: Forest,
  parts: Parts,
  survey: Survey,
  catalog: Catalog,
}
  // Whichever gap is asked about, a stack is judged against all of them, and against every part.
  claim every row in @gaps {
    if @forest.joins(row.from_face, row.to_face) {
      any stackup in @survey.stackups { row.specifies(stackup.gap) }
    }
  }
  claim every stackup in @survey.stackups {
    (any row in @gaps { row.specifies(stackup.gap) })
      and @forest.has_chain(stackup.links, stackup.gap.from, stackup.gap.to)
  }
  claim every seat in @forest.dimensions {
    @survey.is_usable(seat) == (seat.takes_shim and can_open(seat, @forest.dimensions, @parts))
  }
  claim every seat in @forest.dimensions {
    if @survey.is_usable(seat) {
      @survey.on_hold.has(seat) == any row in @gaps {
        holds_up(@forest, @parts, (row.from_face, row.to_face), seat)
      }
    }
  }
  claim every stackup in @survey.stackups {
    stackup.gap.limits.contains(stackup.range) or is_enough(@catalog.thickest, stackup)
  }

pub fn load(edit tx: Tx, mold_id: Int) -> Report {
  gaps = tx.all<GapRow>("select * from {access.gaps(mold_id)} order by id")
  forest = drawings.load(edit tx, mold_id)
  parts = drawings.load_parts(edit tx, mold_id)
  Report.of(gaps, forest, parts, stock.load(edit tx))
}

fn Report.of(
  take gaps: List<GapRow>,
  take forest: Forest,
  take parts: Parts,
  on_hand: [Shim],
) -> Report {
  claim result.gaps == old gaps and result.catalog.stock == on_hand
  claim result.forest.dimensions == (old forest).dimensions and identical(result.parts, old parts)

  survey = Survey.of(forest, parts, gaps.map(row => row.gap()))
  catalog = survey.catalog(on_hand)
  Report { gaps, forest, parts, survey, catalog }
}

fn Report.row(self, gap_id: Int) -> read GapRow? {
  @gaps.first_where(row => row.id.value == gap_id)
}

// Returns none if the gap has no chain.
fn Report.stackup(self, gap: Gap) -> read Stackup? {
  @survey.stackups.first_where(stackup => stackup.gap == gap)
}

// Returns none if the mold has no such gap.
pub fn Report.would_help(self, gap_id: Int, seat_id: Int, shim_ids: [Int]) -> Bool? {
  claim if result == true {
    any stackup in @survey.stackups {
      stackup.gap.id == gap_id and @helps(stackup, seat_id, shim_ids)
    }
  }

  // Nor is a stack that helps refused.
  claim if @gaps.first_where(row => row.id.value == gap_id) is some(asked)
      and @survey.stackups.first_where(stackup => asked.specifies(stackup.gap)) is some(target)
      and target.links.first_where(link => link.dimension.id == seat_id) is some(named)
      and stacks.look_up(shim_ids, named.dimension.shims + @catalog.stock) is some(picked) {
    result == @survey.helps(target, named.dimension, picked, @catalog.stock)
  }

  row = try @row(gap_id)
  stackup = @stackup(row.gap()) else return false
  link = stackup.links.first_where(link => link.dimension.id == seat_id) else return false
  stack = stacks.look_up(shim_ids, link.dimension.shims + @catalog.stock) else return false
  @survey.would_help(stackup, link, stack, @catalog.stock)
}

// The rule for a stack, by the ids that a caller sees.
spec fn Report.helps(self, target: Stackup, seat_id: Int, shim_ids: [Int]) -> Bool {
  any link in target.links {
    any stack: List<Shim> {
      link.dimension.id == seat_id
        and is_permutation(stack.map(shim => shim.id), shim_ids)
        and @survey.helps(target, link.dimension, stack, @catalog.stock)
    }
  }
}

// Each reply that shows a range is one of these, since a shim in a bypassed seat can make a gap
// look as if it's within its limits when it's out.
pub data Warned<T> { shown: Flat<T>, bypassed_seats: List<Int> }

pub Warned<T: Json> is Json

pub fn warned<T>(take shown: T, bypassed: Set<Dimension>) -> Warned<T> {
  Warned { shown: Flat(shown), bypassed_seats: bypassed.map(seat => seat.id) }
}

pub fn Report.warned<T>(self, take shown: T) -> Warned<T> { warned(shown, @survey.bypassed) }

pub data GapView {
  id: Id<Gaps>,
  name: Text,
  from_face: Int,
  to_face: Int,
  min_um: Int,
  max_um: Int,
  verdict: Verdict = :no_chain,
  range: Range? = none,
  suggestion: SuggestionView? = none,
  why_no_shim: Obstacle? = none,
  spacer: SpacerView? = none,
  chain: List<LinkView>?? = none,  // It's left out of lists.
}

pub GapView is Json { writes_null = true }

pub fn Report.all_gaps(self) -> List<GapView> { @gaps.map(row => @view(row)) }

pub fn Report.gaps_across(self, dimension_id: Int) -> List<GapView> {
  @gaps.filter_map(row => {
    stackup = try @stackup(row.gap())
    if stackup.links.any(link => link.dimension.id == dimension_id) { @view(row) } else { none }
  })
}

// Returns none if the mold has no such gap.
pub fn Report.gap_with_chain(self, gap_id: Int) -> Warned<GapView>? {
  row = try @row(gap_id)
  @warned(GapView { ..@view(row), chain: some(@stackup(row.gap())?.links.map(link_view)) })
}

fn Report.view(self, row: GapRow) -> GapView {
  claim if @survey.stackups.first_where(stackup => row.specifies(stackup.gap)) is some(stackup) {
    result.range == stackup.range
      and result.verdict == stackup.verdict()
      and @advises(result, stackup)
  } else {
    result.verdict is :no_chain and result.range is none and result.suggestion is none
  }

  // What's shown is what was worked out, so the claims of `suggest` and `obstacle` hold of it.
  claim if @survey.stackups.first_where(stackup => row.specifies(stackup.gap)) is some(stackup)
      and result.verdict is not :within {
    if @survey.suggest(stackup, @catalog) is some(best) {
      result.suggestion is some(shown) and shown.describes(best) and result.why_no_shim is none
    } else {
      result.why_no_shim == @survey.obstacle(stackup, @catalog)
    }
  } else {
    result.suggestion is none and result.why_no_shim is none
  }

  // The same goes for `spacer`, which only a gap with a reason for having no shim shows.
  claim if @survey.stackups.first_where(stackup => row.specifies(stackup.gap)) is some(stackup)
      and result.why_no_shim is not none
      and @survey.spacer(stackup) is some(spacer) {
    result.spacer is some(shown) and shown.describes(spacer)
  } else {
    result.spacer is none
  }

  specified = GapView {
    id: row.id,
    name: row.name,
    from_face: row.from_face,
    to_face: row.to_face,
    min_um: row.min_um,
    max_um: row.max_um,
  }

  stackup = @stackup(row.gap()) else return specified
  judged = GapView { ..specified, verdict: stackup.verdict(), range: stackup.range }
  if judged.verdict is :within { return judged }

  suggestion = @survey.suggest(stackup, @catalog) else return GapView {
    ..judged,
    why_no_shim: @survey.obstacle(stackup, @catalog),
    spacer: @survey.spacer(stackup).map(spacer_view),
  }

  GapView { ..judged, suggestion: suggestion_view(suggestion) }
}

// Whether the view names a stack that helps, if there's any.
spec fn Report.advises(self, view: GapView, stackup: Stackup) -> Bool {
  if view.suggestion is some(shown) { return @helps(stackup, shown.dimension_id, shown.shim_ids) }
  every link in stackup.links {
    every stack: List<Shim> {
      not @survey.helps(stackup, link.dimension, stack, @catalog.stock)
    }
  }
}

// `range` is the gap's, once that dimension's seat holds just that stack.
pub data SuggestionView {
  dimension_id: Int,
  shim_id: Int?,
  shim_ids: List<Int>,
  thickness: Range,
  range: Range,
}

pub SuggestionView is Json { writes_null = true }

spec fn SuggestionView.describes(self, best: Suggestion) -> Bool {
  @dimension_id == best.seat.id
    and @shim_ids.is_sorted()
    and is_permutation(best.stack.shims.map(shim => shim.id), @shim_ids)
    and (@thickness, @range) == (best.stack.thickness, best.range)
}

fn suggestion_view(suggestion: Suggestion) -> SuggestionView {
  shim_ids = suggestion.stack.shim_ids()
  SuggestionView {
    dimension_id: suggestion.seat.id,
    shim_id: stacks.only_id(shim_ids),
    shim_ids,
    thickness: suggestion.stack.thickness,
    range: suggestion.range,
  }
}

pub data SpacerView is Json { dimension_id: Int, min_um: Int, max_um: Int }

spec fn SpacerView.describes(self, spacer: Spacer) -> Bool {
  (@dimension_id, @min_um, @max_um) == (spacer.seat.id, spacer.thickness.low, spacer.thickness.high)
}

fn spacer_view(spacer: Spacer) -> SpacerView {
  SpacerView {
    dimension_id: spacer.seat.id,
    min_um: spacer.thickness.low,
    max_um: spacer.thickness.high,
  }
}

pub type Direction = forward | backward

// `travel` is what this link adds to the gap, so it's negative if the link goes backward.
pub data LinkView is Json {
  dimension_id: Int,
  direction: Direction,
  from_face: Int,
  to_face: Int,
  travel: Range,
}

pub fn link_view(link: Link) -> LinkView {
  LinkView {
    dimension_id: link.dimension.id,
    direction: if link.is_forward { :forward } else { :backward },
    from_face: link.start(),
    to_face: link.end(),
    travel: link.travel(),
  }
}
