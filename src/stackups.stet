// A stack-up is a gap, with the chain behind it and that chain's worst case.

import json { Json }
import ./chains { Link, leads, least_travel, most_travel }
import ./forests { Forest, has_no_repeats }
import ./ranges { Range }

// The face `to` has to be this much further along the axis than the face `from`.
pub data Gap { id: Int, from: Int, to: Int, limits: Range }

pub type Stackup {
  pub readonly gap: Gap,
  pub readonly links: List<Link>,
  pub readonly range: Range,
}
  claim leads(@links, @gap.from, @gap.to) and has_no_repeats(@links)
  claim @range.low == @links.sum(link => least_travel(link))
  claim @range.high == @links.sum(link => most_travel(link))

// Returns none if no chain joins the gap's faces.
pub fn Stackup.of(forest: Forest, gap: Gap) -> Stackup? {
  claim (result is not none) == forest.joins(gap.from, gap.to)
  claim if result is some(stackup) {
    stackup.gap == gap and forest.has_chain(stackup.links, gap.from, gap.to)
  }

  links = try forest.chain(gap.from, gap.to)
  range = chains.worst_case(links)
  Stackup { gap, links, range }
}

// A gap is at risk if some of its range is within its limits, and some isn't.
pub type Verdict = within | at_risk | out | no_chain
pub Verdict is Json

pub fn Stackup.verdict(self) -> Verdict {
  claim (result is :within) == (@gap.limits.low <= @range.low and @range.high <= @gap.limits.high)
  claim (result is :out) == (@range.high < @gap.limits.low or @gap.limits.high < @range.low)
  claim result is not :no_chain

  if @gap.limits.contains(@range) { return :within }
  if @gap.limits.overlaps(@range) { :at_risk } else { :out }
}
