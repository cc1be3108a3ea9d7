import ./chains { Dimension }

fn stackup_to(face: Int, limits: Range) -> Stackup? {
  plate = Dimension { id: 1, from: 1, to: 2, drawn: Range { low: 10, high: 20 } }
  forest = Forest.of([plate]) else panic("one dimension is no loop")
  Stackup.of(forest, Gap { id: 1, from: 1, to: face, limits })
}

fn verdict_for(low: Int, high: Int) -> Verdict? { stackup_to(2, Range { low, high })?.verdict() }

// The range is 10 to 20, and a length that's exactly on a limit is within it.
test verdict_for {
  10, 20 => :within
  11, 20 => :at_risk
  10, 19 => :at_risk
  12, 18 => :at_risk
  20, 30 => :at_risk
  0, 10  => :at_risk
  21, 30 => :out
  0, 9   => :out
}

expect stackup_to(3, Range.exactly(0)) is none
