import ./ranges { Range, Span }

// Bounds on a stack's thickness. Unlike a Range, it may be empty.
pub data Window { thinnest: Int, thickest: Int }

pub fn Window.is_empty(self) -> Bool { @thinnest > @thickest }

pub fn Window.admits(self, thickness: Range) -> Bool {
  claim result == @holds(thickness.span())

  @thinnest <= thickness.low and thickness.high <= @thickest
}

// In a mending window, this is also how far the gap would be from its nearer limit.
pub fn Window.margin(self, thickness: Range) -> Int {
  min(thickness.low - @thinnest, @thickest - thickness.high)
}

pub fn Window.intersection(self, other: Window) -> Window {
  Window { thinnest: max(@thinnest, other.thinnest), thickest: min(@thickest, other.thickest) }
}

// The window for the rest of a stack that already has this thickness in it.
pub fn Window.less(self, kept: Range) -> Window {
  Window { thinnest: @thinnest - kept.low, thickest: @thickest - kept.high }
}

// Lets a stack be too thin if it's sure to be no thinner than the one that's fitted, and too thick
// if it's sure to be no thicker. The shims that are `kept` are the same in both.
pub fn Window.or_no_worse(self, fitted: Range, kept: Range) -> Window {
  claim every thickness: Span {
    result.holds(thickness) == @tolerates(thickness, fitted.span(), kept.span())
  }

  Window {
    thinnest: min(@thinnest, kept.low + (fitted.high - kept.high)),
    thickest: max(@thickest, kept.high + (fitted.low - kept.low)),
  }
}

// ## What the claims mean

pub spec fn Window.holds(self, thickness: Span) -> Bool {
  @thinnest <= thickness.low and thickness.high <= @thickest
}

pub spec fn Window.room(self, thickness: Span) -> Int {
  min(thickness.low - @thinnest, @thickest - thickness.high)
}

// Whether the seat can only move toward a bound that it's then sure to meet.
pub spec fn Window.tolerates(self, thickness: Span, fitted: Span, kept: Span) -> Bool {
  (entering, leaving) = (thickness.without(kept), fitted.without(kept))
  (entering.low >= leaving.high or @thinnest <= thickness.low)
    and (entering.high <= leaving.low or thickness.high <= @thickest)
}
