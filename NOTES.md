# Notes

## Open questions about the spec

- **Where can a shim go?** The spec doesn't say, and a shim can't go inside a solid plate. A designer
  marks the dimensions that are seats, each between faces of two different parts. A seat holds one
  shim, which lengthens it. A suggestion is one shim in one seat, and never a stack of several.
- **What does "pushing any other gap out" mean for a gap that's already in doubt, or out?** We took
  the safer reading. A shim may only move another gap toward a limit that the gap is then sure to
  meet. So it never makes a bad gap worse, though it needn't mend it.
- **What if a measurement is outside its tolerance?** We believe the steel and not the drawing. The
  measurement is kept, flagged and used, so the gap's range moves, and doesn't only narrow.
- **How exact is a measurement?** It's taken as exact, to the micron. The gauge's own error isn't
  counted, so allow for it in a gap's limits.

## Rules that must always hold

1. If the parts are as drawn or as measured, the real gap is inside the range that I'm shown,
   whichever way each dimension points.
2. That range is exact in whole microns: the parts could really reach each of its ends.
3. No two faces are ever controlled by two chains, even if two designers enter dimensions at once.
4. A suggested shim is in stock, and brings my gap within its limits in the worst case.
5. A suggested shim never pushes another gap out, or further out.
6. If a stocked shim would do that, I'm told of one.
7. Only designers change a drawing, and only inspectors say what was measured.
