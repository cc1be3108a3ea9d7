# Notes

## Open questions about the spec

- **Where can a shim go?** The spec doesn't say, and a shim can't go inside a solid plate. A designer
  marks the dimensions that are seats, each between faces of two different parts. A seat holds one
  shim, which lengthens it. A suggestion is one shim in one seat, and never a stack of several.
- **What if a part has faces on both sides of a seat?** Say an insert's step is dimensioned from the
  plate. A shim under the insert lifts that step, though no chain shows it. We call such a seat
  *bypassed*: its two parts are also joined another way, directly or through other parts. The drawing
  doesn't say which dimension would give, so we refuse to store it. A bypassed seat that an earlier
  release stored stays, and takes no new shim. **If one already holds a shim, a gap around it may be
  shown as within its limits when it's out,** so look at each old mold's `bypassed_seats`, and redraw
  those parts. The alternative is to show no ranges for such a mold until it's redrawn.
- **Should a seat's direction be checked?** Its size is usually 0, so one that's entered backward
  gives the right ranges, and then a shim that moves the gap the wrong way. We take the designer's
  word. To catch that, each face would have to say which way it looks.
- **Should a measurement outlive a revision?** It does, since the steel hasn't changed. So if a part
  is remade to the new size, its gaps show the old part until it's measured again, and only the
  dimension's `is_in_tolerance` hints at that. The alternative is to go back to the drawn range.
- **Should taking a shim out be suggested, or judged?** It's neither. A gap that only needs its shim
  out says `nothing_in_stock_fits`, and taking one out is recorded even if that pushes gaps out.
- **What does "pushing any other gap out" mean for a gap that's already in doubt, or out?** We took
  the safer reading. A shim may only move another gap toward a limit that the gap is then sure to
  meet. So it never makes a bad gap worse, though it needn't mend it.
- **What if a measurement is outside its tolerance?** We believe the steel and not the drawing. The
  measurement is kept, flagged and used, so the gap's range moves, and doesn't only narrow.
- **How exact is a measurement?** It's taken as exact, to the micron. The gauge's own error isn't
  counted, so allow for it in a gap's limits.

## Rules that must always hold

1. If the parts are as drawn or as measured, the real gap is inside the range that I'm shown,
   whichever way each dimension points.
2. That range is exact in whole microns: the parts could really reach each of its ends.
3. No two faces are ever controlled by two chains, even if two designers enter dimensions at once.
4. A suggested shim is in stock, and brings my gap within its limits in the worst case.
5. A suggested shim never pushes another gap out, or further out, even one that has no chain yet.
6. If a stocked shim is sure to do that, I'm told of one.
7. Only designers change a drawing, and only inspectors say what was measured.
8. No shim is suggested for a bypassed seat or fitted in one, and no change to a drawing bypasses one.
9. Fitting, swapping and taking out a shim never make or lose one.
10. If I'm told that a token is replaced or revoked, no new request can use it.

## Other rules

- The service is for one toolroom. Everyone who's signed in sees every mold, and all molds share one
  stock. An admin only manages accounts.
- A second chain is refused even if it agrees with the first. There are no reference dimensions, so
  an inspector can only measure a dimension that's on the drawing.
- No chain joins faces just because they're on one part. A drawing that dimensions each part's faces
  to each other never has a bypassed seat.
- A length that's exactly on a limit is within it.
- A gap may be specified before its chain exists. Until then, no shim that might move it is suggested
  or fitted. If nothing joins its two parts yet, that's every shim in the mold.
- A shim is suggested as soon as one would work in the worst case, even with nothing measured, and
  never for a gap that's already within its limits.
- Of the shims that work, the suggestion leaves the gap furthest from its nearer limit. A tie goes to
  the first seat in the chain, and then to the kind of shim that was added first.
- Each suggestion is for the mold as it stands, and reserves nothing. Two may want the same seat or
  the last shim, so fitting one judges it again, and refuses it if it no longer helps.
- A suggestion may replace a fitted shim.
- Fitting a shim takes it from the stock, and one that comes out goes back. Recount if it's scrapped.
- A seat that holds a shim can't be measured, removed, or made to take no shim.
- A dimension's latest measurement counts. Any inspector may withdraw any measurement.
- Nothing that's in use can be removed: a mold with faces, a face with a dimension or a gap, a
  dimension with measurements, or a kind of shim that's fitted.
- Names have 1 to 100 characters, with no space at either end. Those of molds, of shims, of a mold's
  gaps and of a part's faces are unique.
- A part is known only by its name. Names of parts and faces are compared without regard to case,
  spaces, invisible characters or forms such as full-width letters. Other names are compared exactly.
- A length that's entered is at most 10 m. A mold has up to 1,000 faces and 500 gaps. The stock has up
  to 200 kinds of shim, and a count that's entered is at most 1,000,000.
