# Notes

## Open questions about the spec

- **What if a part is remade for one revision, and revised again before it's measured?** Only its
  measurement and today's drawing count, so a part that was made to a drawing in between can be
  outside the range that's shown. If the second revision goes back to the first range, or takes in
  the old measurement, it isn't even flagged. The alternative is to count every drawing since the
  measurement, but then undoing a mistyped revision would take a new measurement.

## Rules that must always hold

1. If the parts are as drawn or as measured, the real gap is inside the range that I'm shown,
   whichever way each dimension points. A revised part may either be still as it was measured, or
   have been remade to today's drawing because it no longer met it.
2. That range is exact in whole microns: the parts could really reach each of its ends.
3. No two faces are ever controlled by two chains, even if two designers enter dimensions at once.
4. A suggested shim is in stock, and brings my gap within its limits in the worst case.
5. A suggested shim never pushes another gap out, or further out, even one that has no chain yet.
6. If a stocked shim is sure to do that, I'm told of one.
7. Only designers change a drawing, and only inspectors say what was measured.
8. No shim is suggested for a bypassed seat or fitted in one, and no change to a drawing bypasses one.
9. Fitting, swapping and taking out a shim never make or lose one.
10. If I'm told that a token is replaced or revoked, no new request can use it.
11. A measurement that's entered against today's drawing counts exactly.

## Other rules

- The service is for one toolroom. Everyone who's signed in sees every mold, and all molds share one
  stock. An admin only manages accounts.
- A second chain is refused even if it agrees with the first. There are no reference dimensions, so
  an inspector can only measure a dimension that's on the drawing.
- A shim goes only in a dimension that's marked as a seat, between faces of two different parts. A
  seat holds one shim, and a suggestion is one shim in one seat.
- A seat's direction is taken on the designer's word. One that's entered backward gets a shim that
  moves the gap the wrong way.
- A seat is *bypassed* if its two parts are also joined another way, directly or through other parts.
  A drawing that bypasses a seat is refused. One that an earlier release stored stays, with its ranges
  shown and its warning in `bypassed_seats`. If it already holds a shim, a gap around it may be shown
  as within its limits when it's out, so redraw those parts.
- No chain joins faces just because they're on one part. A drawing that dimensions each part's faces
  to each other never has a bypassed seat.
- A length that's exactly on a limit is within it.
- A gap may be specified before its chain exists. Until then, no shim that might move it is suggested
  or fitted. If nothing joins its two parts yet, that's every shim in the mold.
- A shim is suggested as soon as one would work in the worst case, even with nothing measured, and
  never for a gap that's already within its limits.
- Of the shims that work, the suggestion leaves the gap furthest from its nearer limit. A tie goes to
  the first seat in the chain, and then to the kind of shim that was added first.
- Each suggestion is for the mold as it stands, and reserves nothing. Two may want the same seat or
  the last shim, so fitting one judges it again, and refuses it if it no longer helps.
- A shim never makes a bad gap worse, and needn't mend it. It may only move another gap toward a
  limit that the gap is then sure to meet.
- A suggestion may replace a fitted shim.
- Taking a shim out is recorded without being judged, and isn't suggested. A gap that only needs its
  shim out says `nothing_in_stock_fits`.
- Fitting a shim takes it from the stock, and one that comes out goes back. Recount if it's scrapped.
- A seat that holds a shim can't be measured, removed, or made to take no shim. So if it needs
  measuring, its shim has to come out first.
- A dimension's latest measurement counts. Any inspector may withdraw any measurement.
- Unless its dimension needs measuring, a measurement is exact, and is used even if it's out of
  tolerance. The gauge's own error isn't counted, so allow for it in a gap's limits.
- Nothing that's in use can be removed: a mold with faces, a face with a dimension or a gap, a
  dimension with measurements, or a kind of shim that's fitted.
- Names have 1 to 100 characters, with no space at either end. Those of molds, of shims, of a mold's
  gaps and of a part's faces are unique.
- A part is known only by its name. Names of parts and faces are compared without regard to case,
  spaces, invisible characters or forms such as full-width letters. Other names are compared exactly.
- A length that's entered is at most 10 m. A mold has up to 1,000 faces and 500 gaps. The stock has up
  to 200 kinds of shim, and a count that's entered is at most 1,000,000.
