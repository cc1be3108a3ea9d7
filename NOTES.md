# Notes

The spec has no open questions. README.md explains the terms that are used here.

## Rules that must always hold

1. If the parts are as drawn or as measured, the real gap is inside the range that I'm shown,
   whichever way each dimension points, and the parts could really reach each of its ends, to the
   micron. A measurement that's entered against today's drawing counts exactly. A revised part may
   either be still as it was measured, or have been remade to today's drawing because it no longer met it.
2. No two faces are ever controlled by two chains, even if two designers enter dimensions at once.
3. A suggested stack, or any piece within the `spacer` range, brings my gap within its limits in the
   worst case. It never pushes another gap out, or further out, even one that has no chain yet.
4. If any stack is sure to mend my gap and harm no other, I'm told of one, with the fewest shims.
5. A stack never uses more of a kind than are on hand or already in its seat. Fitting, swapping and
   taking one out change the seat and the counts wholly or not at all, and never make or lose a shim,
   even when inspectors fit at once.
6. No change to a drawing, whether to a dimension or to a face, bypasses a seat or puts both its faces
   on one part. No stack, even the empty one, is suggested for a bypassed seat or fitted in one.
7. No reply shows me a gap's range without naming its mold's bypassed seats. The one exception is a
   retry from before an upgrade, which README.md describes.
8. Correcting a face never changes a gap's chain or range, a measurement, a fitted stack or a count in
   the stock.
9. No correction gives a part two faces of one name, even when designers correct or add faces at once.
10. Names of parts or faces that differ only in invisible characters count as the same, in every rule.
11. Only designers change a drawing, and only inspectors say what was measured.
12. If I'm told that a token is replaced or revoked, no new request can use it.
13. A colleague's ordinary work on another mold doesn't make my measurement or fitting fail.

## Other rules

Drawings and gaps:

- A second chain is refused even if it agrees with the first. There are no reference dimensions, so
  an inspector can only measure a dimension that's on the drawing.
- No chain joins faces just because they're on one part. A drawing that dimensions each part's faces
  to each other never has a bypassed seat.
- A length that's exactly on a limit is within it.
- A gap may be specified before its chain exists. If nothing joins its two parts yet, it holds up every
  stack in the mold.

Measurements:

- Unless its dimension needs measuring, a measurement is exact, and is used even if it's out of
  tolerance. The gauge's own error isn't counted, so allow for it in a gap's limits.
- Any inspector may withdraw any measurement.

Shims:

- All molds share one stock. Shims that enter a seat come from it, and those that leave go back.
  Recount if one's scrapped.
- Changes that fit, take out, recount or remove one kind of shim take turns, even on different molds.
- A stack is suggested as soon as one would work in the worst case, even with nothing measured.
- Each suggestion is for the mold as it stands, and reserves nothing. Two may want the same seat or
  the last shim, so fitting one judges it again.
- When a stack replaces another, as many of each kind stay in the seat as both have. Those keep their
  real thickness, so only the shims that leave or enter can move another gap.
- In a fitting, a `shim_id` or `shim_ids` that's null counts as left out.
- A `spacer` is only advice. To record one that's been ground, add it as a kind of shim and fit that.
- A seat that holds a shim can't be measured, removed, or made to take no shim. So if it needs
  measuring, its shim has to come out first.

Names:

- Names have 1 to 100 characters, with no space at either end. Those of molds, of kinds of shim, of a
  mold's gaps and of a part's faces are unique.
- A name that's sent with only spaces and invisible characters gets a 400, even if it's the one that's
  stored.
- A part is known only by its name. Names other than those of parts and faces are compared exactly.

Sizes and removal:

- A length that's entered is at most 10 m. A mold has up to 1,000 faces and 500 gaps. The stock has up
  to 200 kinds of shim, and a count that's entered is at most 1,000,000.
- Nothing that's in use can be removed: a mold with faces, a face with a dimension or a gap, a
  dimension with measurements, or a kind of shim that's fitted.
