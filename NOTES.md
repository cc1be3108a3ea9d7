# Notes

## Open questions about the spec

- Does rule 17 cover a retry of a write from before the upgrade? For up to a day, one with the same
  `Idempotency-Key` gets the reply that the earlier release stored, which has no `bypassed_seats`.

## Rules that must always hold

1. If the parts are as drawn or as measured, the real gap is inside the range that I'm shown,
   whichever way each dimension points. A revised part may either be still as it was measured, or
   have been remade to today's drawing because it no longer met it.
2. That range is exact in whole microns: the parts could really reach each of its ends.
3. No two faces are ever controlled by two chains, even if two designers enter dimensions at once.
4. A suggested stack brings my gap within its limits in the worst case.
5. A suggested stack never pushes another gap out, or further out, even one that has no chain yet.
6. If any stack is sure to mend my gap and harm no other, I'm told of one, with the fewest shims.
7. Only designers change a drawing, and only inspectors say what was measured.
8. No stack, even the empty one, is suggested for a bypassed seat or fitted in one, and no change to a
   drawing bypasses one.
9. Fitting, swapping and taking out a stack change the seat and the counts wholly or not at all, and
   never make or lose a shim, even when inspectors fit at once.
10. If I'm told that a token is replaced or revoked, no new request can use it.
11. A measurement that's entered against today's drawing counts exactly.
12. A stack never uses more of a kind than are on hand or already in its seat.
13. Any piece within the `spacer` range mends my gap and harms no other.
14. Correcting a face never changes a gap's chain or range, a measurement, a fitted stack or a count in
    the stock.
15. No correction gives a part two faces of one name, even when designers correct or add faces at once.
16. Names of parts or faces that differ only in invisible characters count as the same, in every rule.
17. No reply shows me a gap's range without naming its mold's bypassed seats.
18. A correction that would bypass a seat, or put both its faces on one part, is refused.
19. A colleague's ordinary work on another mold doesn't make my measurement or fitting fail.

## Other rules

- The service is for one toolroom. Everyone who's signed in sees every mold, and all molds share one
  stock. An admin only manages accounts.
- Changes to one mold take turns. So do those that fit, take out, recount or remove one kind of shim.
- A second chain is refused even if it agrees with the first. There are no reference dimensions, so
  an inspector can only measure a dimension that's on the drawing.
- A shim goes only in a dimension that's marked as a seat, between faces of two different parts. A
  seat holds a stack of zero to three shims, and a suggestion is the whole stack for one seat.
- Any revision that leaves a stored seat backward gets `seat_backward`, even one that changes nothing.
- A seat is *bypassed* if its two parts are also joined another way, directly or through other parts.
  A drawing that bypasses a seat is refused. One that an earlier release stored stays, with its ranges
  shown and its warning in `bypassed_seats`. If it already holds a shim, a gap around it may be shown
  as within its limits when it's out, so redraw those parts.
- No chain joins faces just because they're on one part. A drawing that dimensions each part's faces
  to each other never has a bypassed seat.
- A length that's exactly on a limit is within it.
- A gap may be specified before its chain exists. Until then, no stack that might move it is suggested
  or fitted. If nothing joins its two parts yet, that's every stack in the mold.
- A stack is suggested as soon as one would work in the worst case, even with nothing measured. None
  is suggested or fitted for a gap that's already within its limits.
- Of the working stacks with the fewest shims, the suggestion leaves the gap furthest from its nearer
  limit. A tie goes to the first seat in the chain, then to the least total tolerance, and then to the
  lowest kind ids, sorted upward and compared from the first.
- Each suggestion is for the mold as it stands, and reserves nothing. Two may want the same seat or
  the last shim, so fitting one judges it again, and refuses it if it no longer helps.
- A stack never makes a bad gap worse, and needn't mend it. It may only move another gap toward a
  limit that the gap is then sure to meet.
- A stack replaces the one that's fitted. Of each kind, as many stay in the seat as both have. Those
  keep their real thickness, so only the shims that leave or enter can move another gap.
- In a fitting, a `shim_id` or `shim_ids` that's null counts as left out.
- DELETE on a seat's shim takes out its whole stack without being judged. Fitting `[]` is judged.
- Shims that enter a seat come from the stock, and those that leave go back. Recount if one's scrapped.
- A `spacer` is only advice. To record one that's been ground, add it as a kind of shim and fit that.
- A seat that holds a shim can't be measured, removed, or made to take no shim. So if it needs
  measuring, its shim has to come out first.
- Only a part's measurement and today's drawing count, even if it was remade for a revision in between.
- A dimension's latest measurement counts. Any inspector may withdraw any measurement.
- Unless its dimension needs measuring, a measurement is exact, and is used even if it's out of
  tolerance. The gauge's own error isn't counted, so allow for it in a gap's limits.
- Nothing that's in use can be removed: a mold with faces, a face with a dimension or a gap, a
  dimension with measurements, or a kind of shim that's fitted.
- Names have 1 to 100 characters, with no space at either end. Those of molds, of shims, of a mold's
  gaps and of a part's faces are unique.
- A name that's sent with only spaces and invisible characters gets a 400, even if it's the one that's
  stored. A blank one that an earlier release stored stays, and its face can be corrected a field at a time.
- A part is known only by its name. Names other than those of parts and faces are compared exactly.
- A correction changes one face's part or name, even if it's in use. The face keeps its id and counts
  as being on its new part, so a gap's suggestion, reason or spacer may change.
- Two faces that an earlier release stored under spellings of one name stay. A correction that changes
  either has to give it a name that's free in its part.
- A length that's entered is at most 10 m. A mold has up to 1,000 faces and 500 gaps. The stock has up
  to 200 kinds of shim, and a count that's entered is at most 1,000,000.
