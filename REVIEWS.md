# Reviews

## 2027-01-08, at 8014751

**No bug was found.** This was tried on the built server, with two copies on one database:

- 306 random molds of 90 steps each, against a separate brute-force model. They agreed on every refusal,
  corrected face, range, verdict, suggestion, spacer and count.
- Odd names and bodies, lengths at their limits, long lists, strangers, wrong roles, a revoked token and
  reused `Idempotency-Key`s.
- Races for one name, for the last shims, to bypass a seat, and to use a face or a mold as it's removed.
  A copy was killed during 600 retried measurements, and none was lost or doubled.
- The largest mold, with the longest names, and with shims of up to 10 m. No request by itself took over
  2.3 s. Twelve measurements of it at once were all saved, one after another, and the last took 8 s.
- An upgrade from a database that the release at 183844a had filled.

### For the owner to decide

README.md or NOTES.md names each of these gaps, and tickets have settled 2 to 5. They're listed because
each could hurt a user. Each begins from README.md's mold, with its two measurements and its 80 µm shim
in stock.

1. **A mistyped part can't always be corrected, and a harmful shim is still offered.** This is NOTES.md's
   open question. Add "step" on "insret", 20005 from the plate's floor, and a gap from it to the rim of 0
   to 10. Sending `{"part": "insert"}` gets 409 `seat_bypassed`, and nothing remembers that. The shim is
   still suggested and fitted, `bypassed_seats` is empty, and the step's gap shows 5, `within`. It's
   really -77 to -73. The only way out is to remove that dimension and its measurements, which is the lost
   work that the ticket was about. Should the move be accepted, and the seat shown as bypassed?
2. **A part that's remade and then revised again isn't flagged.** Revise the insert's `nominal_um` to
   19995, remake it, and then loosen its `lower_um` to -90. It shows as in tolerance and not needing
   measuring. The shim is suggested and fitted, for 16 to 20, `within`. The vent is really -72 to -48.
3. **Nor is a revision from before the upgrade.** Make just the first of those revisions on the old
   release, and upgrade. The same shim is suggested, and the only hint is `is_in_tolerance` false.
4. **A seat of size 0 that's entered backward gets a shim that does harm.** Enter it from the insert's
   base to the floor, and measure the insert at 20070, so that the vent is -60. The shim is suggested and
   fitted, for 18 to 22, `within`. The vent is really -142 to -138.
5. **An old bypassed seat that holds a shim hides a bad gap.** On the old release, draw 1's step on
   "insert", and fit the shim. After the upgrade its gap shows 5, `within`, and is really -77 to -73. The
   list of gaps names the seat in `bypassed_seats`, but that gap's own reply has no warning.

## 2027-01-08, at 1b80981

**Two bugs were found, and both need unusual input.** This review looked where the one above didn't.

### Bugs, worst first

1. **An invisible control character makes two parts of one, and a harmful shim is then fitted.**
   - **Input.** Take README.md's mold, with its two measurements and its 80 µm shim in stock. Add face 5 as
     `{"part": "insert\u007f", "name": "step"}`. Dimension it from face 1, at 20005 with no tolerance. Add a
     gap from it to face 2, of 0 to 10, and fit the vent's suggestion.
   - **The right answer.** NOTES.md says that parts' names are compared without regard to invisible
     characters. So unless the name is refused, the dimension should get 409 `seat_bypassed`, as it does
     for `"insert"` and `"insert\u200b"`.
   - **What it did.** The dimension got 201, and the shim was suggested and fitted. `bypassed_seats` is
     empty, and the step's gap shows 5, `within`. It's really -77 to -73. The same happens with U+0008
     (backspace), U+001D (a barcode's separator), U+0001 and U+2800 (a blank braille cell). Face 4 can
     also be corrected to `"base\u007f"`, beside the insert's "base".
2. **Work on another mold makes a write to the largest mold slow, or makes it fail.**
   - **Input.** A second inspector measures README.md's mold once a second, while the first fits a shim
     that works in one of these. Each has 1,000 faces in one chain, three shims in every seat but one,
     500 gaps from end to end and 200 kinds in stock. The shim mends one gap, and leaves the rest out.
     - (a) Kind n is 2n ± 0 µm, each seat is 100 µm, and all but the first hold [1, 2, 3]. One gap has to
       be exactly 111976, and the others 112177. Fit kind 50 in the first seat. This was built by the routes.
     - (b) The mold of test/stacked.py, whose shims are up to 3.3 m. One gap needs exactly kind 1 in the
       last seat, and the others need 1 µm more. Fit kind 1 there.
   - **The right answer.** It's 200 within 5 s, the limit for the largest mold in the ticket at 075f370.
     The other inspector changes nothing in this mold or the stock.
   - **What it did.** (a) took 1.2 to 1.8 s alone, and 4 to 9 s beside the other inspector, over 5 s in
     seven of eight tries. (b) took 3.1 s alone. Beside the other inspector it got 503 in all three tries,
     after 15 to 31 s, even with one measurement every 2 s. The seat and the count were left as they were.
   - **A measurement can fail too.** Take test/stacked.py's mold with shims of up to 5 mm, and every gap
     1 µm short. Run `analyze` while only README.md's two measurements are stored. Measuring the last seat
     then took 2.7 s alone, and got 503 after 26 s beside the other inspector. Without `analyze` it didn't.
   - **A smaller mold is fine.** With 200 faces and 100 gaps, no write took over 0.3 s.

### What else was tried

None of these found a bug:

- Forty pairs of people drawing, measuring and fitting at once, each on a small mold of their own.
- Cutting the database's connections 32 times during 1,800 retried fittings, removals and measurements.
  None was lost or doubled, and the stock added up.
- 2,000 molds with 234,000 measurements, and a dump and restore of them.
- Upgrading through 4f0662c, 278d432 and bf8bdc1 in turn, with fittings retried across each upgrade. The
  two releases from before stacks then refused to start.
- One mold's faces, dimensions, gaps and measurements under another mold's path.
- Adding and correcting faces and dimensions in 1,000-face molds with long Chinese, Korean and Arabic names.
- 24 people listing the largest mold's gaps at once. All were answered, but a measurement of another mold
  waited 14 to 23 s behind them.

The five gaps that the review above left for the owner weren't tried again.
