# Reviews

## 2027-01-08, at 8014751

**No bug was found.** This was tried on the built server, with two copies on one database:

- 306 random molds of 90 steps each, against a separate brute-force model. They agreed on every refusal,
  corrected face, range, verdict, suggestion, spacer and count.
- Odd names and bodies, lengths at their limits, long lists, strangers, wrong roles, a revoked token and
  reused `Idempotency-Key`s.
- Races for one name, for the last shims, to bypass a seat, and to use a face or a mold as it's removed.
  A copy was killed during 600 retried measurements, and none was lost or doubled.
- The largest mold, with the longest names, and with shims of up to 10 m. No request by itself took over
  2.3 s. Twelve measurements of it at once were all saved, one after another, and the last took 8 s.
- An upgrade from a database that the release at 183844a had filled.

### For the owner to decide

README.md or NOTES.md names each of these gaps, and tickets have settled 2 to 5. They're listed because
each could hurt a user. Each begins from README.md's mold, with its two measurements and its 80 µm shim
in stock.

1. **A mistyped part can't always be corrected, and a harmful shim is still offered.** This is NOTES.md's
   open question. Add "step" on "insret", 20005 from the plate's floor, and a gap from it to the rim of 0
   to 10. Sending `{"part": "insert"}` gets 409 `seat_bypassed`, and nothing remembers that. The shim is
   still suggested and fitted, `bypassed_seats` is empty, and the step's gap shows 5, `within`. It's
   really -77 to -73. The only way out is to remove that dimension and its measurements, which is the lost
   work that the ticket was about. Should the move be accepted, and the seat shown as bypassed?
2. **A part that's remade and then revised again isn't flagged.** Revise the insert's `nominal_um` to
   19995, remake it, and then loosen its `lower_um` to -90. It shows as in tolerance and not needing
   measuring. The shim is suggested and fitted, for 16 to 20, `within`. The vent is really -72 to -48.
3. **Nor is a revision from before the upgrade.** Make just the first of those revisions on the old
   release, and upgrade. The same shim is suggested, and the only hint is `is_in_tolerance` false.
4. **A seat of size 0 that's entered backward gets a shim that does harm.** Enter it from the insert's
   base to the floor, and measure the insert at 20070, so that the vent is -60. The shim is suggested and
   fitted, for 18 to 22, `within`. The vent is really -142 to -138.
5. **An old bypassed seat that holds a shim hides a bad gap.** On the old release, draw 1's step on
   "insert", and fit the shim. After the upgrade its gap shows 5, `within`, and is really -77 to -73. The
   list of gaps names the seat in `bypassed_seats`, but that gap's own reply has no warning.
