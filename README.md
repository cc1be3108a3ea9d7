# Mold Tolerance Chains

A toolroom service that follows dimensions across a mold's plates and inserts, works out the possible
gap between two faces, and chooses stocked shims to correct it. It's an HTTP API on Postgres.

## Running it

Postgres 14 or later has to be installed. This builds the server, and serves it at
http://127.0.0.1:8080 on a development database:

    export ADMIN_TOKEN=$(openssl rand -hex 16)
    stet build
    kit/bin/with-database tmp/main &

In production, set DATABASE_URL and ADMIN_TOKEN, and HOST, PORT and HOSTS as you need them. The
server makes its own tables, and any number of copies can share them. When you upgrade, stop the
earlier release's copies first, since they don't lock a mold while they change it. A release from before
stacks won't start on the new tables. A shim that's already fitted becomes a stack of one.

For up to a day, a retry of a write from before the upgrade gets the reply that was stored then, which
may have no `bypassed_seats`. Any revision that leaves a stored seat backward is refused, even one that
changes nothing. A blank name that an earlier release stored stays, and its face can be corrected a field
at a time. Two faces that were stored under spellings of one name stay too, and a correction that changes
either has to give it a name that's free in its part.

Working out the largest mold's gaps holds one of the server's cores for a few seconds, while the others
go on serving. It uses up to four, so on a machine with one CPU, set STET_CORES=2.

## An example

An insert stands in a pocket, and the vent above it should be 10 to 30 µm. The ids are those of a
new database.

    api() { curl -s "127.0.0.1:8080$2" -H "Authorization: Bearer $1" ${3:+--json "$3"}; echo; }
    api $ADMIN_TOKEN /accounts '{"name": "Li", "role": "designer"}'
    api $ADMIN_TOKEN /accounts '{"name": "Chen", "role": "inspector"}'
    LI=$(api $ADMIN_TOKEN /accounts/2/token '{}' | cut -d'"' -f4)
    CHEN=$(api $ADMIN_TOKEN /accounts/3/token '{}' | cut -d'"' -f4)

    api $LI /molds '{"name": "Cap 28"}'
    api $LI /molds/1/faces '{"part": "plate", "name": "floor"}'
    api $LI /molds/1/faces '{"part": "plate", "name": "rim"}'
    api $LI /molds/1/faces '{"part": "insert", "name": "base"}'
    api $LI /molds/1/faces '{"part": "insert", "name": "top"}'
    api $LI /molds/1/dimensions '{"from_face": 1, "to_face": 2, "nominal_um": 20000, "lower_um": 0, "upper_um": 20}'
    api $LI /molds/1/dimensions '{"from_face": 1, "to_face": 3, "nominal_um": 0, "lower_um": 0, "upper_um": 0, "takes_shim": true}'
    api $LI /molds/1/dimensions '{"from_face": 3, "to_face": 4, "nominal_um": 19915, "lower_um": -15, "upper_um": 5}'
    api $LI /molds/1/gaps '{"name": "vent", "from_face": 4, "to_face": 2, "min_um": 10, "max_um": 30}'

The vent is 80 to 120 µm, which is too wide a range for any one shim. Two measurements narrow it to
98, and the second reply suggests the shim. Fitting that leaves 16 to 20.

    api $CHEN /shims '{"name": "0.08 steel", "thickness_um": 80, "tolerance_um": 2, "on_hand": 5}'
    api $CHEN /molds/1/dimensions/1/measurements '{"measured_um": 20010}'
    api $CHEN /molds/1/dimensions/3/measurements '{"measured_um": 19912}'
    api $CHEN /molds/1/gaps/1/shim '{"dimension_id": 2, "shim_id": 1}'

## The API

Lengths are whole microns. **A dimension's `to_face` is further along the axis than its
`from_face`,** by `nominal_um` plus something from `lower_um` to `upper_um`. For one that points the
other way, swap its faces. Two faces that touch have a dimension of 0 between them. `takes_shim`
makes a dimension a seat, where a shim moves `to_face` further along, so a seat's direction matters
even if its size is 0. A gap is also read from `from_face` to `to_face`, and is negative where they
overlap.

Anyone with a token may read, apart from the accounts. Below, `…` is `/molds/:id`.

| Path | Methods | Who writes | Fields |
|-|-|-|-|
| `/accounts` | GET, POST | admin | `name`, `role` (`admin`, `designer` or `inspector`) |
| `/accounts/:id/token` | POST, DELETE | admin | It replaces or revokes the token. For account 1, change ADMIN_TOKEN instead |
| `/molds` | GET, POST | designer | `name` |
| `…` | DELETE | designer | |
| `…/faces` | GET, POST | designer | `part`, `name` |
| `…/faces/:id` | PATCH, DELETE | designer | `part`, `name` or both |
| `…/dimensions` | GET, POST | designer | `from_face`, `to_face`, `nominal_um`, `lower_um`, `upper_um`, `takes_shim` |
| `…/dimensions/:id` | PATCH, DELETE | designer | Any of those but the faces |
| `…/gaps` | GET, POST | designer | `name`, `from_face`, `to_face`, `min_um`, `max_um` |
| `…/gaps/:id` | GET, PATCH, DELETE | designer | `min_um`, `max_um` |
| `…/chain?from_face=&to_face=` | GET | | The chain and the range between any two faces |
| `…/dimensions/:id/measurements` | GET, POST | inspector | `measured_um` |
| `…/dimensions/:id/measurements/:id` | DELETE | inspector | It withdraws a mistaken entry |
| `/shims` | GET, POST | inspector | `name`, `thickness_um`, `tolerance_um` (±), `on_hand` |
| `/shims/:id` | PATCH, DELETE | inspector | `on_hand` |
| `…/gaps/:id/shim` | POST | inspector | `dimension_id`, and either `shim_ids` or `shim_id`. It records the seat's whole new stack |
| `…/dimensions/:id/shim` | DELETE | inspector | It takes the whole stack out, without judging that |

A gap is shown with its worst-case `range`, a `verdict` (`within`, `at_risk`, `out` or `no_chain`)
and, outside lists, its `chain`. One that's at risk or out has either a `suggestion` or a
`why_no_shim`: `no_seat`, `seat_bypassed`, `range_too_wide`, `no_thickness_fits` (so buying shims
won't help), `nothing_in_stock_fits`, `other_gap_has_no_chain` or `would_harm_other_gaps`. **A shim
waits while it might move a gap that has no chain,** so finish the dimensions for each `no_chain`
gap, or remove it.

**A seat holds a stack of up to three shims,** whose thicknesses and tolerances add. A suggestion is
the whole stack that one seat should hold, from the shims on hand and those already in it, and has
the fewest that work. An empty one means taking the shims out. A suggestion and a dimension each show
`shim_ids`, sorted upward with repeats, and a `shim_id` that's null unless there's exactly one. Any
stack that works can be fitted, with its ids in any order. Any other gets a 409, `would_not_help`.

**When no stack works, `spacer` says what to grind.** It's `{dimension_id, min_um, max_um}`: every
thickness at which one new piece, in place of that seat's whole stack, would mend the gap and harm no
other. It's for the first seat in the chain that has any. It's null if none has, and for any gap
without a `why_no_shim`.

**A shim moves whole parts, so a seat has to be all that joins its two.** A dimension or a revision
that would leave them joined another way too, directly or through other parts, gets a 409, with the code `seat_bypassed`. So dimension
an insert's step from the insert's base, and not from the plate. An earlier release may have stored
such a seat, and **if it holds a shim, a gap around it may show as `within` when it's out.** So each reply
that shows a range has the ids of all the mold's `bypassed_seats` at its top level. Those are the replies
for the list of gaps, one gap, a chain, a measurement and a fitting.

**A seat can't be plainly backward.** A dimension or a revision that would leave a seat with
`nominal_um` plus `upper_um` below 0 gets a 400, `seat_backward`. Other dimensions, and measurements, may
be negative. That check has two limits, and in either case a backward seat can get a shim that moves
the gap the wrong way:

- A seat that an earlier release stored isn't checked until it's revised.
- A seat that reaches 0 is taken on the designer's word, so check which way one of size 0 points.

**Names of parts and faces are compared without regard to** case, forms such as full-width letters,
spaces or invisible characters. The invisible ones are every control character, Unicode's default
ignorable characters (such as the zero-width space, U+200B), U+2800, and U+FFF9 to U+FFFC. That goes for
stored names too, and each is shown as it was sent. Letters that merely look alike still differ, as a
Latin "o" does from a Cyrillic "о" or a zero.

**A face's part or name can be corrected,** even while dimensions and gaps use it. Only that face
changes, so rename a part one face at a time. No chain, range, measurement, stack or count changes, but
a suggestion may. A name that another face of the part has gets a 409, `name_taken`. A move to another
part is refused as a dimension would be: with a 400, `seat_in_one_part`, if a seat's two faces would be
on one part, and with a 409, `seat_bypassed`, if it would bypass a seat. So to take several faces that
are dimensioned to each other across a seat, first move them all to a new part.

**If a seat holds up a correction that's right,** make the seat take no shim, by revising it with
`{"takes_shim": false}`, and then correct the face. No measurement is lost. Any shims have to be taken out
of it first, and it can't be a seat again until it's all that joins its two parts.

**A revised part may have been remade, so its dimension may need measuring.** A dimension shows its
latest measurement as `measured_um`, and whether that meets today's drawing as `is_in_tolerance`. It
has `needs_measuring` true if that measurement is outside today's drawn range, and the range isn't the
one that it was entered against. It then counts, in every gap and for every shim, as the smallest
range that holds both the measurement and today's range. A new measurement settles it, even one that's
out of tolerance, and so does a revision back to the earlier range. When a measurement is withdrawn,
the one before it is judged in the same way.

**Only a part's measurement and today's drawing count.** So a part that's remade for one revision,
and revised again before it's measured, can be outside the range that's shown. If the second revision
goes back to the first range, or takes in the old measurement, it isn't flagged. Measure a remade part
before its drawing changes again.

**A measurement that an earlier release stored counts as entered against the drawing as it stood at
the upgrade,** since nothing says which it was taken against. So a revision from before the upgrade
isn't flagged. Measure again any part whose `is_in_tolerance` is false and that may have been remade.

A list is in `items`. If it has a `next`, send that as `?after=` for more. An error is
`{"error": …}`, often with a `code`, such as `second_chain` on the 409 for a second controlling
chain. A write that's retried with the same `Idempotency-Key` header is done once. NOTES.md has the
limits and the smaller rules.

## What's proved, and what's tested

These are proved of the calculations, for any dimensions, parts, gaps and stock.

Chains and ranges:

- A second chain between two faces is always noticed, and a drawing that has none passes that check.
- If a chain joins two faces, it's found. It crosses no dimension twice, and is the only such chain.
- A gap's range is the exact sum of its dimensions' extremes, each in its own direction and with its
  fitted shims. The real gap is never outside it, and could reach either end.
- A dimension needs measuring exactly when its drawn range isn't the one that it was measured against,
  and the measurement is outside it. A measurement that's entered against today's drawing counts exactly.

Seats:

- A seat counts as bypassed exactly when no whole parts can slide to open it and leave every other
  dimension alone.
- The check on moving a face to another part finds a seat exactly when the move would newly bypass one.
- A seat waits for a gap that has no chain exactly when a shim in it could move that gap.

Shims. A stack or a spacer *works* if its gap is at risk or out, and would be within limits in the
worst case. Its seat can't be bypassed or waiting, and it may only move another gap toward a limit that
the gap is then sure to meet.

- One that works really brings its gap within limits, and pushes no other gap out, or further out. It
  moves no gap that lacks a chain.
- A suggested stack works. It has at most three shims, and no more of a kind than are on hand or
  already in its seat. A stack that's picked for fitting is judged by the same rule.
- If any such stack works in one of a gap's seats, the gap gets a suggestion, with the fewest shims.
  Ties go to the one that leaves the gap furthest from its nearer limit, then to the first seat in the
  chain, then to the least total tolerance, and then to the lowest ids.
- A spacer's range has exactly the thicknesses that work, in the first seat that has any. If no spacer
  is found, no seat has any.
- The reason for having no shim is the first that applies, in the order given under "The API".
- A gap is shown with its own range and verdict, and with the suggestion, or the reason and the spacer,
  that was worked out for it against all of the mold's gaps and parts.

It's also proved that correcting a face never asks to write a dimension, a gap, a measurement, a
fitted stack or the stock.

And a change that writes faces, dimensions, gaps, measurements or stacks has first asked for a mold's
lock, and read none of those before it did. For the first three, it's proved to be their own mold's.

**The proofs take the drawing's word** for which part a face is on, and which way a seat points. So a
mistyped part can get a shim suggested that pushes another gap out. They suppose that an unmeasured
part is as drawn, and that a measured one is as measured or, if it needs measuring, remade to today's
drawing. They also suppose that a fitted shim changed only its own seat. That's false of a bypassed
seat from an earlier release, so a gap around one may show as `within` when it's out.

The proofs begin once the rows have been read, and end before a reply is put together. Overflow and
the code's own panics aren't ruled out, and would fail the request.

These are checked at run time. Postgres refuses a commit that breaks one, whichever route made it:

- A new dimension closes no loop, and a stored one keeps its faces. Each reading checks for loops too.
- A kind's shims on hand and in molds add up to the number owned, which is set when the kind is added
  or recounted. No count is negative.
- A fitted shim is in a seat, no seat has more than three, and no measurement is entered across one.
- A seat that's added or revised reaches 0.
- A new measurement is stored with its dimension's drawn range as it then stands.
- The first admin has no token but ADMIN_TOKEN.

These are only tested:

- The way from the rows to a reply, including which measurement is the latest, how many shims are on
  hand, and which gaps a reply lists. Random work is done on the server and on a plain model: drawing,
  revising, correcting faces, measuring, withdrawing, recounting, fitting, swapping and taking out.
  After each step they have to agree on any refusal, and on every range, verdict, suggestion, spacer,
  count and `needs_measuring`.
- The routes' refusal to bypass a seat, or to put both its faces on one part. The database doesn't check
  that, so a new route that writes dimensions or moves faces has to. If it didn't, such a seat would
  still get no new shim.
- That other spellings of a part's or a face's name count as the same, and that no correction gives a
  part two faces of one name.
- Which characters are invisible, and that a name needs one that isn't. Every character is tried.
- That a stack that's judged to work is then fitted, in the seat that was judged, wholly or not at all.
- That each reply that shows a range has `bypassed_seats`. The test finds a mold's routes by itself.
- The rest of each reply, including its `chain` and `shim_id`, and roles, tokens, retries and
  upgrading old rows.
- Requests that arrive at once, including at two copies of the server, and the stock's counts through
  crashes and lost replies. Changes to one mold take turns, by a lock on its row.
- That work on another mold doesn't fail or slow a measurement or a fitting, unless it changes the count
  of a kind of shim that's being fitted. slow/crowded.py, which is run by hand, fits and measures the
  largest molds beside a second inspector. That added under 0.5 s, and the second waited under 0.2 s.
- The largest mold, with 200 kinds in stock. Its slowest request took 0.2 s with its seats empty, and
  1.4 s with three shims of up to 5 mm in nearly every one. With shims of up to 3.3 m, which make a
  million different stacks, it took 3 to 3.5 s and 320 MB.
- Correcting a face in the largest mold, with the longest names. It took up to 0.4 s.
- That old measurements don't slow a reading.
