# Mold Tolerance Chains

Small machining errors add up when a mold is built from plates, inserts and pins. This toolroom service
follows a mold's dimensions to work out how large the gap between two faces could be, and chooses stocked
shims to correct it. Designers enter the drawing, and inspectors enter what they measure and fit. It's an
HTTP API that keeps its data in Postgres.

## Terms

Everything lies along one axis, and every length is in whole microns.

- A **part** is a plate, an insert or a pin, and a **face** is one of its surfaces.
- A **dimension** says how much further along the axis one face is than another, and how much error is
  allowed. A mold's faces and dimensions are its **drawing**.
- A **chain** is a run of dimensions that leads from one face to another, crossing each forward or
  backward. Two faces can only have one chain between them.
- A **gap** is a distance between two faces that has to stay within limits. Its **range** is the least and
  the most that its chain could add up to. Each **measurement** of a real part narrows that.
- A **shim** is a thin piece that goes between two parts. The **stock** has a count of each **kind** of
  shim, and a kind has a thickness and a tolerance.
- A **seat** is a dimension that can hold shims. Its **stack** is the shims in it, of which there can be up
  to three. Their thicknesses and tolerances add.
- A seat is **bypassed** if its two parts are also joined another way, directly or through other parts.
  A shim moves whole parts, so one in a bypassed seat would change more than that seat.
- A **spacer** is one piece that's ground to size when no stack will do.

## Running it

Postgres 14 or later has to be installed. This builds the server, and serves it at
http://127.0.0.1:8080 on a development database:

    export ADMIN_TOKEN=$(openssl rand -hex 16)
    stet build
    kit/bin/with-database tmp/main &

In production, set DATABASE_URL and ADMIN_TOKEN, and HOST, PORT and HOSTS as you need them. The
server makes its own tables, and any number of copies can share them. If you already run an earlier
release, read "Upgrading" first.

Working out the largest mold's gaps holds one of the server's cores for a few seconds, while the others
go on serving. It uses up to four, so on a machine with one CPU, set STET_CORES=2. If many people ask for
that mold at once, other requests wait behind them.

## An example

An insert stands on a seat in a plate's pocket, and the vent above it should be 10 to 30 µm. Run these in
the same shell, once the server has printed `ready`. The ids are those of a new database, and the replies
are shown in part.

The admin adds a designer and an inspector, and gives each a token.

    api() { curl -s "127.0.0.1:8080$2" -H "Authorization: Bearer $1" ${3:+--json "$3"}; echo; }
    api $ADMIN_TOKEN /accounts '{"name": "Li", "role": "designer"}'
    api $ADMIN_TOKEN /accounts '{"name": "Chen", "role": "inspector"}'
    LI=$(api $ADMIN_TOKEN /accounts/2/token '{}' | cut -d'"' -f4)
    CHEN=$(api $ADMIN_TOKEN /accounts/3/token '{}' | cut -d'"' -f4)

The designer enters four faces, then the pocket's depth, the seat and the insert's height, and then the gap.

    api $LI /molds '{"name": "Cap 28"}'
    api $LI /molds/1/faces '{"part": "plate", "name": "floor"}'
    api $LI /molds/1/faces '{"part": "plate", "name": "rim"}'
    api $LI /molds/1/faces '{"part": "insert", "name": "base"}'
    api $LI /molds/1/faces '{"part": "insert", "name": "top"}'
    api $LI /molds/1/dimensions '{"from_face": 1, "to_face": 2, "nominal_um": 20000, "lower_um": 0, "upper_um": 20}'
    api $LI /molds/1/dimensions '{"from_face": 1, "to_face": 3, "nominal_um": 0, "lower_um": 0, "upper_um": 0, "takes_shim": true}'
    api $LI /molds/1/dimensions '{"from_face": 3, "to_face": 4, "nominal_um": 19915, "lower_um": -15, "upper_um": 5}'
    api $LI /molds/1/gaps '{"name": "vent", "from_face": 4, "to_face": 2, "min_um": 10, "max_um": 30}'

The vent's chain goes down the insert, across the seat and up the pocket. It comes to 80 to 120 µm, which
is too wide a range for any shim to correct.

    {"name": "vent", "verdict": "out", "range": {"min_um": 80, "max_um": 120},
     "suggestion": null, "why_no_shim": "range_too_wide",
     "chain": [{"dimension_id": 3, "direction": "backward", …},
               {"dimension_id": 2, "direction": "backward", …},
               {"dimension_id": 1, "direction": "forward", …}], …}

The inspector adds a kind of shim to the stock, and measures the pocket and the insert.

    api $CHEN /shims '{"name": "0.08 steel", "thickness_um": 80, "tolerance_um": 2, "on_hand": 5}'
    api $CHEN /molds/1/dimensions/1/measurements '{"measured_um": 20010}'
    api $CHEN /molds/1/dimensions/3/measurements '{"measured_um": 19912}'

The vent is now known to be 98 µm, and the last reply suggests that shim for the seat.

    {"gaps": [{"name": "vent", "verdict": "out", "range": {"min_um": 98, "max_um": 98},
               "suggestion": {"dimension_id": 2, "shim_ids": [1],
                              "range": {"min_um": 16, "max_um": 20}, …}, …}], …}

The inspector fits it, and the vent is within its limits.

    api $CHEN /molds/1/gaps/1/shim '{"dimension_id": 2, "shim_id": 1}'

    {"dimension": {"id": 2, "shim_ids": [1], …},
     "gaps": [{"name": "vent", "verdict": "within", "range": {"min_um": 16, "max_um": 20}, …}],
     "bypassed_seats": []}

## The API

Anyone with a token may read, apart from the accounts. Below, `…` is `/molds/:id`.

| Path | Methods | Who writes | Fields |
|-|-|-|-|
| `/accounts` | GET, POST | admin | `name`, `role` (`admin`, `designer` or `inspector`) |
| `/accounts/:id/token` | POST, DELETE | admin | It replaces or revokes the token. For account 1, change ADMIN_TOKEN instead |
| `/molds` | GET, POST | designer | `name` |
| `…` | DELETE | designer | |
| `…/faces` | GET, POST | designer | `part`, `name` |
| `…/faces/:id` | PATCH, DELETE | designer | `part`, `name` or both |
| `…/dimensions` | GET, POST | designer | `from_face`, `to_face`, `nominal_um`, `lower_um`, `upper_um`, `takes_shim` |
| `…/dimensions/:id` | PATCH, DELETE | designer | Any of those but the faces |
| `…/gaps` | GET, POST | designer | `name`, `from_face`, `to_face`, `min_um`, `max_um` |
| `…/gaps/:id` | GET, PATCH, DELETE | designer | `min_um`, `max_um` |
| `…/chain?from_face=&to_face=` | GET | | The chain and the range between any two faces |
| `…/dimensions/:id/measurements` | GET, POST | inspector | `measured_um` |
| `…/dimensions/:id/measurements/:id` | DELETE | inspector | It withdraws a mistaken entry |
| `/shims` | GET, POST | inspector | `name`, `thickness_um`, `tolerance_um` (±), `on_hand` |
| `/shims/:id` | PATCH, DELETE | inspector | `on_hand` |
| `…/gaps/:id/shim` | POST | inspector | `dimension_id`, and either `shim_ids` or `shim_id`. It records the seat's whole new stack |
| `…/dimensions/:id/shim` | DELETE | inspector | It takes the whole stack out, without judging that |

A list is in `items`. If it has a `next`, send that as `?after=` for more. An error is
`{"error": …}`, often with a `code`, such as `second_chain` on the 409 for a second chain between two
faces. A write that's retried with the same `Idempotency-Key` header is done once, and the retry gets the
reply that was stored. NOTES.md has the limits on sizes, and the smaller rules.

### Dimensions and seats

A dimension's `to_face` is further along the axis than its `from_face`, by `nominal_um` plus something
from `lower_um` to `upper_um`. For one that points the other way, swap its faces. Two faces that touch
have a dimension of 0 between them. `takes_shim` makes a dimension a seat, where a shim moves `to_face`
further along. A change that would spoil a seat is refused:

| Refusal | When |
|-|-|
| 400 `seat_in_one_part` | The seat's two faces would be on one part |
| 400 `seat_backward` | The seat's `nominal_um` plus `upper_um` would be below 0. Other dimensions, and measurements, may be negative |
| 409 `seat_bypassed` | A seat would be bypassed. So dimension an insert's step from the insert's base, and not from the plate |

A seat that reaches 0 is taken on the designer's word, so check which way one of size 0 points. If it's
backward, it can get a shim that moves the gap the wrong way.

### Gaps

A gap is read from `from_face` to `to_face`, and is negative where they overlap. It's shown with its
`range`, a `verdict` and, outside lists, its `chain`. The verdict is `within` if all of the range is within
the gap's limits, `at_risk` if some is, and `out` if none is. It's `no_chain` until a chain joins the faces.

Each reply that shows a range also has the ids of all the mold's `bypassed_seats` at its top level. Those
are the replies for the list of gaps, one gap, a chain, a measurement and a fitting. If there are any, see
"Upgrading".

### Suggestions and spacers

A gap that's at risk or out has either a `suggestion` or a `why_no_shim`. A suggestion is the whole stack
that one seat should hold, from the shims on hand and those already in it. It has the fewest shims that
mend the gap and harm no other, and an empty one means taking the shims out. A suggestion and a dimension
each show `shim_ids`, sorted upward with repeats, and a `shim_id` that's null unless there's exactly one.
Any stack that works can be fitted, with its ids in any order. Any other gets a 409, `would_not_help`.

`why_no_shim` is the first of these that applies:

| Reason | Meaning |
|-|-|
| `no_seat` | The gap's chain has no seat |
| `seat_bypassed` | All of its seats are bypassed |
| `range_too_wide` | Its range is wider than its limits, even with a seat emptied |
| `no_thickness_fits` | No thickness would mend it, so buying shims won't help |
| `nothing_in_stock_fits` | Some thickness would mend it, but no stack that can be made has that |
| `other_gap_has_no_chain` | A stack would mend it, but is waiting because it might move a gap that has no chain. Finish the dimensions for each `no_chain` gap, or remove it |
| `would_harm_other_gaps` | Each stack that would mend it might push another gap out, or further out |

When no stack works, `spacer` says what to grind. It's `{dimension_id, min_um, max_um}`, and has every
thickness at which one new piece, in place of that seat's whole stack, would mend the gap and harm no
other. It's for the first seat in the chain that has any. It's null if none has, and for any gap
without a `why_no_shim`.

### Measurements and revised parts

A dimension shows its latest measurement as `measured_um`, and whether that meets today's drawing as
`is_in_tolerance`.

A part may be remade when its dimension is revised. So a dimension has `needs_measuring` true if its
measurement is outside today's drawn range, and that range isn't the one that it was entered against. It
then counts, in every gap and for every shim, as the smallest range that holds both the measurement and
today's range. A new measurement settles it, even one that's out of tolerance, and so does a revision back
to the earlier range. When a measurement is withdrawn, the one before it is judged in the same way.

Only a part's measurement and today's drawing count. So a part that's remade for one revision, and revised
again before it's measured, can be outside the range that's shown. If the second revision goes back to the
first range, or takes in the old measurement, it isn't flagged. Measure a remade part before its drawing
changes again.

### Naming and correcting faces

Names of parts and faces are compared without regard to case, forms such as full-width letters, spaces or
invisible characters, and each is shown as it was sent. The invisible ones are every control character,
Unicode's default ignorable characters (such as the zero-width space, U+200B), U+2800, and U+FFF9 to U+FFFC.
Letters that merely look alike still differ, as a Latin "o" does from a Cyrillic "о" or a zero.

A face's part or name can be corrected, even while dimensions and gaps use it. Only that face changes, and
it keeps its id, so rename a part one face at a time. No chain, range, measurement, stack or count changes,
but a gap's suggestion, reason or spacer may. A name that another face of the part has gets a 409,
`name_taken`. A move to another part gets `seat_in_one_part` or `seat_bypassed` if it would spoil a seat. So
to take several faces that are dimensioned to each other across a seat, first move them all to a new part.

If a seat holds up a correction that's right, revise the seat with `{"takes_shim": false}`, and then correct
the face. No measurement is lost. Any shims have to be taken out of the seat first, and it can't be a seat
again until it's all that joins its two parts.

## Upgrading

Stop the earlier release's copies before you start this one, since they may not lock a mold while they
change it. A release from before stacks won't start on the new tables.

What an earlier release stored is kept, even where it would now be refused:

- A shim that's already fitted becomes a stack of one.
- A bypassed seat stays, and is named in `bypassed_seats`. It gets no new shim. If it already holds one, a
  gap around it may show as `within` when it's out, so redraw those parts.
- A backward seat isn't checked until it's revised, so it can get a shim that moves the gap the wrong way.
  Any revision that leaves it backward is refused, even one that changes nothing.
- A measurement counts as entered against the drawing as it stood at the upgrade, since nothing says which
  it was taken against. So a revision from before the upgrade isn't flagged. Measure again any part whose
  `is_in_tolerance` is false and that may have been remade.
- Stored names are compared as new ones are. Two faces that were stored under spellings of one name stay,
  and a correction that changes either has to give it a name that's free in its part.
- A blank name stays, and its face can be corrected a field at a time.
- For up to a day, a retry of a write from before the upgrade, under the same `Idempotency-Key`, gets the
  reply that the earlier release stored. That reply may show a range and have no `bypassed_seats`.

## What's proved, and what's tested

### Proved

These are proved of the calculations, for any dimensions, parts, gaps and stock.

Chains and ranges:

- A second chain between two faces is always noticed, and a drawing that has none passes that check.
- If a chain joins two faces, it's found. It crosses no dimension twice, and is the only such chain.
- A gap's range is the exact sum of its dimensions' extremes, each in its own direction and with its
  fitted shims. The real gap is never outside it, and could reach either end.
- A dimension needs measuring exactly when its drawn range isn't the one that it was measured against,
  and the measurement is outside it. A measurement that's entered against today's drawing counts exactly.

Seats:

- A seat counts as bypassed exactly when no whole parts can slide to open it and leave every other
  dimension alone.
- The check on a change to the dimensions, or to a face's part, finds a seat exactly when the change would
  newly bypass one.
- A seat waits for a gap that has no chain exactly when a shim in it could move that gap.

For shims, a stack or a spacer *works* if its gap is at risk or out, and would be within limits in the
worst case. Its seat can't be bypassed or waiting, and it may only move another gap toward a limit that
the gap is then sure to meet.

- One that works really brings its gap within limits, and pushes no other gap out, or further out. It
  moves no gap that lacks a chain.
- A suggested stack works. It has at most three shims, and no more of a kind than are on hand or
  already in its seat. A stack that's picked for fitting is judged by the same rule.
- If any such stack works in one of a gap's seats, the gap gets a suggestion, with the fewest shims.
  Ties go to the one that leaves the gap furthest from its nearer limit, then to the first seat in the
  chain, then to the least total tolerance, and then to the lowest ids.
- A spacer's range has exactly the thicknesses that work, in the first seat that has any. If no spacer
  is found, no seat has any.
- The reason for having no shim is the first that applies, in the order given under "Suggestions and
  spacers".
- A gap is shown with its own range and verdict, and with the suggestion, or the reason and the spacer,
  that was worked out for it against all of the mold's gaps and parts.

It's also proved that correcting a face never asks to write a dimension, a gap, a measurement, a
fitted stack or the stock.

And a change that writes faces, dimensions, gaps, measurements or stacks has first asked for a mold's
lock, and read none of those before it did. For the first three, it's proved to be their own mold's.

The proofs take the drawing's word for which part a face is on, and which way a seat points. So a
mistyped part can get a shim suggested that pushes another gap out. They suppose that an unmeasured
part is as drawn, and that a measured one is as measured or, if it needs measuring, remade to today's
drawing. They also suppose that a fitted shim changed only its own seat. That's false of a bypassed
seat, so a gap around one may show as `within` when it's out.

The proofs begin once the rows have been read, and end before a reply is put together. Overflow and
the code's own panics aren't ruled out, and would fail the request.

### Checked at run time

Postgres refuses a commit that breaks one of these, whichever route made it:

- A new dimension closes no loop, and a stored one keeps its faces. Each reading checks for loops too.
- A kind's shims on hand and in molds add up to the number owned, which is set when the kind is added
  or recounted. No count is negative.
- A fitted shim is in a seat, no seat has more than three, and no measurement is entered across one.
- A seat that's added or revised reaches 0.
- A new measurement is stored with its dimension's drawn range as it then stands.
- The first admin has no token but ADMIN_TOKEN.

### Only tested

The tests cover these, and no proof does:

- The way from the rows to a reply, including which measurement is the latest, how many shims are on
  hand, and which gaps a reply lists. Random work is done on the server and on a plain model: drawing,
  revising, correcting faces, measuring, withdrawing, recounting, fitting, swapping and taking out.
  After each step they have to agree on any refusal, and on every range, verdict, suggestion, spacer,
  count and `needs_measuring`.
- The routes' refusal to bypass a seat, or to put both its faces on one part. The database doesn't check
  that, so a new route that writes dimensions or moves faces has to. If it didn't, such a seat would
  still get no new shim.
- That other spellings of a part's or a face's name count as the same, and that no correction gives a
  part two faces of one name.
- Which characters are invisible, and that a name needs one that isn't. Every character is tried.
- That a stack that's judged to work is then fitted, in the seat that was judged, wholly or not at all.
- That each reply that shows a range has `bypassed_seats`. The test finds a mold's routes by itself.
- The rest of each reply, including its `chain` and `shim_id`, and roles, tokens, retries and
  upgrading old rows.
- Requests that arrive at once, including at two copies of the server, and the stock's counts through
  crashes and lost replies. Changes to one mold take turns, by a lock on its row.
- That work on another mold doesn't fail or slow a measurement or a fitting, unless it changes the count
  of a kind of shim that's being fitted. slow/crowded.py, which is run by hand, fits and measures the
  largest molds beside a second inspector. That added under 0.5 s, and the second waited under 0.2 s.
- The largest mold, with 200 kinds in stock. Its slowest request took 0.2 s with its seats empty, and
  1.4 s with three shims of up to 5 mm in nearly every one. With shims of up to 3.3 m, which make a
  million different stacks, it took 3 to 3.5 s and 320 MB.
- Correcting a face in the largest mold, with the longest names. It took up to 0.4 s.
- That old measurements don't slow a reading.
