# Motion capture take repair

Motion capture cameras follow reflective markers on performers, and record each marker's position
under a *label*, such as `ann:wrist`. One recording is a *take*. Labels get exchanged when markers
pass close together, and a marker that's hidden leaves a *gap*.

This HTTP service repairs a day's takes. A technician enters each performer's *calibration*, which
is the distances between their markers, and uploads each take. From those distances and the
continuity of movement, the service proposes *swaps*, which give markers their labels back, and
*fills* for short gaps. Technicians can list what's still wrong, and add swaps by hand. Performers
flag the repairs that spoil a movement, and a supervisor accepts the rest and exports the cleaned
take, as JSON or CSV.

It's proved that no repair changes a measured position, and that every filled one is marked. That
the repairs are the right ones is only tested, and on simulated dancers, so preview them.
[What's proved](#whats-proved) and [What's only tested](#whats-only-tested) have the details.

## Running it

Build the server, and start it.

    stet build
    SUPERVISOR_NAME=sue SUPERVISOR_PASSWORD='a long password' tmp/main

That makes Sue the first supervisor, listens on 127.0.0.1:8080 (`HOST`, `PORT`), and keeps its data
in data/ (`DATA`). The rest of this example goes in another terminal, and needs curl and Python.

Sue logs in, and Ann joins as a performer. Sue calibrates Ann's arm, and uploads a take of seven
frames. The elbow and the wrist have each other's labels in frame 2, and the wrist is hidden in
frame 5.

```sh
api=http://127.0.0.1:8080
field() { python3 -c "import json, sys; print(json.load(sys.stdin)['$1'])"; }
each() { python3 -c "import json, sys; [print(json.dumps(it)) for it in json.load(sys.stdin)['$1']]"; }

sue="Authorization: Bearer $(curl -s $api/login --json '{"name":"sue","password":"a long password"}' | field token)"
ann="Authorization: Bearer $(curl -s $api/join --json '{"name":"ann","password":"another password"}' | field token)"

curl -s -X PUT $api/performers/ann/calibration -H "$sue" --json '{"distances": [
  {"from": "shoulder", "to": "elbow", "mm": 300}, {"from": "elbow", "to": "wrist", "mm": 250}]}'

take=$api/takes/$(curl -s $api/days/2027-01-07/takes -H "$sue" --json '{
  "name": "reach", "frames_per_second": 120,
  "labels": ["ann:shoulder", "ann:elbow", "ann:wrist"],
  "frames": [[[0,0,0], [300,0,0], [550,0,0]],
             [[0,1,0], [300,1,0], [550,1,0]],
             [[0,2,0], [550,2,0], [300,2,0]],
             [[0,3,0], [300,3,0], [550,3,0]],
             [[0,4,0], [300,4,0], [550,4,0]],
             [[0,5,0], [300,5,0], null],
             [[0,6,0], [300,6,0], [550,6,0]]]}' | field id)

curl -s $take/repairs -H "$ann" | each repairs
```

The service has proposed a swap and a fill.

```text
{"number": 0, "status": "remains", "swap": {"first_frame": 2, "last_frame": 2, "moves": [{"from": "ann:wrist", "to": "ann:elbow"}, {"from": "ann:elbow", "to": "ann:wrist"}], "reduction_mm": 250.0}, "needs": [], "flags": []}
{"number": 1, "status": "remains", "fill": {"first_frame": 5, "last_frame": 5, "label": "ann:wrist"}, "needs": [], "flags": []}
```

Ann flags the fill, and Sue lists what would now be wrong with the export.

```sh
curl -s -X PUT $take/repairs/1/flag -H "$ann" --json '{"reason": "I flicked my wrist there"}'
curl -s $take/problems -H "$sue" | each problems
```

```text
{"kind": "empty", "labels": ["ann:wrist"], "first_frame": 5, "last_frame": 5}
```

Sue accepts the take, and exports it as CSV. Without `?format=csv`, she would get JSON.

```sh
curl -s -X POST $take/accept -H "$sue" -o /dev/null
curl -s "$take/export?format=csv" -H "$sue"
```

The export has the swap in frame 2, and leaves the flagged gap in frame 5 empty.

```text
frame,seconds,ann:shoulder.x,ann:shoulder.y,ann:shoulder.z,ann:elbow.x,ann:elbow.y,ann:elbow.z,ann:wrist.x,ann:wrist.y,ann:wrist.z
0,0.000000,0.000,0.000,0.000,300.000,0.000,0.000,550.000,0.000,0.000
1,0.008333,0.000,1.000,0.000,300.000,1.000,0.000,550.000,1.000,0.000
2,0.016667,0.000,2.000,0.000,300.000,2.000,0.000,550.000,2.000,0.000
3,0.025000,0.000,3.000,0.000,300.000,3.000,0.000,550.000,3.000,0.000
4,0.033333,0.000,4.000,0.000,300.000,4.000,0.000,550.000,4.000,0.000
5,0.041667,0.000,5.000,0.000,300.000,5.000,0.000,,,
6,0.050000,0.000,6.000,0.000,300.000,6.000,0.000,550.000,6.000,0.000
```

## Using it

### Members and routes

Everyone joins as a performer, who sees only their own calibration and the takes that they're in.
The *crew* are the technicians and supervisors, who see them all. Anyone who can reach the server
can join under any free name, since it's meant for a studio's own network.

No password can be changed or reset, and no account can be disabled. A restart with a new
`SUPERVISOR_PASSWORD` leaves the old one working. A performer who forgets theirs can't flag the
repairs in their stored takes, and nobody can flag for them.

| Route | Who | What it does |
|-|-|-|
| `POST /join`, `/login`, `/logout` | anyone | The first two take a `name` and a `password`, and return a `token` |
| `PUT /members/:name/role` | supervisor | Sets the `role` to `performer`, `technician` or `supervisor` |
| `PUT /performers/:name/calibration` | crew | Sets the `distances` between the performer's markers |
| `GET /performers/:name/calibration` | crew, that performer | Shows them |
| `POST /days/:day/takes` | crew | Uploads a take, and proposes its repairs |
| `GET /days/:day/takes`, `GET /takes/:id` | crew, its performers | Lists a day's takes, or shows one |
| `GET /takes/:id/repairs` | crew, its performers | Lists its repairs. `status=` and `mine=true` narrow the list |
| `GET /takes/:id/preview` | crew, its performers | Shows `count` frames (120, at most 600) from `first_frame`, as uploaded and as repaired |
| `PUT`, `DELETE /takes/:id/repairs/:number/flag` | a performer whose marker it changes | Flags a repair, with an optional `reason`, or withdraws the flag |
| `GET /takes/:id/problems` | crew | Lists what would still be wrong with its export. `kind=` narrows the list |
| `POST /takes/:id/swaps` | crew | Adds a hand swap, given its `first_frame`, `last_frame` and `moves` |
| `DELETE /takes/:id/swaps/:number` | crew | Takes back the latest hand swap, and the fills that came with it |
| `POST /takes/:id/accept` | supervisor | Accepts the repairs that remain, and closes the take to flags and hand swaps |
| `GET /takes/:id/export` | supervisor | Returns an accepted take, cleaned. `format=` is `json` (the default) or `csv` |
| `DELETE /takes/:id` | crew, or a supervisor once it's accepted | Deletes a take |

A list returns up to `limit` items (50, at most 200). Pass its `next` as `from` to get the rest.

### Calibrations and uploads

A calibration has 1 to 1,000 distances, each of up to 10 m, with no pair twice. A marker's name is 1
to 64 bytes, with no colon. A take keeps the calibrations that it was uploaded with, so upload it
again to use new ones.

An upload has a `name` of 1 to 200 bytes, its `frames_per_second`, its `labels` and its `frames`.

- A label is a calibrated member's name, a colon and a marker in their calibration. A take may leave
  markers out.
- Each frame has one *entry* for each label, which is `[x, y, z]` in millimeters, or `null`. A
  coordinate has at most three decimals, and is within 100 m of the origin. Any other is refused,
  and never rounded.
- A take can have 1,000 labels, and 2,000,000 frames times labels.
- `max_gap` is the most frames in a row to fill, and defaults to 10.
- `tolerance_mm` is how far a distance may be from its calibration before a swap is looked for, and
  defaults to 20. This page calls it the *tolerance*.

### Repairs and flags

A repair is a `swap` or a `fill`, over frames that are numbered from 0. Its `status` is `remains`,
`flagged`, `replaced` if a hand swap has made it out of date, or `held` if it builds on a swap that
doesn't remain. `needs` names the swaps that it builds on. A take's `swap_count` and `fill_count`
cover all its listed repairs.

A swap rearranges some labels, and may pass a marker to an empty one. Its `reduction_mm` is what it
takes off the *disagreement*, which is the sum, over every frame and every calibrated pair that's
seen in it, of how far the pair's distance is from its calibration. Distances are rounded down to
whole micrometers. [How swaps are found](#how-swaps-are-found) says which mistakes get one.

Only a performer's flag stops a proposed swap. The crew can't undo a wrong one by hand, since the
opposite swap wouldn't reduce the disagreement. If the crew deletes a flagged take and uploads it
again, its repairs come back with no flags, and nothing tells the performer or the supervisor.

### Fills

Gaps are measured after the swaps, and each of up to `max_gap` frames gets a fill. A marker that's
missing at the start or the end of a take isn't filled there. If the label is on another marker
after the gap, and no swap has mended that, the fill lies between the two markers.

A fill follows its marker's movement, and is then moved to the right distance from the calibrated
neighbors that it trusts. It trusts one that's seen at both ends of the gap, keeps its distance and
doesn't jump. That is, the distances at the two ends and the calibrated one agree within the
tolerance, and no sighting from one end to the other is more than two tolerances from where the two
before or after it were heading. Any other neighbor is ignored, and still exported as measured.

- The rule's limit is that a wrong sighting which passes it is taken for real. So one reflection can
  pull a fill by up to two tolerances, and a neighbor that slides away smoothly, and fits again at
  the gap's end, by as far as it slides.
- A good neighbor that's hidden at an end of the gap is no help, so a long fill may drift more then.

### Problems

A problem is a longest run of frames in which something would be wrong with the export, filled
positions included. It has a `kind`, `labels`, `first_frame` and `last_frame`.

- `distance`: a calibrated pair is more than `over_mm` from its calibration. That query parameter
  defaults to twice the take's tolerance.
- `jump`: a label has positions in this frame and the two before, and is more than the tolerance
  from where repeating their step would put it.
- `empty`: a label has no position.

The first two give their largest error as `worst_mm`. The list is sorted by first frame, then kind,
then labels in the upload's order. Problems don't prevent accepting. Wrong labels that neither jump
nor put a distance over `over_mm` aren't listed, so try a smaller one if the two sides of a wrist
may have each other's labels for a whole take.

### Hand swaps

A hand swap has `moves` such as `{"from": "ann:inner", "to": "ann:outer"}`, which rearrange two or
more of the take's labels, each once and none to itself. It's made after all the listed swaps, gets
the next unused number, and has its maker's name as `by`. Any reduction is enough, whatever the
movement. It gets 409 with the first of these that applies: `accepted`, `held` if it would need a
swap that doesn't remain, or `no_reduction`.

- It *disturbs* a fill if it touches the fill's label, or one that's calibrated against it, in the
  fill's frames or within two of them. An earlier fill that it disturbs is `replaced` while the swap
  remains, and isn't exported. Each gap within the limit that it leaves and disturbs gets a new
  fill, and those are numbered next, by last frame and then label.
- A fill is also `held` while a flagged fill has its label and any of its frames. `flagged` outranks
  `replaced`, which outranks `held`.
- Taking one back leaves the take as it would be without the swap and its fills, but their numbers
  are never reused. That gets 409 with the first of these that applies: `accepted`, `not_latest`, or
  `flagged` if the swap or one of its fills is.
- Hiding a distance counts as a reduction. So a swap that gives a right marker to another
  performer's empty label can get 201.
- If two markers fit equally well either way round, nothing can put them right. They get no swap,
  and a hand swap gets `no_reduction`, even if their jumps are listed as problems.

### Exports

An export has the upload's labels and frames. Each entry is `{"measured": [x, y, z]}`, `{"filled":
[x, y, z]}` or `null`.

A CSV export has the same positions, with a line of headings and then one for each frame. In this
one, the wrist is filled in frame 1, and has no position in frame 3.

```csv
frame,seconds,ann:wrist.x,ann:wrist.y,ann:wrist.z,ann:elbow.x,ann:elbow.y,ann:elbow.z,ann:wrist.filled
0,0.000000,250.000,0.000,0.000,0.000,0.000,0.000,0
1,0.008333,250.000,1.000,0.000,0.000,1.000,0.000,1
2,0.016667,250.000,2.000,0.000,0.000,2.000,0.000,0
3,0.025000,,,,0.000,3.000,0.000,
```

- `seconds` is the frame's number divided by the frame rate, rounded to six decimals, and a half up.
- Each label has an `.x`, a `.y` and a `.z`, in the upload's order. They're millimeters with three
  decimals, or empty if it has no position.
- After all of those, each label that has a filled position in this export gets a `.filled` column,
  in the same order. It's `1` where the position is filled, `0` where it's measured, and empty where
  there's none. A label without that column has nothing filled.
- It's UTF-8 with no byte order mark, and every line ends in CR LF. A cell is quoted only if it has
  a comma, a double quote, a CR or an LF.
- Labels are written exactly as they were uploaded. So if a performer's name starts with `=`, `+`,
  `-` or `@`, a spreadsheet may take their headings for formulas.

### Time and memory

- A simulated duet of the largest size takes about a second to *stage*, which is to propose its
  repairs. It takes 25 seconds if many of its distances go past the tolerance, and minutes if its
  labels are wrong throughout.
- **Those times aren't a bound.** With a calibration that's out of date and regular short mistakes,
  the time can grow with the square of a take's length. Half an hour of three markers then takes
  about three minutes. Staging is given up after five, with 503, and the take isn't stored. That
  happened to 50 minutes of those markers.
- The server usually needs about 1 GB for the largest take. With that much, several such uploads or
  exports at once may get 503 or 507, and one with a million gaps can get 507 by itself.
- The largest take's CSV takes a second or two, and about as much memory as its JSON.
- On the largest take, a hand swap or a page of problems takes about a second, or up to five if
  every other frame is hidden. Replaced fills are kept, and a million fills take about 130 MB to
  read.
- **A hand swap isn't refused for making a take too large to read.** So with 1 GB, a few that each
  disturb a million fills can leave a take that can still be accepted, but gets 507 from its list,
  its exports and its deletion, until the server has more memory. One that lists some six million
  gets 507 from its list, and soon from its preview and export too, whatever the server has. Once
  it's accepted, those hand swaps can't be taken back.

## How swaps are found

The search looks for a swap wherever a distance is outside the tolerance. The distances suggest
which labels to exchange, and the movement shows where the mistake begins and ends. This section
says what it puts right and what it can miss, in these words:

- Movement is followed across up to 30 frames in which a marker is hidden, and a gap of more is
  *long*. It's *steady* where the marker turns up within the tolerance of where it was heading, or
  of where an even turn across the gap would bring it.
- A *bend* of the skin or a joint takes a distance up to five tolerances from its calibration,
  though the labels are right. A calibration that no longer quite fits its performer is *stale*.
- A *stray* is a marker that has fallen off, or a reflection. Most of its distances are more than
  five tolerances off.
- A marker *borrows* a label if it wears that of a hidden one. Two markers *trade* labels if each
  wears the other's.
- A pair is *mirrored* if two of one performer's markers have traded labels, as the two sides of a
  wrist can. A *flip* is a stretch in which a pair is mirrored.
- A *mix-up* is a mistake whose wrong labels may change partway through. A *tangle* is several
  mistakes that overlap.
- A swap's *lead* is its reduction. That's *clear* if it's more than the tolerance times the number
  of frames in which the swap moves a measured position, and otherwise it's *slim*.

### What gets no swap

- **Where the distances would fit no better with the labels put right, there's no swap,** however
  plain the movement is. Nor is one looked for if the wrong labels put no distance outside the
  tolerance, unless they're in another swap or next to it. So if just the two sides of a wrist trade
  labels, the wrist stays mirrored. A borrowed label stays too, if a bend makes it fit as well as
  the right one.
- **Where the movement can't tell, a swap needs a clear lead.** That's so if each end of the swap is
  at an end of the take, or in a long gap. So a calibration that's a little stale doesn't mirror a
  whole take, but **a real mix-up with a slim lead stays as uploaded.** Of the swaps that the search
  finds there, the best fit is the one that's weighed. Traded heads may come back facing the wrong
  way or not at all. A marker that bends far from one long gap to the next, or for a whole take, may
  be given a hidden neighbor's label, and then only its own empty label is listed as a problem.
- A marker that changes course during a shorter gap can mislead the search in the same ways, and no
  problem need show it. So performers should preview the swaps next to gaps.

### Bends and strays

- Within the limits on this page, a marker that moves steadily under its own label keeps it, however
  long a bend lasts. A swap doesn't begin or end by breaking steady movement, unless one of its
  markers already jumps there, or it mends a distance that's too far off for a bend. Short of such a
  distance, a swap that leads into a mix-up isn't proposed if the mix-up's far end shows that one of
  its markers had the right label.
- Emptying a label hides its distances. That counts as mending one that's too far off for a bend
  only if most of that marker's distances were, and the marker at the other end is no more to blame.
- A marker that carries on under a borrowed label gets its own back, also while a bend keeps its
  distances outside the tolerance. If the movement shows both ends of the mistake, at most 600
  frames apart, the bend may even be deeper than five tolerances. Otherwise it may not, and the
  right label has to fit more than a tolerance better.
- A marker that falls off keeps its label, and its distances are listed as problems. It takes no
  other's, seen or hidden, and nor does a reflection. A stray can still be given a hidden marker's
  label whose distances it fits, if the movement can't tell them apart: it fell out of sight or fit
  that label all the way down, or it shows just once while the other is in a long gap or changes
  course. If a fallen marker really does trade labels, that may stay as uploaded.

### Traded performers

- Two performers who trade labels get them back, across dropped frames and hidden markers too. A few
  markers that changed course meanwhile are labeled by their distances, so a wrist may come back
  mirrored. If most did, the trade stays as uploaded.
- A trade also stays if two whole performers have traded for the whole take, or from one long gap to
  the next. Their wrong distances are then listed as problems, and a hand swap can mend them.
- A part of a body can stay traded if its distances are hidden for the whole trade. So can one
  that's calibrated by itself and fits either performer, such as a head, and then only its jumps are
  listed as problems.

### Mix-ups and mirrored pairs

- Where the distances fit several labelings, as they do for a headband that's turned around, the one
  that carries on the movement at the swap's ends is proposed. One end is enough.
- Where the wrong labels change partway through, each stretch gets its own swap, with the labeling
  that carries on the movement. One end of the whole mix-up is enough. A change can be missed if the
  markers that it moves are all hidden then, and change course meanwhile. So can a stretch of just a
  frame or two.
- The swaps seldom leave two of a performer's markers under each other's labels, if exchanging them
  back reduces the disagreement and carries on their movement. That holds within the tolerance too,
  and inside a swap that gains plenty from its other markers. If the movement shows only one end,
  and the exchange would take more markers from their uploaded labels than it gives back, it needs a
  clear lead, since the labels on the other side of that end may be the wrong ones. A pair can still
  be missed next to a long gap, or in a short stretch that no swap touches. **After a dense tangle,
  two markers of one foot can stay under each other's labels for hundreds of frames,** even where
  exchanging them has a clear lead.

### Short mistakes

- **A short mistake doesn't cost the steady frames around it their labels.** Its markers are
  followed through it, for up to 600 frames and eight labels. If they come back to the labels that
  they had, a swap next to it is judged as if they had never left. So a bend of up to five
  tolerances keeps its label to the end of the take, and a wrist with a slim lead stays as uploaded
  on both sides of ten mirrored frames. If they go anywhere but to the labels that the swap would
  give them, it has to mend a distance that no bend explains.
- That has limits, since a flip can look just like right labels next to a mistake. A slim lead can
  still mirror the other side of a flip that reaches a long gap, or is as long as the frames on both
  sides together, or reaches an end of the take and is a tenth as long as the rest. So it can if the
  take both begins and ends with a flip. A short mistake can also spread if a marker is hidden from
  it into the next one, or changes course while it's hidden.

## What's proved

These rules say how repairs are made, and not that they're the right ones. "Where the proofs stop",
below, has the limits that they share.

**Uploading**

- What an upload stores is the frames, labels and limits that were read from its request, with the
  repairs that were proposed for just those. It has 1 to 2,000,000 entries, with one in each frame
  for each label.
- Each proposed swap, made after those before it, reduces the disagreement by the amount that it
  states. That's checked for every swap that the search comes up with, and any other is dropped.
- Each gap within the limit that's left after those swaps gets exactly one fill, and nothing else
  gets any.
- A repair's `needs` are exactly the swaps that it builds on: the last one to touch each of its
  labels, or a label that's calibrated against one, in each of its frames. For a fill, two frames on
  each side count too.

**Swapping by hand**

- Each stored hand swap, made after all the swaps before it, reduces the disagreement by the amount
  that it states.
- It brings one fill for each gap within the limit that it leaves and disturbs, and no others. The
  swap and its fills have their `needs` by the rule above.
- No two of a take's repairs have the same number. A repair never changes while it's listed, and no
  number is used again.
- Only the latest hand swap is taken back, and not while it or one of its fills is flagged.

**Flagging**

- A repair remains if nobody has flagged it and all the swaps that it needs remain, and not
  otherwise. But a fill is also stopped by a remaining hand swap that replaces it, or by a flagged
  fill that has its label and any of its frames.
- Once a swap is flagged, no later swap that remains touches its labels in its frames.
- Whatever is flagged or taken back, each swap that remains still gives its whole reduction, and
  each fill that remains still has its gap. So the measured positions' total disagreement is never
  more than the upload's. A single pair or frame may still fit much worse.

**Exporting and previewing**

- An export is the take's own stored frames, cleaned by its own repairs, flags and limit. Those
  allow only one result, and a preview shows a stretch of it. The repairs that remain are all made,
  and no others are.
- In each cleaned frame, the positions that are marked as measured are exactly those that were
  uploaded for that frame. Every other position is marked as filled.
- A gap that's longer than the limit stays empty. Gaps are measured after the swaps that remain.
- Where a fill is flagged, nothing is filled under its label in its frames. The same goes for one
  that's held or replaced, unless a hand swap has left two fills there and the other one remains.
- No two of an export's labels are spelled alike, and each frame has one entry for each label.
- A supervisor can export a take once it's accepted, and not before. The crew and a take's
  performers can preview it from any of its frames, and nobody else can.

**Exporting as CSV**

- A CSV is written from the same export as the JSON. It reads back as the headings above, and then
  one line for each frame, with its number, its rounded time, and each of that export's positions to
  the last digit, under its own label.
- Every filled position is marked as filled, and no other is.
- Every line has as many cells as there are headings, and no two headings are alike. That relies on
  each frame having one entry for each label, which is checked on every call.

**Listing problems**

- The problems are looked for in the very frames that the take would export, for each of its
  calibrated pairs and each of its labels.
- A page has every problem from its start up to its `next`, once each and in order of first frame,
  and nothing else. Each has its whole run of frames, and its largest error.

**Every route**

- Only the crew changes a calibration, adds or deletes a take, or adds or takes back a hand swap.
  Only a supervisor accepts a take, or deletes one that's accepted. A take is deleted whole.
- Until a take is deleted, its frames and proposed repairs never change, and nobody can set or
  withdraw another's flag on it. Once it's accepted, its flags and hand swaps never change either.
- No route leaves a take without its frames, or with repairs that don't fit the rules above.

The first two of those are also checked on every write, apart from changes to a hand swap's fills.

### Where the proofs stop

- **A repair can keep every rule and still be wrong.** A swap may reduce the disagreement just by
  hiding a distance. That it spares a steady marker, or a fallen one, is only tested. Nothing is
  proved about how near a fill is to its marker. So preview the repairs.
- **A flag stays with its label, in its own take.** If a hand swap moves a gap to another label,
  it's filled there, even if its old fill is flagged. If the crew deletes a take and uploads it
  again, the new take has no flags.
- **It isn't proved that a request succeeds.** Any may run out of time or memory, or panic. So a
  very large take can be accepted, and then get 507 from its export.
- The proofs begin once an upload has been parsed, and end before a reply is written as JSON, or
  with the text of a CSV. They take the server library's word for how rows are stored. A new route
  that stored or sent frames would need claims of its own.
- Nothing checks that a stored take's repairs fit the rules. So for a take that was stored by an
  earlier version, what's said of its repairs is assumed. Every export and preview does check that
  each fill it makes lies in an empty gap within the limit, and gives 500 if one doesn't.

## What's only tested

- That the search finds the right swaps, and how close the fills come. A search that found nothing
  would keep every claim. The tests use simulated dancers, and no real capture data. Over 99.9% of
  their mislabeled entries are put right, and a fill of ten frames is within 5 mm, or 15 mm if its
  marker glitched two frames from the gap.
- Everything that's said above about movement, and that one mistake gets one swap. The tests draw
  borrowed labels with and without a bend, bends next to hidden markers and to other mistakes,
  traded heads and bodies, mix-ups of a wrist or a foot that change partway through, tangles of two
  feet, and slim leads. They also draw trades next to gaps, fallen markers, reflections, and short
  mistakes next to a stale calibration or a lasting bend.
- Which neighbors a fill trusts. The tests draw ones that stray, fall off and are hidden.
- That a fill which remains has the points that it would have been given without the swaps that
  don't.
- Reading a hand swap's frames and moves, which refusal it gets, and that a valid one is made. The
  order of its fills, a take's counts, and that a take with no flags has a fill in each short gap.
- Reading `over_mm`, `kind` and `from`, that problems are judged by the take's own tolerance, the
  order of those that start in one frame, and how the list describes each one.
- Matching labels with calibrations, and refusing one marker under two spellings of its performer's
  name. How the list of repairs describes each one, and reading and writing the JSON.
- That `format` chooses the export's format. A CSV's content type and line endings, and that no cell
  is quoted needlessly.
- That a flag is saved for the repair that was named, and who may flag it. Who may give a role or
  export, and who may see a calibration, a take's problems, or a take other than by its preview.
- That no reply tells a performer of another's calibration, or of a take that they aren't in. How
  long a reply takes isn't compared.
- That some long takes are staged in time, and that the CSV of one, or many previews at once, fit in
  memory.
- That a valid write is accepted, and what survives a race, a crash or a bad disk.

## The code

The code is in src/, and each file begins by saying what it's for.

- **The routes** are in the modules whose names end in `_routes`. They share `inputs` for reading a
  request, `views` for showing a take or a repair, and `whole_take` for the time, memory and turns
  that a large take needs. `access` says who may do what, and `state` has the stored data and its
  rules.
- **An upload** is checked by `upload`, and `new_take` makes the rows that are stored for it. `plan`
  puts its repairs together: `swap_search` finds the swaps, `fill` and `estimate` fill the gaps, and
  `dependency` works out what each repair needs.
- **The search** begins in `swap_search`, and `veto` says why it refuses a swap.
  - It measures with `skeleton`, which says how well a frame fits its distances, and `movement`,
    which says how steadily a marker moves. A `cut` is one end of a swap, and a `handover` is where
    a marker carries on under another label.
  - It guesses at the exchanges with `untangle`, from one frame's distances, and `swap_trace`, from
    the movement across a cut. `round_trip` finds a label that's taken and given back.
  - `swap_span` decides when a swap begins and ends, and `swap_chain` follows a mix-up from one
    stretch to the next. `mirror` turns back a pair that the swaps would leave mirrored.
  - The vetoes come from `bend`, `stray`, `lead`, and `detour`, which keeps a short mistake from
    spreading.
- **A hand swap** and its fills are worked out by `hand_swap`, and `listing` puts them together with
  the upload's repairs.
- **An export** has the repairs that `verdict` says remain, which `clean` makes. `promises` says
  what's true of any cleaned take, and the longer proofs are in src/proofs/. `problem` finds what's
  still wrong, and `sheet` writes a cleaned take as CSV.
- **The tests** of a module are next to it, and make their takes with `dancers` and `markers`. Those
  that run the whole server are in src/scenes/, by subject, and in src/main.tests. The scripts in
  test/ send the largest takes through the built program.

A change has to pass `stet prove --thorough`, and then `stet test --thorough --scripts`.
