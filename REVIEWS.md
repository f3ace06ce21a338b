# Reviews

Bugs 1, 2, 3, 5 and 6 have been fixed. The owner keeps the other findings as built.

## 2027-01-08, of a2cb338

Four bugs, all seen in the built server. None breaks a claim. Below, t is the frame's number, and
uploads have 120 frames a second and the default limits unless it says otherwise.

### 1. When a marker falls off, a marker that's still on loses its label to it

Ann's calibration is shoulder–outer 303, upper–outer 151, wrist–outer 253, inner–outer 80,
upper–inner 180 and shoulder–upper 162. For 240 frames, `ann:shoulder` is at [0, 0, 1400],
`ann:upper` at [0, 60, 1250], `ann:outer` at [0, 40, 1100], `ann:inner` at [0, -40, 1100] and
`ann:wrist` at [250, 0, 1100]. From frame 20, outer drops to the floor: its z is
max(0, 1100 - (t - 20)² / 3), with the division rounded down. Every label is right.

- **Right:** no swap. Inner never moves, neither marker jumps at frame 28, and upper–inner fits in
  every frame. README.md does let a swap break steady movement to mend a distance that's five
  tolerances off, but this one only passes the fault to a good marker.
- **Seen:** a swap of inner and outer in frames 28 to 239. Both jump 82 mm, `ann:inner` is exported
  on the floor as measured, and upper–inner is up to 1,070 mm off. The crew can't undo it: the
  opposite hand swap gets 409 `no_reduction`, and only Ann can flag it.

The fallen marker can go to another performer too. Ann has head–neck 200, and Bo heel–toe 200. For
240 frames, `ann:neck` is at [0, 0, 1500], and `ann:head` falls from [0, 0, 1700] in the same way.
`bo:heel` is at [200, 0, 0], and `bo:toe` at [400, 0, 0], but null in frames 150 to 159. The toe
should be filled at [400, 0, 0]. Instead, a swap exports Ann's marker at [0, 0, 0] as Bo's measured
toe in frames 150 to 158.

In 100 simulated duets with right labels and one fallen marker, 9 got wrong swaps, which relabeled
8 to 584 right entries each. With no fallen marker, none did.

### 2. One stray sighting of a hidden neighbor throws a fill far off

Ann has elbow–wrist 250. For 31 frames, `ann:elbow` is at [0, t, 0] and `ann:wrist` at [250, t, 0].
The wrist is null in frames 14 to 16. The elbow is null in 3 to 27, except for a reflection at
[2000, 15, 0] in frame 15.

- **Right:** the wrist is filled at [250, 15, 0] in frame 15. It moves in a straight line on both
  sides of its gap, and that's the fill that it gets without the reflection.
- **Seen:** [250, 14, 0], **[1750, 15, 0]** and [250, 16, 0], so it goes 1.5 m and back in two
  frames. The problems list the wrist's jump, but not the stray elbow.

Good neighbors don't prevent it. On a whole body, a finger that showed once, 500 mm out of place,
put the wrist's fill 303 to 470 mm off in 30 takes of 30. Without that sighting it was within 3 mm.

### 3. A label that's borrowed for ten frames of a bend is spread to the rest of the take

Ann has hip–knee 400 and hip–thigh 340. For 600 frames, `ann:hip` is at [0, t, 0], `ann:knee` is at
[0, t, 400 - min(t, 50)], and `ann:thigh` is null. In frames 60 to 69 alone, the knee's position is
uploaded under `ann:thigh`, and `ann:knee` is null.

- **Right:** frames 70 to 599 keep their labels. The marker is the knee from frame 0, and "a marker
  that moves steadily under its own label keeps it, however long a bend lasts" (NOTES.md). At worst
  the ten borrowed frames stay as uploaded, as README.md allows.
- **Seen:** a swap of knee and thigh in frames 70 to 599. Those 530 right positions are exported as
  the thigh, and the knee is empty from frame 60 on. There's no swap if the label isn't borrowed, or
  if the bend ends before the take does.

### 4. With 1 GB, hand swaps can leave a take that can't be read or deleted

This takes an extreme upload. Run with `STET_MEMORY=1G`. Ann has m0–m1, m1–m2, … m98–m99, each 100.
Upload 19,999 frames with `tolerance_mm` 10000. Odd frames are all null, and even ones have marker i
at [100 i, 0, 0], but with the labels of 1 and 2, 11 and 12, 21 and 22, and 31 and 32 traded. Add
four hand swaps over all frames, each of which reverses the chain and mends one pair. Accept it.

- **Right:** a hand swap that the server has no room for is refused, as README.md says the third is.
  A supervisor can delete the take in any case.
- **Seen:** all four get 201, and accepting gets 200. The list of repairs and both exports get 507,
  and so does `DELETE /takes/:id`, even after a restart. With more memory, the JSON export and the
  deletion work.

### For the owner to decide

README.md or NOTES.md names most of these gaps. Each was tried, and could hurt a user.

- **Should a technician be able to delete a take that has flags?** They can, and uploading it again,
  as NOTES.md advises for a new calibration, brings the flagged repairs back as `remains`. Nothing
  tells the performer or the supervisor.
- **A flagged fill can come back under another label.** Ann flagged a fill of `ann:inner`. A hand
  swap moved the gap to `ann:outer`, and the same hidden marker was exported as filled.
- **A wrist whose sides fit equally well can't be put right.** Traded for ten frames, it's listed as
  jumps, but it gets no swap, and a hand swap gets `no_reduction`.
- **Some wrong labels pass without a swap or a distance or jump problem.** A wrist that's mirrored
  for a whole take, with a slim lead, has none. Nor has a wrist with right labels that turned over
  in a 20-frame gap and came back bent by 22 mm, which a swap then mirrored. A knee that's bent by
  60 mm throughout is given its hidden thigh's label, and only the empty knee is listed.
- **Performers who have each other's labels for a whole take get no swap.** Problems are listed.
- **Hiding a distance counts as a reduction.** A hand swap that gave Ann's wrist, 1 mm off its
  calibration, to another performer's empty label got 201.
- **A CSV heading can be a formula.** Anyone can join under any free name. Once `=1+1` is
  calibrated, its take's CSV has the heading `=1+1:e.x`.
- **A take that can't be exported can be accepted.** With eight million fills, both exports got 507
  with no memory limit set, and the hand swaps could no longer be taken back.
- **1 GB isn't always enough.** Of four of the largest exports at once, three got 503 or 507, in
  either format. One upload by itself got 507: one label over 2,000,000 frames, every other one
  null, and the rest [-99999.999, -99999.999, -99999.999].

### Tried, and found nothing

- 5,300 random takes with 3,900 hand swaps, and with flags, withdrawals and take-backs. Their
  reductions, previews, problems, JSON and CSV all matched a separate model.
- Odd names and markers in a CSV (quotes, line breaks, NUL, a byte order mark, `x.filled`), odd
  numbers, ties in the times, extreme rates, and faulty queries.
- Strangers and other performers on a take's routes, one upload sent six times at once under one
  key, flags that race with accepting, and killing the server during uploads.
- The largest takes with 2, 100 and 1,000 labels, with 1 GB. The CSV was the same after a restart.
- Simulated duets with gaps and swaps, at 30 to 120 frames a second. No right label was changed, and
  over 99% of the wrong ones were put right. No real capture data was tried.
- Staging 20,000 frames with fallen markers, zeros for hidden ones, wrong units or a 1 mm tolerance.
  Each took under 25 s.

Takes that were stored by an earlier version weren't tried.

## 2027-01-08, of 4e303d6

A second review of the same code, which looked where the first didn't. Three more bugs, all seen in
the built server. None breaks a claim. The conventions are as above.

### 5. With a stale calibration, ten wrong frames get a wrist mirrored for the whole take

Ann's calibration is elbow–inner 229, elbow–outer 235 and inner–outer 135. For 600 frames,
`ann:elbow` is at [0, t, 0], `ann:inner` at [-70, t, 240] and `ann:outer` at [63, t, 216], so the
mirror image leads by 12 mm a frame. Bo's same three distances are 300, 375 and 202, and his markers
are at [1000, t, 0], [916, t, 288] and [1105, t, 360]. In frames 300 to 309 alone, each of Ann's
labels is traded with Bo's of the same name.

- **Right:** one swap in frames 300 to 309, which gives each marker its own label. The other frames
  are right and steady, and they get no swap without the trade. README.md says that "a calibration
  that's a little stale doesn't mirror a whole take". It also asks for a clear lead, of over 20 mm a
  frame, where the movement shows one end and a pair would lose its uploaded labels.
- **Seen:** three swaps, in frames 0 to 299, 300 to 309 and 310 to 599, which export Ann's inner and
  outer under each other's labels in **all 600 frames**. The upload had 60 wrong entries, and the
  export has 1,200. **No problem is listed.** The opposite hand swap gets 409 `no_reduction`. If Ann
  flags the first and last swaps, her wrist is still mirrored in the middle one.

Trading just `ann:inner` and `ann:outer` in those ten frames also gets the other 590 mirrored. In
one simulated duet of 30, a ten-frame trade of two bodies got a head mirrored for the whole take.

### 6. A short gap keeps two performers who trade labels from getting them back

The labels are `ann:m0` to `ann:m9`, and then `bo:m0` to `bo:m9`. Each marker is calibrated against
the next, at 100 for Ann and 150 for Bo. For 60 frames, Ann's marker i is at [100 i, t, 0], and Bo's
at [150 i, t, 2000]. Either of these uploads shows it:

1. Frame 19 is all null, and the two have each other's labels from frame 20 on.
2. They have each other's labels in frames 20 to 29, and Ann's marker 3 is hidden in those frames,
   so `bo:m3` is null there.

- **Right:** one swap gives them back, as it does if nothing is hidden. NOTES.md promises that
  "unless they've traded for the whole take, or from one long gap to the next", and README.md says
  that movement is followed across 30 hidden frames. The reductions are 36,000 and 8,000 mm.
- **Seen:** no swap, so each is exported as the other. In the first upload, frame 19 is also filled
  between the two bodies, with `ann:m0` at [0, 19, 1000]. Problems are listed, and a hand swap of 20
  moves mends either take.

In 30 simulated duets with 49 markers a body, a trade after one dropped frame was left in 11. A
ten-frame trade among ordinary gaps was left in 4. With nothing hidden, neither was ever left.

### 7. With a stale calibration, a long take takes minutes to stage, or can't be uploaded

Ann has bug 5's calibration. `ann:elbow` is at [0, 0, 0], `ann:inner` at [-70, 0, 240] and
`ann:outer` at [63, 0, 216]. Elbow and inner are traded in frames 100 to 109, 300 to 309, and so on,
every 200 frames.

- **Right:** a few seconds. README.md gives 20 s for 2,000,000 entries with many distances past the
  tolerance. With elbow–inner 250 and elbow–outer 225, the two longest uploads below take 2 s each.
- **Seen:** 12 s for 54,000 frames, 45 s for 108,000, and **167 s** for 216,000, which is half an
  hour and a third of the size limit. With 360,000 frames, the upload gets **503** "it can't be done
  now" after five minutes, and isn't stored.

It needs a long take with few labels. Stale duets of 20,000 frames and 98 labels took under 30 s.

### For the owner to decide

- **Should a part of a body be given back with the rest, even if it's within the tolerance?** Ann
  has head–neck 200 and heel–toe 200, and Bo has 210 and 260. They stand 1 m apart, and trade all
  their labels from frame 20 on. Only the feet are given back, so each is exported with the other's
  head, and just jumps in frames 20 and 21 are listed. README.md allows that, though NOTES.md says
  that such parts "get a swap each". With heads, trunks, hips and legs calibrated separately, 20 of
  30 simulated trades were only partly undone.
- **Should a password be changeable?** No route changes one or disables an account, and a restart
  with a new `SUPERVISOR_PASSWORD` leaves the old one working. A performer who forgets theirs can't
  flag their stored takes, and nobody can flag for them.

### Tried, and found nothing

- Twelve takes with flags, half of them accepted, that were stored by the first version (9d0a64f).
  After a kill and an upgrade, their repairs, previews and exports were the same, and their problems
  and CSVs could be read.
- A journal that was cut short, damaged or removed, and a second server on the same data. The server
  refused to start each time, and said why.
- A day of 40 takes of nearly the largest size, with 1 GB. All were uploaded, and after a kill all
  were accepted, exported and deleted.
- A login, an upload, a preview and a flag during seven slow uploads. Each took under a second. A
  technician who was demoted during their upload got 403.
- Names with a colon, a space, `%`, `+`, `?` or letters outside ASCII, in paths and labels, and huge
  numbers in queries.
- Simulated duets in which markers trade labels for good where the two pass, one's legs or feet are
  traded, or one enters late. Stray, frozen and doubled sightings were tried too. No right label was
  changed, though those sightings put some fills up to 364 mm off, much as in bug 2.

No real capture data was tried.
