# Notes

## Open questions

None.

## Rules that must always hold

1. Relabeling never moves, loses or invents a position that the cameras measured.
2. No label appears twice in a frame, and no heading twice in a CSV.
3. A filled position is always marked as filled, in a CSV too.
4. A gap that's longer than the take's limit stays empty, whatever is flagged or taken back.
5. A swap is proposed, or added by hand, only if it reduces the disagreement with the calibrated
   distances. Each one that remains still does, whatever is flagged or taken back.
6. A repair that a performer has flagged is never exported, under its own number or a new one, and
   nor is one that builds on it.
7. Only a supervisor accepts a take, and nothing is exported before that. Its export then never
   changes, to the last digit, however the search and the fills change.
8. A repair's number always means the same repair. A stored take keeps its repairs, however the
   search and the fills change.
9. The problems that are listed for a take are exactly those of its export.
10. The CSV and the JSON export agree on every position, to the last digit, under the same label and
    in the same frame. Every line of a CSV has as many cells as there are headings.
11. Within the limits in README.md, what goes wrong doesn't spread. A short mistake doesn't cost the
    right, steady frames around it their labels. A marker that falls off, or shows once in the wrong
    place, doesn't spoil a steady neighbor's label or fill.

## Other rules that a user would notice

### Members

- One server is one studio. Calibrate or promote a name only once its owner has said that it's
  theirs. Accounts aren't deleted.
- A member's name ignores case. One that looks like an email address can't be calibrated or given a
  role, since nothing confirms the address.
- A supervisor can't change their own role.
- A performer sees all of a take that they're in, including the others' markers and flags.

### Proposed swaps

- One mistake is one swap, from its first frame to its last, so that one flag stops it. That holds
  for a marker that borrowed a hidden one's label too. Mistakes that overlap may take more swaps.
- The swaps for the stretches of one mix-up don't build on each other. A flag on one leaves the
  others, which still give their own frames the right labels.
- A swap that would add more in jumps than it gains in distances isn't proposed, even next to empty
  entries.
- One swap makes up to 64 exchanges of two labels if the movement leads into it or out of it from
  labels that are right, and otherwise up to eight. Parts that aren't calibrated against each other
  get a swap each, but only those that have a distance outside the tolerance.
- The movement tells at a swap's end if one of its labels is seen on both sides of that end, or a
  marker carries on steadily from one of them to another, with at most 30 frames hidden in between.
- Labelings whose distances are all within the tolerance fit equally well. If a swap's two ends
  disagree on which carries on the movement, a mirrored stretch next to one of them settles it, and
  otherwise the earlier end counts for a little more.
- A swap's lead is weighed from its first frame to its last, across any long gaps. The stretches on
  both sides of a short mistake are weighed together, without its own frames. The lead also has to
  be clear if the movement shows just one of the swap's ends, and the take has under a tenth as many
  frames beyond that.
- Two labels that a larger swap simply exchanges need their own clear lead, if their movement can't
  tell at either end. Otherwise the swap leaves them out.
- A pair that a mix-up's own swaps would mirror throughout is put right in those swaps, so no flag
  can leave it mirrored. Any other is turned back by one more swap, if its two markers are
  calibrated against each other or against the same marker.
- Where two markers flip labels, the frames on either side could be the mirrored ones. A slim lead
  only counts for the side that ends in another flip, or else for the one whose exchange leaves more
  positions under their uploaded labels.
- A swap is put down to a stray, and isn't proposed, if two of these hold. No marker changes labels
  at either end, among its own and their neighbors. At an end where none does, it throws a marker
  off its course, or moves one that's a stray outside it too. Strays give it most of its lead, or
  are what makes that clear.

### Fills

- A fill keeps up its marker's speed at each end of the gap, unless that step looks like a glitch:
  it heads more than a tolerance a frame off the straight line, and doesn't keep the marker's
  distances.

### Reviewing and exporting

- A repair that's flagged by two performers stays flagged until both withdraw. Flagging it again
  replaces the reason, which has at most 1,000 bytes.
- A hand swap covers just the frames that were given, even if it moves nothing in some. Its moves
  spell each label exactly as the take does, and may come in any order. A faulty one gets 400 even
  if its take is accepted.
- Only a hand swap has a `by`, and its fills don't. Any of the crew may take it back.
- `over_mm` is 0 or more, with at most three decimals. Errors are rounded down to whole micrometers
  before they're compared with it, or with the tolerance.
- The `next` of a list of problems is a place in the take, and not a count. So mending earlier
  problems doesn't make the next page skip any.
- Previews, lists of repairs or problems, flags and hand swaps take turns if their takes together
  are larger than the largest one allowed. One take's hand swaps are made and taken back one at a
  time. A request that has waited two minutes for either gets 503.
- Accepting is final, never overrules a flag, and doesn't wait for a performer to have looked.
- An export's `format` is in lower case, and an empty one gets 400. A supervisor gets that 400 even
  if the take is missing or hasn't been accepted.
