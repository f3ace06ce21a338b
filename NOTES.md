# Notes

## Open questions

- **What is the limit on a gap?** The spec gives no number. The technician sets it for each take, in
  frames, and it's 10 if they don't.
- **May a supervisor overrule a flag, or reject a repair that nobody flagged?** The spec has them
  accept "the remaining ones", so they may do neither. They can leave the take unaccepted.
- **How long do performers have to flag?** Until the supervisor accepts the take, which is final.
  Nothing waits for a performer to have looked.

## Rules that must always hold

1. Relabeling never moves, loses or invents a position that the cameras measured.
2. No label appears twice in a frame.
3. A filled position is always marked as filled.
4. A gap that's longer than the take's limit stays empty.
5. A swap is proposed only if it reduces the disagreement with the calibrated distances.
6. A repair that a performer has flagged is never exported, and nor is one that builds on it.
7. Only a supervisor accepts a take, nothing is exported before that, and its export never changes.
