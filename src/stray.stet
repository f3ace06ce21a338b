// Keeps a stray from leading to a swap. That's a marker which has fallen off, or a reflection. Its
// distances are so far off that moving it, or a neighbor, can gain more than a real swap does.
import ./capture { Frame }
import ./cut { Cut }
import ./handover
import ./lead
import ./skeleton { Skeleton }
import ./swap { Exchange, Swap }

// Whether a stray may be all that speaks for the swap, so that it shouldn't be proposed.
//
// It takes two of three: no handover at either end, an odd end, and a lead that's due to strays. A
// real swap may have any one of them. In a tangle, it may also end at a neighbor's handover.
pub fn could_explain_swap(body: Skeleton, frames: [Frame], stretch: Swap) -> Bool {
  (labels, cuts) = (swap.labels_of(stretch.exchanges), Cut.ends_of(stretch))
  near = body.labels_near(labels)
  unexplained = cuts.filter(cut => not handover.happens_at(body, frames, near, cut))
  has_odd_end = unexplained.any(cut => labels.any(label => {
    is_thrown_off(body, frames, cut, stretch.exchanges, label)
      or stays_astray(body, frames, cut, label)
  }))

  if unexplained.size == cuts.size {
    has_odd_end or gives_lead(body, frames, stretch)
  } else {
    has_odd_end and gives_lead(body, frames, stretch)
  }
}

// Whether the label crosses the cut without a jump, and the exchanges would throw it off its
// course.
fn is_thrown_off(
  body: Skeleton,
  frames: [Frame],
  cut: Cut,
  exchanges: [Exchange],
  label: Size,
) -> Bool {
  cut.join(frames, label, label) is some(own)
    and not own.is_jump(body.tolerance)
    and cut.join(frames, label, swap.source_of(exchanges, label)) is some(swapped)
    and swapped.miss > own.miss + body.tolerance
}

// Whether the label's marker carries on across the cut, and is astray outside it too. It needn't be
// steady, since it may land or bounce there.
fn stays_astray(body: Skeleton, frames: [Frame], cut: Cut, label: Size) -> Bool {
  cut.join(frames, label, label) is some(own)
    and not own.is_jump(body.bend())
    and cut.reversed().nearest_frame(frames, frame => body.blame(frame, label) != 0) is some(at)
    and body.blame(frames[at], label) > 0
}

// Whether strays give the swap most of its lead, or are what makes that clear.
pub fn gives_lead(body: Skeleton, frames: [Frame], stretch: Swap) -> Bool {
  links = body.links_touching(swap.labels_of(stretch.exchanges))
  one_frame = Swap { ..stretch, start: 0, end: 1 }
  own_lead = frames[stretch.start..stretch.end].sum(frame => {
    var rest = copy frame
    for label in strays(body, frame, stretch.exchanges) { rest[label] = none }
    one_frame.reduction(links, [rest])
  })

  added = stretch.reduction(links, frames) - own_lead
  added > max(own_lead, 0) or (added > 0 and not lead.is_clear(body, frames, stretch, own_lead))
}

// The markers that are astray whether or not the exchanges are made, among those that they move and
// the neighbors that are more to blame.
fn strays(body: Skeleton, frame: Frame, exchanges: [Exchange]) -> List<Size> {
  after = swap.relabel(frame, exchanges)
  swap.labels_of(exchanges)
    .flat_map(moved => body.labels_near([moved]).filter(label => {
      label == moved or body.blame(frame, label) > body.blame(frame, moved)
    }))
    .filter(label => {
      body.blame(frame, label) > 0 and body.blame(after, swap.destination_of(exchanges, label)) >= 0
    })
}
