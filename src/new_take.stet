// Turns an upload into the rows that are stored for it.
import time
import ./capture { Capture, Limits }
import ./plan { Plan }
import ./state { Take }
import ./upload { Cast, Upload }

// All that's stored when a take is uploaded. Only `NewTake.new` can make one.
pub type NewTake {
  pub readonly staged: Take,
  pub readonly recorded: Capture,
  pub readonly proposed: Plan,
}
  claim @staged.goes_with(@recorded, @proposed)

// Proposes the take's repairs. It keeps the distances that it was staged with, so a later
// calibration doesn't change it.
pub fn NewTake.new(day: time.Date, sent: Upload, cast: Cast) -> NewTake {
  proved require sent.has_right_frames()
  claim result.is_as_sent(day, sent)
  claim result.recorded.links == cast.links and result.staged.performer_ids == cast.performer_ids
  claim plan.propose(
    result.recorded, sent.labels.size, result.staged.limits,
  ) returned result.proposed

  recorded = Capture { links: cast.links, frames: sent.frames }
  limits = Limits { max_gap: sent.max_gap, tolerance: sent.tolerance_mm }
  proposed = plan.propose(recorded, sent.labels.size, limits)
  staged = Take {
    day,
    name: sent.name,
    frames_per_second: sent.frames_per_second,
    frame_count: sent.frames.size,
    swap_count: proposed.swaps.size,
    fill_count: proposed.fills.size,
    limits,
    labels: sent.labels,
    performer_ids: cast.performer_ids,
  }

  NewTake { staged, recorded, proposed }
}

// ## The terms that claims use

spec fn NewTake.is_as_sent(self, day: time.Date, sent: Upload) -> Bool {
  @recorded.frames == sent.frames
    and @staged.labels == sent.labels
    and @staged.limits.max_gap == sent.max_gap
    and @staged.limits.tolerance == sent.tolerance_mm
    and @staged.name == sent.name
    and @staged.frames_per_second == sent.frames_per_second
    and @staged.day == day
}
