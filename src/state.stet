// The stored data, and the rules that every change to it has to follow.
part proofs/state

import error
import time
import server/saved_state { Tx }
import server/store
import ./access
import ./calibration { Calibration }
import ./capture { Capture, Labels, Limits, have_width }
import ./clean { CleanFrame, is_cleaned }
import ./hand_swap { Basis, Draft, HandSwap, HandSwaps, are_right_after, as_listed }
import ./listing { ListedFill, ListedSwap, Listing, are_fills_of, are_swaps_of, as_found }
import ./new_take { NewTake }
import ./plan { Plan }
import ./upload { FrameRate, TakeName }
import ./verdict { Verdict, Verdicts }

pub data Take {
  day: time.Date,
  name: TakeName,
  frames_per_second: FrameRate,
  frame_count: Size,
  swap_count: Size,  // These two count only what was proposed for the upload.
  fill_count: Size,
  limits: Limits,
  labels: Labels,
  performer_ids: List<Text>,  // who wears each label's marker
}

pub type Reason = Text where it.size <= 1_000
pub data Flag { performer: Text, reason: Reason }  // `performer` is a name.

pub data Acceptance { supervisor: Text, at: Moment }  // `supervisor` is a name.

pub data TakeIndexes { day: store.Index<time.Date> }

pub TakeIndexes is store.Indexes<Text, Take> {
  fn add_keys(edit self, _id: Text, row: Take) { @day.add(row.day) }
}

pub type State {
  pub calibrations: store.Table<Text, Calibration> = store.Table(),  // by the performer's id

  // These are by the take's id. Its frames and its repairs are large, so they stay on disk.
  pub takes: store.Table<Text, Take, store.InMemory, TakeIndexes> = store.Table(),
  pub captures: store.Table<Text, Capture, store.OnDisk> = store.Table(),
  pub plans: store.Table<Text, Plan, store.OnDisk> = store.Table(),
  pub acceptances: store.Table<Text, Acceptance> = store.Table(),

  // A take has a row in the first once it has had a hand swap. The second is by the take's id and a
  // hand swap's number.
  pub hand_swaps: store.Table<Text, HandSwaps> = store.Table(),
  pub hand_fills: store.Table<(Text, Int), List<ListedFill>, store.OnDisk> = store.Table(),

  // By the take's id, the repair's number and the performer's id.
  pub flags: store.Table<(Text, Int, Text), Flag> = store.Table(),
}

pub State is store.Tables

pub const database = saved_state.Database<State>.new()

pub fn State.capture_of(self, id: Str) -> Capture {
  claim @captures.row(id) == some(result)

  @captures.get(id) else panic("each take has a capture")
}

pub fn State.plan_of(self, id: Str) -> Plan {
  claim @plans.row(id) == some(result)

  @plans.get(id) else panic("each take has a plan")
}

pub fn State.hand_swaps_of(self, id: Str, staged: Take) -> HandSwaps {
  @hand_swaps.get(id)
    else HandSwaps { listed: [], next_number: staged.swap_count + staged.fill_count }
}

pub fn State.has_repair(self, id: Str, staged: Take, number: Size) -> Bool {
  number < staged.swap_count + staged.fill_count
    or @hand_swaps_of(id, staged).listed.any(made => made.has_number(number))
}

pub fn State.listing_of(self, id: Str) -> Listing {
  claim @is_listing(id, result)

  var repairs = Listing(@plan_of(id))
  by_hand = @hand_swaps.get(id) else return repairs
  for done, made in by_hand.listed {
    invariant @is_listing_with(id, repairs.swaps, repairs.fills, by_hand.listed[..done])

    fills = @hand_fills.get((id, made.swap.number)) else panic("each hand swap has its fills")
    repairs.add(made.swap, fills)
  }

  repairs
}

// What the take's next hand swap is worked out from.
pub fn State.basis_of(self, id: Str) -> Basis {
  staged = error.found(@takes.get(id))
  by_hand = @hand_swaps_of(id, staged)
  Basis {
    recorded: @capture_of(id),
    label_count: staged.labels.size,
    limits: staged.limits,
    swaps: listing.swaps_of(@plan_of(id)) + by_hand.listed.map(made => made.swap),
    number: by_hand.next_number,
  }
}

// The numbers of the take's repairs that have a flag.
fn State.flagged_in(self, id: Str) -> Set<Int> {
  claim every number: Int { result.has(number) == @is_flagged(id, number) }

  keys = @flags.all().under(id).keys()
  prove every key in keys { key.0 == id and @flags.row(key) is not none }
  prove every key in keys { @is_flagged(id, key.1) }
  Set.of(keys.map(((_, number, _)) => number))
}

// Whether the hand swap or one of its fills is flagged.
fn State.has_flag_on(self, id: Str, made: HandSwap) -> Bool {
  claim result == any number: Int { made.has_number(number) and @is_flagged(id, number) }

  @flagged_in(id).any(number => made.has_number(number))
}

// A verdict for each of the take's repairs.
pub fn State.verdicts(self, id: Str, repairs: Listing) -> Verdicts {
  proved require @is_listing(id, repairs)
  claim @are_verdicts(id, repairs, result)

  verdict.decide(repairs, @flagged_in(id))
}

// The take's frames, with the repairs that remain made to them.
pub fn State.cleaned(self, id: Str, recorded: Capture, limits: Limits) -> List<CleanFrame> {
  proved require @captures.row(id) == some(recorded)
  proved require @takes.row(id) is some(staged) and staged.limits == limits
  claim @is_cleaned(id, result)

  repairs = @listing_of(id)
  clean.clean(recorded.frames, repairs, @verdicts(id, repairs), limits.max_gap)
}

pub fn State.check_still_open(self, id: Str) {
  if @acceptances.has(id) {
    fail error.conflict("this take has already been accepted", code: "accepted")
  }
}

pub fn State.add_take(edit self, id: Str, new: NewTake) {
  claim @takes.row(id) == some(new.staged)
  claim @captures.row(id) == some(new.recorded) and @plans.row(id) == some(new.proposed)

  @takes.insert(id, new.staged)
  @captures.insert(id, new.recorded)
  @plans.insert(id, new.proposed)
}

pub fn State.add_hand_swap(edit self, id: Str, draft: Draft) {
  staged = error.found(@takes.get(id))
  @check_still_open(id)

  // The route's lock ensures this. Testing it lets the proof of `State.is_valid` rely on the draft.
  if @basis_of(id) != draft.basis { panic("a take's hand swaps are changed one at a time") }

  verdicts = verdict.decide_swaps(draft.basis.swaps, @flagged_in(id))
  if draft.swap.needs.any(index => verdicts[index] is not :remains) {
    fail error.conflict("this would build on a swap that doesn't remain", code: "held")
  }

  if draft.swap.found.reduction <= 0 {
    fail error.conflict("this wouldn't reduce the disagreement", code: "no_reduction")
  }

  added = HandSwap { swap: draft.swap, fill_count: draft.fills.size }
  listed = @hand_swaps_of(id, staged).listed + [added]
  @hand_swaps.put(id, HandSwaps { listed, next_number: added.end() })
  @hand_fills.insert((id, added.swap.number), draft.fills)
}

pub fn State.take_back(edit self, id: Str, number: Size) {
  by_hand = @hand_swaps_of(id, error.found(@takes.get(id)))
  index = error.found(by_hand.listed.find_where(made => made.swap.number == number))
  @check_still_open(id)
  if index < by_hand.listed.size - 1 {
    fail error.conflict("a later hand swap has to be taken back first", code: "not_latest")
  }

  if @has_flag_on(id, by_hand.listed[index]) {
    fail error.conflict("this swap or one of its fills is flagged", code: "flagged")
  }

  @hand_swaps.put(id, HandSwaps { ..by_hand, listed: by_hand.listed[..index] })
  @hand_fills.remove((id, number))
}

pub fn State.remove_take(edit self, id: Str) {
  @takes.remove(id)
  @captures.remove(id)
  @plans.remove(id)
  @acceptances.remove(id)
  @hand_swaps.remove(id)
  _ = @hand_fills.remove_range(:under(id))
  _ = @flags.remove_range(:under(id))
}

pub State is saved_state.Stored {
  keeps_members = true

  fn rules(before: State, after: State, edit tx: Tx) {
    // A new table won't compile until it's listed here.
    State { calibrations, takes, captures, plans, acceptances, hand_swaps, hand_fills, flags } =
      after
    is_crew = tx.role >= access.technician_rank
    is_supervisor = tx.role >= access.supervisor_rank

    crew_calibrates = calibrations.all_changes(before.calibrations, (_, _, _) => is_crew)
    kept_crew_calibrates = tx.keeps_rule("only the crew changes a calibration", crew_calibrates)
    proved require kept_crew_calibrates

    crew_uploads = takes.all_changes(before.takes, (_, _, _) => is_crew)
    kept_crew_uploads = tx.keeps_rule("only the crew adds or deletes a take", crew_uploads)
    proved require kept_crew_uploads

    // So a repair's number always means what the person who reviewed it saw.
    take_is_fixed = takes.all_changes(before.takes, (id, _, _) => comes_or_goes(before, after, id))
      and captures.all_changes(before.captures, (id, _, _) => comes_or_goes(before, after, id))
      and plans.all_changes(before.plans, (id, _, _) => comes_or_goes(before, after, id))
    kept_take_is_fixed =
      tx.keeps_rule("a take, its frames and its proposed repairs never change", take_is_fixed)
    proved require kept_take_is_fixed

    crew_swaps = hand_swaps.all_changes(before.hand_swaps, (id, _, _) => {
      is_crew and not acceptances.has(id)
    })

    kept_crew_swaps =
      tx.keeps_rule("only the crew swaps by hand, until a take is accepted", crew_swaps)
    proved require kept_crew_swaps

    numbers_are_kept = hand_swaps.all_changes(before.hand_swaps, (id, _, now) => {
      staged = takes.get(id) else return now is none
      earlier = before.hand_swaps_of(id, staged)
      now is some(by_hand) and (by_hand.adds_one_to(earlier) or by_hand.takes_one_from(earlier))
    })

    kept_numbers_are_kept =
      tx.keeps_rule("a hand swap never changes, and no number is reused", numbers_are_kept)
    proved require kept_numbers_are_kept

    // Otherwise the same swap could be made again, without the flag.
    flagged_stay = hand_swaps.all_changes(before.hand_swaps, (id, earlier, now) => {
      (some(was), some(by_hand)) = (earlier, now) else return true
      gone = was.listed.get(by_hand.listed.size) else return true
      not before.has_flag_on(id, gone)
    })

    kept_flagged_stay = tx.keeps_rule("a flagged repair isn't taken back", flagged_stay)
    proved require kept_flagged_stay

    // Only a supervisor can remove an acceptance, so this keeps others from deleting its take.
    deleted_whole = takes.all_changes(before.takes, (id, _, now) => {
      if now is not none { return true }
      not (captures.has(id) or plans.has(id) or acceptances.has(id) or hand_swaps.has(id))
        and hand_fills.count_under(id) == 0
        and flags.count_under(id) == 0
    })

    kept_deleted_whole = tx.keeps_rule("a take is deleted whole", deleted_whole)
    proved require kept_deleted_whole

    // This rule and the next let a deleted take's flags go with it.
    own_flags = flags.all_changes(before.flags, ((id, _, performer_id), _, flag) => {
      staged = takes.get(id) else return flag is none
      performer_id == tx.user_id and staged.performer_ids.has(performer_id)
    })

    kept_own_flags = tx.keeps_rule(
      "a flag is set or withdrawn only by its performer, in their own take",
      own_flags,
    )
    proved require kept_own_flags

    flags_freeze = flags.all_changes(before.flags, ((id, _, _), _, _) => not acceptances.has(id))
    kept_flags_freeze = tx.keeps_rule("an accepted take's flags never change", flags_freeze)
    proved require kept_flags_freeze

    accepted_once = acceptances.all_changes(before.acceptances, (id, earlier, now) => {
      is_supervisor and if takes.has(id) { earlier is none } else { now is none }
    })

    kept_accepted_once =
      tx.keeps_rule("only a supervisor accepts a take, and that's final", accepted_once)
    proved require kept_accepted_once

    // These are only proved. Testing them would mean staging each take twice, and reading all of a
    // take's fills to delete it.
    if not tx.skips_proof {
      proved require if before.is_valid() { after.is_valid() }
      proved require if before.is_valid() { fills_come_and_go_with_swaps(before, after) }
    }
  }
}

// Whether the change adds or deletes this take.
fn comes_or_goes(before: State, after: State, id: Str) -> Bool {
  before.takes.has(id) != after.takes.has(id)
}

// ## The terms that claims use

// Each take has its frames, and repairs that are right for them. Nothing is kept for any other id.
pub spec fn State.is_valid(self) -> Bool {
  every id: Text {
    if @takes.row(id) is some(staged) {
      @captures.row(id) is some(recorded)
        and @plans.row(id) is some(proposed)
        and staged.goes_with(recorded, proposed)
        and @has_right_hand_swaps(id, recorded, proposed, staged.limits.max_gap)
    } else {
      @captures.row(id) is none
        and @plans.row(id) is none
        and @acceptances.row(id) is none
        and @hand_swaps.row(id) is none
        and (every number: Int { @hand_fills.row((id, number)) is none })
        and every number: Int { not @is_flagged(id, number) }
    }
  }
}

// The row describes these frames and repairs, and the repairs are right for the frames.
pub spec fn Take.goes_with(self, recorded: Capture, proposed: Plan) -> Bool {
  @frame_count == recorded.frames.size
    and have_width(recorded.frames, @labels.size)
    and @swap_count == proposed.swaps.size
    and @fill_count == proposed.fills.size
    and proposed.is_right_for(recorded, @limits.max_gap)
}

// Each hand swap reduces the disagreement, and is stored with the fills that are right for it.
spec fn State.has_right_hand_swaps(
  self,
  id: Str,
  recorded: Capture,
  proposed: Plan,
  max_gap: Size,
) -> Bool {
  by_hand = @listed_by_hand(id)
  (if @hand_swaps.row(id) is some(row) { row.are_numbered_from(proposed.needs.size) })
    and (every number: Int {
      if @hand_fills.row((id, number)) is not none { @has_hand_swap(id, number) }
    })
    and every index, made in by_hand {
      earlier = proposed.swaps + as_found(as_listed(by_hand[..index]))
      made.swap.found.reduction > 0
        and @hand_fills.row((id, made.swap.number)) is some(fills)
        and made.fill_count == fills.size
        and are_right_after(earlier, made.swap, fills, recorded, max_gap)
    }
}

spec fn State.listed_by_hand(self, id: Str) -> [HandSwap] {
  if @hand_swaps.row(id) is some(by_hand) { by_hand.listed } else { [] }
}

// The fills that came with these hand swaps.
spec fn State.fills_with(self, id: Str, by_hand: [HandSwap]) -> [ListedFill] {
  last = by_hand.last() else return []
  fills = @hand_fills.row((id, last.swap.number)) else []
  @fills_with(id, by_hand[..by_hand.size - 1]) + fills
}

spec fn State.has_hand_swap(self, id: Str, number: Int) -> Bool {
  any made in @listed_by_hand(id) { made.swap.number == number }
}

// A hand swap's fills don't change while it's listed.
spec fn fills_come_and_go_with_swaps(before: State, after: State) -> Bool {
  every id: Text, number: Int {
    after.hand_fills.row((id, number)) == before.hand_fills.row((id, number))
      or after.has_hand_swap(id, number) != before.has_hand_swap(id, number)
  }
}

// Whether any performer has flagged this repair of this take.
pub spec fn State.is_flagged(self, id: Str, number: Int) -> Bool {
  any performer_id: Text { @flags.row((id, number, performer_id)) is not none }
}

// These are the take's own repairs: those of its upload, and then those of its hand swaps.
pub spec fn State.is_listing(self, id: Str, repairs: Listing) -> Bool {
  @is_listing_with(id, repairs.swaps, repairs.fills, @listed_by_hand(id))
}

spec fn State.is_listing_with(
  self,
  id: Str,
  swaps: [ListedSwap],
  fills: [ListedFill],
  by_hand: [HandSwap],
) -> Bool {
  @plans.row(id) is some(proposed)
    and proposed.swaps.size <= swaps.size
    and proposed.fills.size <= fills.size
    and are_swaps_of(swaps[..proposed.swaps.size], proposed)
    and are_fills_of(fills[..proposed.fills.size], proposed)
    and swaps[proposed.swaps.size..] == as_listed(by_hand)
    and fills[proposed.fills.size..] == @fills_with(id, by_hand)
}

// These are the verdicts that the take's own flags give those repairs.
pub spec fn State.are_verdicts(self, id: Str, repairs: Listing, verdicts: Verdicts) -> Bool {
  verdicts.follow_from_flags(repairs)
    and (every index, listed in repairs.swaps {
      (verdicts.of_swaps[index] is :flagged) == @is_flagged(id, listed.number)
    })
    and every index, listed in repairs.fills {
      (verdicts.of_fills[index] is :flagged) == @is_flagged(id, listed.number)
    }
}

// These are the take's own frames, cleaned by its own repairs, flags and limit.
pub spec fn State.is_cleaned(self, id: Str, frames: [CleanFrame]) -> Bool {
  @takes.row(id) is some(staged)
    and @captures.row(id) is some(recorded)
    and any repairs: Listing, verdicts: Verdicts {
      @is_listing(id, repairs)
        and @are_verdicts(id, repairs, verdicts)
        and is_cleaned(frames, recorded.frames, repairs, verdicts, staged.limits.max_gap)
    }
}
