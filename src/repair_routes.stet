// The routes by which people review a take's repairs.
import error
import json { Json }
import server/http { Request, Response, SignedIn }
import server/verbs { Verbs }
import ./access
import ./capture { Frame }
import ./clean { CleanFrame }
import ./geometry { Millimeters }
import ./inputs { PageSize, refusal }
import ./listing { ListedFill, ListedSwap }
import ./state { database, Flag, Reason, State, Take }
import ./swap { Exchange }
import ./verdict { Verdict }
import ./whole_take

pub fn add_routes(edit router: http.Router<Text>) {
  router.with(whole_take.options, group => {
    group.read("GET /takes/:id/repairs", list)
    group.read("GET /takes/:id/preview", preview)
    group.write("PUT /takes/:id/repairs/:number/flag", flag)
  })

  router.write("DELETE /takes/:id/repairs/:number/flag", withdraw_flag)
}

// The marker that has the label `from` is given the label `to`.
pub data Move { from: Text, to: Text }

pub data SwapView {
  first_frame: Int,
  last_frame: Int,
  moves: List<Move>,
  reduction_mm: Millimeters,
}

pub data FillView { first_frame: Int, last_frame: Int, label: Text }

pub data FlagView { performer: Text, reason: Text }

// It has either a swap or a fill. Only a hand swap has `by`.
pub data RepairView is Json {
  number: Size,
  status: Verdict = :remains,
  by: Text? = none,
  swap: SwapView? = none,
  fill: FillView? = none,
  needs: List<Size>,
  flags: List<FlagView> = [],
}

// `swaps` has the swaps before it, and may have more.
pub fn describe_swap(listed: ListedSwap, swaps: [ListedSwap], labels: [Text]) -> RepairView {
  RepairView {
    number: listed.number,
    by: listed.by,
    swap: SwapView {
      first_frame: listed.found.swap.start,
      last_frame: listed.found.swap.end - 1,
      moves: moves(labels, listed.found.swap.exchanges),
      reduction_mm: Millimeters.units(listed.found.reduction),
    },
    needs: listed.needs.map(index => swaps[index].number),
  }
}

fn describe_fill(listed: ListedFill, swaps: [ListedSwap], labels: [Text]) -> RepairView {
  RepairView {
    number: listed.number,
    fill: FillView {
      first_frame: listed.filled.start,
      last_frame: listed.filled.end() - 1,
      label: labels[listed.filled.label],
    },
    needs: listed.needs.map(index => swaps[index].number),
  }
}

fn moves(labels: [Text], exchanges: [Exchange]) -> List<Move> {
  var sources = List.filled_by(labels.size, label => label)
  for exchange in exchanges { sources.swap(exchange.a, exchange.b) }
  swap.labels_of(exchanges)
    .sorted()
    .map(label => Move { from: labels[sources[label]], to: labels[label] })
}

// `from` is a repair's number. `mine` keeps just the repairs that the caller could flag.
data Wanted is http.Query {
  from: Size = 0,
  limit: PageSize = 50,
  status: Verdict? = none,
  mine: Bool = false,
}

data RepairsPage { repairs: List<RepairView>, next: Size? }
RepairsPage is Json { writes_null = true }

fn list(caller: SignedIn<Text>, request: Request, id: Str, wanted: Wanted) -> RepairsPage {
  whole_take.in_turn_if_visible(caller, id, () => database.read(request, state => {
    staged = access.find_take(state, caller, id)
    listed = state.listing_of(id)
    verdicts = state.verdicts(id, listed)
    var repairs = List<RepairView>()
    for (number, place) in listed.places() {
      status = verdicts.at(place)
      if number < wanted.from or (wanted.status is some(only) and status != only) { continue }
      if wanted.mine and not access.wears_any(staged, caller.id, listed.labels_at(place)) {
        continue
      }

      if repairs.size == wanted.limit { return RepairsPage { repairs, next: number } }

      flags = state.flags.all()
        .under((id, number))
        .values()
        .map(it => FlagView { performer: it.performer, reason: it.reason })
      view = match place {
        :swap(index) => describe_swap(listed.swaps[index], listed.swaps, staged.labels)
        :fill(index) => describe_fill(listed.fills[index], listed.swaps, staged.labels)
      }

      repairs.push(RepairView { ..view, status, flags })
    }

    RepairsPage { repairs, next: none }
  }))
}

type FrameCount = Int where 1 <= it <= 600
data Window is http.Query { first_frame: Size = 0, count: FrameCount = 120 }

data Preview is Json {
  labels: List<Text>,
  first_frame: Size,
  uploaded: List<Frame>,
  repaired: List<CleanFrame>,
}

// Shows a stretch of the take before and after the repairs that remain, so that a performer can see
// what they do to a movement.
fn preview(caller: SignedIn<Text>, request: Request, id: Str, window: Window) -> Response {
  claim before http.json_of<Preview>(_, sent) { preview_of(_, caller, id, window) returned sent }

  whole_take.in_turn_if_visible(caller, id, () => {
    database.read(request, state => http.json_of(200, preview_of(state, caller, id, window)))
  })
}

fn preview_of(state: State, caller: SignedIn<Text>, id: Str, window: Window) -> Preview {
  claim succeeds
    == (state.takes.row(id) is some(asked)
      and (caller.role >= access.technician_rank or asked.performer_ids.has(caller.id))
      and window.first_frame < asked.frame_count)
  claim if succeeds { result.is_of(state, id, window) }

  staged = access.find_take(state, caller, id)
  start = window.first_frame
  if start >= staged.frame_count { fail refusal("first_frame", "is past the end of the take") }

  end = min(start + window.count, staged.frame_count)
  recorded = state.capture_of(id)
  Preview {
    labels: staged.labels,
    first_frame: start,
    uploaded: recorded.frames[start..end],
    repaired: state.cleaned(id, recorded, staged.limits)[start..end],
  }
}

data NewFlag is Json { reason: Reason = "" }

fn flag(caller: SignedIn<Text>, request: Request, id: Str, number: Size, new: NewFlag) -> Response {
  // A number always means the same repair, and a take may have many, so they're read where other
  // writers needn't wait for them.
  labels = whole_take.in_turn_if_visible(caller, id, () => database.read(request, state => {
    _ = access.find_take(state, caller, id)
    error.found(state.listing_of(id).labels_of(number))
  }))

  database.write(request, caller, (state, tx) => {
    staged = access.find_take(state, caller, id)
    if not state.has_repair(id, staged, number) { fail error.not_found() }  // It was taken back.
    if not access.wears_any(staged, tx.user_id, labels) {
      fail error.forbidden("this repair changes none of your markers", code: "not_yours")
    }

    state.check_still_open(id)
    member = tx.members.get(tx.user_id) else panic("the caller is a member")
    state.flags.put((id, number, tx.user_id), Flag { performer: member.name, reason: new.reason })
    http.empty(204)
  })
}

fn withdraw_flag(caller: SignedIn<Text>, request: Request, id: Str, number: Size) -> Response {
  database.write(request, caller, (state, tx) => {
    staged = access.find_take(state, caller, id)
    has_flagged = staged.performer_ids.has(tx.user_id) and state.flags.has((id, number, tx.user_id))
    if not has_flagged { fail error.not_found() }
    state.check_still_open(id)
    state.flags.remove((id, number, tx.user_id))
    http.empty(204)
  })
}

// ## The terms that claims use

// The preview shows the frames that were asked for, of this take as it was uploaded and as it
// would be exported.
spec fn Preview.is_of(self, state: State, id: Str, window: Window) -> Bool {
  staged = state.takes.row(id) else return false
  recorded = state.captures.row(id) else return false
  (start, end) = (window.first_frame, min(window.first_frame + window.count, staged.frame_count))
  @labels == staged.labels
    and @first_frame == start
    and start < end <= recorded.frames.size
    and @uploaded == recorded.frames[start..end]
    and any cleaned: List<CleanFrame> {
      state.is_cleaned(id, cleaned) and end <= cleaned.size and @repaired == cleaned[start..end]
    }
}
