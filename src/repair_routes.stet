// The route that lists a take's repairs.
import json { Json }
import server/http { Request, SignedIn }
import server/verbs { Verbs }
import ./access
import ./inputs { PageSize }
import ./state { database }
import ./verdict { Verdict }
import ./views { FlagView, RepairView, describe_fill, describe_swap }
import ./whole_take

pub fn add_routes(edit router: http.Router<Text>) {
  router.with(whole_take.options, group => { group.read("GET /takes/:id/repairs", list) })
}

// `from` is a repair's number. `mine` keeps just the repairs that the caller could flag.
data Wanted is http.Query {
  from: Size = 0,
  limit: PageSize = 50,
  status: Verdict? = none,
  mine: Bool = false,
}

data RepairsPage { repairs: List<RepairView>, next: Size? }
RepairsPage is Json { writes_null = true }

fn list(caller: SignedIn<Text>, request: Request, id: Str, wanted: Wanted) -> RepairsPage {
  whole_take.in_turn_if_visible(caller, id, () => database.read(request, state => {
    staged = access.find_take(state, caller, id)
    listed = state.listing_of(id)
    verdicts = state.verdicts(id, listed)
    var repairs = List<RepairView>()
    for (number, place) in listed.places() {
      status = verdicts.at(place)
      if number < wanted.from or (wanted.status is some(only) and status != only) { continue }
      if wanted.mine and not access.wears_any(staged, caller.id, listed.labels_at(place)) {
        continue
      }

      if repairs.size == wanted.limit { return RepairsPage { repairs, next: number } }

      flags = state.flags.all()
        .under((id, number))
        .values()
        .map(it => FlagView { performer: it.performer, reason: it.reason })
      view = match place {
        :swap(index) => describe_swap(listed.swaps[index], listed.swaps, staged.labels)
        :fill(index) => describe_fill(listed.fills[index], listed.swaps, staged.labels)
      }

      repairs.push(RepairView { ..view, status, flags })
    }

    RepairsPage { repairs, next: none }
  }))
}
