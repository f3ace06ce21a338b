// The route by which the crew sees what would still be wrong with a take's export.
import error
import json { Json }
import server/http { Request }
import server/verbs { Verbs }
import ./access { Crew }
import ./geometry { Millimeters }
import ./inputs { PageSize }
import ./problem { Cursor, Kind, Problem, Search }
import ./state { database, State }
import ./whole_take

pub fn add_routes(edit router: http.Router<Text>) {
  router.with(whole_take.options, group => { group.read("GET /takes/:id/problems", list) })
}

type Allowance = Millimeters where it >= 0

// `from` counts each check in each frame, so it keeps its place when other problems come and go.
data Wanted is http.Query {
  from: Size = 0,
  limit: PageSize = 50,
  kind: Kind? = none,
  over_mm: Allowance? = none,
}

data ProblemView is Json {
  kind: Kind,
  labels: List<Text>,
  first_frame: Int,
  last_frame: Int,
  worst_mm: Millimeters?,
}

data ProblemsPage { problems: List<ProblemView>, next: Size? }
ProblemsPage is Json { writes_null = true }

fn list(_: Crew, request: Request, id: Str, wanted: Wanted) -> ProblemsPage {
  whole_take.in_turn(id, () => database.read(request, state => page_of(state, id, wanted)))
}

fn page_of(state: State, id: Str, wanted: Wanted) -> ProblemsPage {
  // All of the take's checks are made, on the very frames that it would export.
  claim before Search.page(_, frames, made, _, _) {
    state.is_cleaned(id, frames)
      and state.takes.row(id) is some(row)
      and state.captures.row(id) is some(stored)
      and problem.are_checks_for(made, stored.links, row.labels.size)
  }

  staged = error.found(state.takes.get(id))
  recorded = state.capture_of(id)
  tolerance = staged.limits.tolerance.units
  over = wanted.over_mm?.units else (2 * tolerance)
  search = Search { kind: wanted.kind, over, tolerance }
  checks = problem.checks_for(recorded.links, staged.labels.size)
  from = Cursor { at: wanted.from / checks.size, index: wanted.from % checks.size }
  page = search.page(state.cleaned(id, recorded, staged.limits), checks, from, wanted.limit)
  ProblemsPage {
    problems: page.problems.map(found => describe(found, staged.labels)),
    next: page.next.map(next => next.at * checks.size + next.index),
  }
}

fn describe(found: Problem, labels: [Text]) -> ProblemView {
  ProblemView {
    kind: found.check.kind(),
    labels: found.check.labels().map(label => labels[label]),
    first_frame: found.start,
    last_frame: found.end - 1,
    worst_mm: if found.check is :empty(_) { none } else { Millimeters.units(found.worst) },
  }
}
