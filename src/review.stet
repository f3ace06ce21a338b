// The routes by which people review a take's repairs.
import json { Json }
import server/http { Request, SignedIn }
import server/verbs { Verbs }
import ./access
import ./geometry { Millimeters }
import ./plan { Plan }
import ./state { database, Take }
import ./swap { Exchange }
import ./takes { PageSize }

pub fn add_routes(edit router: http.Router<Text>) {
  router.with(takes.whole_take, group => { group.read("GET /takes/:id/repairs", list) })
}

// The marker that has the label `from` is given the label `to`.
data Move { from: Text, to: Text }

data SwapView { first_frame: Int, last_frame: Int, moves: List<Move>, reduction_mm: Millimeters }
data FillView { first_frame: Int, last_frame: Int, label: Text }

// It has either a swap or a fill.
data RepairView is Json {
  number: Size,
  swap: SwapView? = none,
  fill: FillView? = none,
  needs: List<Size>,
}

fn view(staged: Take, repairs: Plan, number: Size) -> RepairView {
  var shown = RepairView { number, needs: repairs.needs[number] }
  match repairs.repair(number) else panic("the plan has a repair for each number") {
    :swap(found) => shown.swap = SwapView {
      first_frame: found.swap.start,
      last_frame: found.swap.end - 1,
      moves: moves(staged.labels, found.swap.exchanges),
      reduction_mm: Millimeters.units(found.reduction),
    }
    :fill(filled) => shown.fill = FillView {
      first_frame: filled.start,
      last_frame: filled.end() - 1,
      label: staged.labels[filled.label],
    }
  }

  shown
}

fn moves(labels: [Text], exchanges: [Exchange]) -> List<Move> {
  var sources = List.filled_by(labels.size, label => label)
  for exchange in exchanges { sources.swap(exchange.a, exchange.b) }
  swap.labels_of(exchanges)
    .sorted()
    .map(label => Move { from: labels[sources[label]], to: labels[label] })
}

// `from` is a repair's number.
data Wanted is http.Query { from: Size = 0, limit: PageSize = 50 }

data RepairsPage { repairs: List<RepairView>, next: Size? }
RepairsPage is Json { writes_null = true }

fn list(caller: SignedIn<Text>, request: Request, id: Str, wanted: Wanted) -> RepairsPage {
  database.read(request, state => {
    staged = access.find_take(state, caller, id)
    repairs = state.plan_of(id)
    var page = RepairsPage { repairs: [], next: none }
    for number in wanted.from..repairs.needs.size {
      if page.repairs.size == wanted.limit {
        page.next = number
        break
      }

      page.repairs.push(view(staged, repairs, number))
    }

    page
  })
}
