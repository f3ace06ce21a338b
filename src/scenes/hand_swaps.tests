// Swapping labels by hand, and taking those swaps back.
import json { Json }
import tasks
import server/scenarios { kill }
import ../clean { CleanFrame }
import ../main { with_server }
import ../markers { hidden, swapped, whole_bodies }
import ./helpers {
  Exported, Studio, accept, as_measured, day_path, exchange_body, expect_filled, flag,
  set_up_studio, sign_up, swap_body, wrist_swap,
}
import ./samples {
  inner, mirrored, mirrored_wrist, mirrored_wrist_with_gap, outer, two_rows, uneven_wrist,
  wrist_moves,
}

with scenarios

// ## Making one

test "a hand swap that reduces the disagreement is listed and exported" {
  with_server(() => {
    studio = set_up_studio()
    path = studio.stage_wrist(mirrored_wrist())
    expect studio.swap(path, wrist_swap(5, 14)) == "409 no_reduction"

    made = studio.tom.post("{path}/swaps", wrist_swap(10, 19))
    expect made.status() == 201
    expect made.body
      == `{"number":0,"status":"remains","by":"tom","swap":{"first_frame":10,"last_frame":19,`
        + wrist_moves
        + `,"reduction_mm":100.000},"needs":[],"flags":[]}`
    expect studio.ann.get("{path}/repairs").json_at("repairs") == "[{made.body}]"
    expect studio.problems(path).is_empty() and studio.tom.get(path).int_at("swap_count") == 1
    expect studio.swap(path, wrist_swap(10, 19)) == "409 no_reduction"

    kill()
    scenarios.start([])
    expect studio.accept_and_export(path) == as_measured(uneven_wrist(30))
    expect studio.swap(path, wrist_swap(0, 5)) == "409 accepted"
    expect studio.take_back(path, 0) == "409 accepted"
    expect studio.problems(path).is_empty()
  })
}

test "a faulty hand swap is refused, and so is a performer's" {
  with_server(() => {
    studio = set_up_studio()
    path = studio.stage_wrist(mirrored_wrist())
    inward = ("ann:outer", "ann:inner")
    outward = ("ann:inner", "ann:outer")
    for (body, field) in [
      (wrist_swap(10, 30), "last_frame"),
      (wrist_swap(19, 10), "first_frame"),
      (wrist_swap(-1, 10), "first_frame"),
      (swap_body(10, 19, []), "moves"),
      (swap_body(10, 19, [inward]), "moves"),
      (swap_body(10, 19, [inward, outward, ("ann:elbow", "ann:elbow")]), "moves[2]"),
      (swap_body(10, 19, [inward, outward, inward, outward]), "moves[2].to"),
      (swap_body(10, 19, [inward, outward, ("ann:inner", "ann:elbow")]), "moves"),
      (swap_body(10, 19, [outward, ("ann:outer", "ann:elbow")]), "moves"),
      (exchange_body(10, 19, "ann:inner", "bob:m0"), "moves[0].to"),
    ] {
      reply = studio.tom.post("{path}/swaps", body)
      expect reply.status() == 400 and reply.text_at("field") == field
    }

    expect studio.ann.post("{path}/swaps", wrist_swap(10, 19)).status() == 403
    expect studio.tom.post("/takes/other/swaps", wrist_swap(10, 19)).status() == 404
    expect studio.repairs(path).is_empty()
    expect studio.swap(path, wrist_swap(10, 19)) == "0 needs [] gains 100"
  })
}

test "one hand swap gives two performers their labels back, until it's flagged" {
  with_server(() => {
    (studio, bob) = (set_up_studio(), sign_up("bob"))
    labels = studio.calibrate_rows(10)
    path = studio.stage_frames(labels, swapped(two_rows(30), 0, 30, whole_bodies(10)))
    wrong = ["ann", "bob"].flat_map(name => {
      List.filled_by(9, i => "distance {name}:m{i} {name}:m{i + 1} 0-29 by 50")
    })

    expect studio.repairs(path).is_empty() and studio.problems(path) == wrong
    moves = List.filled_by(20, i => (labels[i][..], labels[(i + 10) % 20][..]))
    expect studio.swap(path, swap_body(0, 29, moves)) == "0 needs [] gains 27000"
    expect studio.problems(path).is_empty()
    expect flag(studio.bo, path, 0) == 404 and flag(studio.tom, path, 0) == 403
    expect flag(bob, path, 0) == 204
    expect studio.problems(path) == wrong
  })
}

test "a hand swap gives each marker the label that its move names" {
  var frames = uneven_wrist(3)
  for edit frame in frames { frame = [frame[1], frame[2], frame[0]] }
  with_server(() => {
    studio = set_up_studio()
    path = studio.stage_wrist(frames, tolerance_mm: 500)
    ring = [("ann:outer", "ann:elbow"), ("ann:elbow", "ann:inner"), ("ann:inner", "ann:outer")]
    made = studio.tom.post("{path}/swaps", swap_body(0, 2, ring.reversed()))
    expect swap_body(0, 2, ring).ends_with("{made.json_at("swap.moves")}}")
    expect studio.accept_and_export(path) == as_measured(uneven_wrist(3))
  })
}

// ## The fills that follow a hand swap

fn Studio.preview(self, path: Str) -> Text { @ann.get("{path}/preview").json_at("repaired") }

test "a hand swap replaces the fills that it disturbs, and brings its own" {
  with_server(() => {
    studio = set_up_studio()
    path = studio.stage_wrist(mirrored_wrist_with_gap())
    expect studio.swap(path, wrist_swap(10, 19)) == "2 needs [] gains 90"
    expect studio.repairs(path).filter_map(repair => repair.fill?.text()) == [
      `{"first_frame":18,"last_frame":19,"label":"ann:outer"}`,
      `{"first_frame":20,"last_frame":21,"label":"ann:inner"}`,
      `{"first_frame":18,"last_frame":21,"label":"ann:inner"}`,
    ]
    expect studio.verdicts(path) == "0 replaced, 1 replaced, 2 remains, 3 remains"
    expect studio.verdicts(path, "status=replaced&from=1") == "1 replaced"
    expect studio.ann.get("{path}/repairs").json_at("repairs.3.needs") == "[2]"
    expect studio.tom.get(path).int_at("fill_count") == 3 and studio.problems(path).is_empty()
    expect studio.ann.get(day_path).json_at("takes.0") == studio.tom.get(path).body

    expect_filled(studio.accept_and_export(path), uneven_wrist(30), [inner], 18, 22)
  })
}

test "a gap that a hand swap makes longer than the limit stays empty" {
  with_server(() => {
    studio = set_up_studio()
    path = studio.stage_wrist(mirrored_wrist_with_gap(), max_gap: 3)
    expect studio.verdicts(path) == "0 remains, 1 remains"
    expect studio.swap(path, wrist_swap(10, 19)) == "2 needs [] gains 90"
    expect studio.verdicts(path) == "0 replaced, 1 replaced, 2 remains"
    expect studio.problems(path) == ["empty ann:inner 18-21"]
    expect studio.accept_and_export(path) == as_measured(hidden(uneven_wrist(30), inner, 18, 22))
  })
}

test "flagging a hand swap brings the old fills back, unless its own fill is flagged too" {
  with_server(() => {
    studio = set_up_studio()
    path = studio.stage_wrist(mirrored_wrist_with_gap())
    before = studio.preview(path)
    expect studio.swap(path, wrist_swap(10, 19)) == "2 needs [] gains 90"
    expect flag(studio.ann, path, 2) == 204
    expect studio.verdicts(path) == "0 remains, 1 remains, 2 flagged, 3 held"
    expect studio.preview(path) == before
    expect flag(studio.ann, path, 3) == 204
    expect studio.verdicts(path) == "0 remains, 1 held, 2 flagged, 3 flagged"
  })
}

test "a flagged fill doesn't come back under a new number" {
  is_flagged_first = each(true, false)
  with_server(() => {
    studio = set_up_studio()
    path = studio.stage_wrist(mirrored_wrist_with_gap())
    if is_flagged_first { expect flag(studio.ann, path, 1) == 204 }
    expect studio.swap(path, wrist_swap(10, 19)) == "2 needs [] gains 90"
    if not is_flagged_first { expect flag(studio.ann, path, 1) == 204 }
    expect studio.verdicts(path) == "0 replaced, 1 flagged, 2 remains, 3 held"
    expect studio.accept_and_export(path) == as_measured(hidden(uneven_wrist(30), inner, 18, 22))
  })
}

test "a flag on a fill stays with its label when a hand swap moves the gap to another" {
  with_server(() => {
    studio = set_up_studio()
    path = studio.stage_wrist(mirrored(hidden(uneven_wrist(30), outer, 12, 15), 10, 20))
    expect flag(studio.ann, path, 0) == 204
    expect studio.swap(path, wrist_swap(10, 19)) == "1 needs [] gains 85"
    expect studio.verdicts(path) == "0 flagged, 1 remains, 2 remains"
    expect studio.repairs(path).filter_map(repair => repair.fill?.text()) == [
      `{"first_frame":12,"last_frame":14,"label":"ann:inner"}`,
      `{"first_frame":12,"last_frame":14,"label":"ann:outer"}`,
    ]
  })
}

// ## Taking a hand swap back

// Has Tom take the swap back. Returns the status, and the code of any refusal.
fn Studio.take_back(self, path: Str, number: Int) -> Text {
  reply = @tom.delete("{path}/swaps/{number}")
  if reply.status() == 409 { "409 {reply.text_at("error")}" } else { "{reply.status()}" }
}

// The take's counts, repairs and preview.
fn Studio.look_at(self, path: Str) -> List<Text> {
  [@tom.get(path).body, @tom.get("{path}/repairs").body, @preview(path)]
}

test "taking a hand swap back leaves the take as it was, and its numbers aren't reused" {
  with_server(() => {
    studio = set_up_studio()
    path = studio.stage_wrist(mirrored_wrist_with_gap())
    uploaded = studio.look_at(path)
    expect studio.swap(path, wrist_swap(10, 19)) == "2 needs [] gains 90"
    for number in [0, 3, 4] { expect studio.take_back(path, number) == "404" }
    for number in [2, 3] {
      expect flag(studio.ann, path, number) == 204
      expect studio.take_back(path, 2) == "409 flagged"
      expect studio.ann.delete("{path}/repairs/{number}/flag").status() == 204
    }

    expect studio.ann.delete("{path}/swaps/2").status() == 403
    expect studio.take_back(path, 2) == "204"
    expect studio.look_at(path) == uploaded
    expect flag(studio.ann, path, 2) == 404 and studio.take_back(path, 2) == "404"

    kill()
    scenarios.start([])
    expect studio.swap(path, wrist_swap(10, 19)) == "4 needs [] gains 90"
    expect studio.verdicts(path) == "0 replaced, 1 replaced, 4 remains, 5 remains"
    expect studio.tom.get("{path}/repairs").json_at("repairs.3.needs") == "[4]"
    expect studio.tom.get("{path}/repairs?limit=2").int_at("next") == 4
    expect studio.verdicts(path, "from=3&limit=1") == "4 remains"
    expect flag(studio.ann, path, 3) == 404 and flag(studio.ann, path, 5) == 204
    expect studio.verdicts(path) == "0 replaced, 1 replaced, 4 remains, 5 flagged"
  })
}

test "any of the crew takes a hand swap back, and a faulty one gets 400 even after accepting" {
  with_server(() => {
    studio = set_up_studio()
    path = studio.stage_wrist(mirrored_wrist())
    expect studio.swap(path, wrist_swap(10, 19)) == "0 needs [] gains 100"
    expect studio.sue.delete("{path}/swaps/0").status() == 204
    expect accept(studio.sue, path) == 200

    faulty = studio.tom.post("{path}/swaps", wrist_swap(10, 30))
    expect faulty.status() == 400 and faulty.text_at("field") == "last_frame"
    expect studio.swap(path, wrist_swap(10, 19)) == "409 accepted"
  })
}

data Previewed is Json { repaired: List<CleanFrame> }

test "a hand swap can't build on a flagged swap, and only the latest is taken back" {
  frames = swapped(mirrored_wrist(), 3, 6, [(0, inner)])
  with_server(() => {
    studio = set_up_studio()
    path = studio.stage_wrist(frames)
    expect studio.swap(path, wrist_swap(5, 19)) == "1 needs [0] gains 50"
    expect flag(studio.ann, path, 0) == 204
    expect studio.verdicts(path) == "0 flagged, 1 held"
    expect json.decode<Previewed>(studio.ann.get("{path}/preview").body).repaired
      == as_measured(frames)
    expect studio.take_back(path, 0) == "404" and studio.take_back(path, 1) == "204"

    expect studio.swap(path, wrist_swap(5, 19)) == "409 held"
    expect studio.swap(path, exchange_body(3, 5, "ann:elbow", "ann:inner")) == "409 held"
    expect studio.swap(path, wrist_swap(10, 14)) == "2 needs [] gains 50"
    expect studio.swap(path, wrist_swap(15, 19)) == "3 needs [] gains 50"
    expect studio.take_back(path, 2) == "409 not_latest"

    // Where several refusals apply, README.md gives their order.
    expect flag(studio.ann, path, 2) == 204
    expect studio.take_back(path, 2) == "409 not_latest"
    expect accept(studio.sue, path) == 200
    expect studio.swap(path, wrist_swap(5, 19)) == "409 accepted"
    expect studio.take_back(path, 2) == "409 accepted" and studio.take_back(path, 1) == "404"
  })
}

// ## Hand swaps that race

test "hand swaps that are sent at once are each weighed after the one before" {
  with_server(() => {
    studio = set_up_studio()
    path = studio.stage_wrist(mirrored_wrist())
    bodies = [wrist_swap(10, 14), wrist_swap(10, 14), wrist_swap(15, 19)]
    replies = simulate(only: [], () => tasks.map_index(3, i => studio.swap(path, bodies[i])))

    expect replies.sorted() == ["0 needs [] gains 50", "1 needs [] gains 50", "409 no_reduction"]
    expect studio.accept_and_export(path) == as_measured(uneven_wrist(30))
  })
}

test "a flag that races with taking its swap back either stops that or is refused" {
  number = each(2, 3)
  with_server(() => {
    studio = set_up_studio()
    path = studio.stage_wrist(mirrored_wrist_with_gap())
    expect studio.swap(path, wrist_swap(10, 19)) == "2 needs [] gains 90"
    replies = simulate(only: [], () => tasks.map_index(2, i => {
      if i == 0 { "{flag(studio.ann, path, number)}" } else { studio.take_back(path, 2) }
    }))

    expect replies == ["204", "409 flagged"] or replies == ["404", "204"]
  })
}

test "a hand swap that races with taking another back never builds on a missing one" {
  with_server(() => {
    studio = set_up_studio()
    path = studio.stage_wrist(mirrored_wrist())
    expect studio.swap(path, wrist_swap(9, 12)) == "0 needs [] gains 20"
    replies = simulate(only: [], () => tasks.map_index(2, i => {
      if i == 0 { studio.swap(path, wrist_swap(12, 19)) } else { studio.take_back(path, 0) }
    }))

    expect replies == ["1 needs [0] gains 60", "409 not_latest"]
      or replies == ["1 needs [] gains 80", "204"]
  })
}

test "a hand swap that races with the acceptance is either exported or refused" {
  with_server(() => {
    studio = set_up_studio()
    path = studio.stage_wrist(mirrored_wrist())
    replies = simulate(only: [], () => tasks.map_index(2, i => {
      if i == 0 { return studio.swap(path, wrist_swap(10, 19)) }
      expect accept(studio.sue, path) == 200
      studio.sue.get("{path}/export").body
    }))

    expect studio.sue.get("{path}/export").body == replies[1]
    is_swapped = json.decode<Exported>(replies[1]).frames == as_measured(uneven_wrist(30))
    expect replies[0] == if is_swapped { "0 needs [] gains 100" } else { "409 accepted" }
  })
}

test "a hand swap that races with its take's deletion is made or gets 404" {
  with_server(() => {
    studio = set_up_studio()
    path = studio.stage_wrist(mirrored_wrist_with_gap())
    replies = simulate(only: [], () => tasks.map_index(2, i => {
      if i == 0 {
        studio.tom.post("{path}/swaps", wrist_swap(10, 19))
      } else {
        studio.sue.delete(path)
      }
    }))

    expect replies[0].status() is 201 | 404 and replies[1].status() == 204
  })
}
