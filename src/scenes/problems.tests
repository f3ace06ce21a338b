// Listing what would still be wrong with a take's export.
import server/scenarios
import ../main { with_server }
import ./helpers { accept, flag, set_up_studio, wrist_swap }
import ./samples { mirrored, mirrored_wrist, uneven_wrist }

with scenarios

const mirror_jumps: List<Text> = [
  "jump ann:inner 10-11 by 135.148",
  "jump ann:outer 10-11 by 135.148",
  "jump ann:inner 20-21 by 135.148",
  "jump ann:outer 20-21 by 135.148",
]

test "a mirrored wrist shows as jumps, and as distances if less is allowed" {
  with_server(() => {
    studio = set_up_studio()
    path = studio.stage_wrist(mirrored_wrist())
    expect studio.repairs(path).is_empty()
    expect studio.problems(path) == mirror_jumps
    expect studio.problems(path, "over_mm=15") == mirror_jumps

    distances: List<Text> = [
      "distance ann:elbow ann:inner 10-19 by 15",
      "distance ann:elbow ann:outer 10-19 by 15",
    ]
    expect studio.problems(path, "over_mm=14") == distances + mirror_jumps
    expect studio.problems(path, "over_mm=14.999&kind=distance") == distances
    expect studio.problems(path, "over_mm=14&kind=distance") == distances
    expect studio.problems(path, "over_mm=0&kind=jump") == mirror_jumps
    for query in ["over_mm=-1", "over_mm=far", "kind=swap", "limit=0", "limit=201", "from=-1"] {
      expect studio.tom.get("{path}/problems?{query}").status() == 400
    }
  })
}

test "problems come in pages, for the crew alone" {
  with_server(() => {
    studio = set_up_studio()
    path = studio.stage_wrist(mirrored_wrist())
    expect studio.problems(path, "limit=3") == mirror_jumps[..3]
    next = studio.sue.get("{path}/problems?limit=3").int_at("next")
    expect studio.tom.get("{path}/problems?limit=3&from={next}").body
      == `{"problems":[{"kind":"jump","labels":["ann:outer"],"first_frame":20,"last_frame":21,`
        + `"worst_mm":135.148}],"next":null}`
    expect studio.tom.get("{path}/problems?limit=4").json_at("next") == "null"
    expect studio.problems(path, "from=99999999999").is_empty()
    expect studio.ann.get("{path}/problems").status() == 403
    expect studio.tom.get("/takes/other/problems").status() == 404
  })
}

test "mending earlier problems doesn't make the next page skip any" {
  with_server(() => {
    studio = set_up_studio()
    path = studio.stage_wrist(mirrored(mirrored(uneven_wrist(50), 10, 20), 30, 40))
    expect studio.repairs(path).is_empty() and studio.problems(path, "limit=4") == mirror_jumps
    rest = "limit=4&from={studio.tom.get("{path}/problems?limit=4").int_at("next")}"

    expect studio.swap(path, wrist_swap(10, 19)) == "0 needs [] gains 100"
    expect studio.problems(path, rest) == [
      "jump ann:inner 30-31 by 135.148",
      "jump ann:outer 30-31 by 135.148",
      "jump ann:inner 40-41 by 135.148",
      "jump ann:outer 40-41 by 135.148",
    ]
    expect studio.tom.get("{path}/problems?{rest}").json_at("next") == "null"
  })
}

test "a distance is a problem from twice the take's tolerance" {
  with_server(() => {
    studio = set_up_studio()
    expect studio.problems(studio.stage_wrist(uneven_wrist(3), 290, 265)).is_empty()
    expect studio.problems(studio.stage_wrist(uneven_wrist(3), 291, 265))
      == ["distance ann:elbow ann:inner 0-2 by 41"]
  })
}

test "problems follow the flags, and don't prevent accepting" {
  with_server(() => {
    studio = set_up_studio()
    path = studio.stage_handshake()
    expect studio.problems(path).is_empty()
    expect flag(studio.bo, path, 2) == 204
    expect studio.tom.get("{path}/problems").json_at("problems")
      == `[{"kind":"empty","labels":["bo:elbow"],"first_frame":7,"last_frame":7}]`

    expect flag(studio.bo, path, 0) == 204
    expect accept(studio.sue, path) == 200
    expect studio.problems(path) == [
      "distance ann:elbow ann:wrist 2-2 by 100",
      "distance bo:elbow bo:wrist 2-3 by 100",
      "jump ann:wrist 2-5 by 100",
      "jump bo:wrist 2-5 by 100",
      "empty ann:elbow 3-3",
      "empty bo:elbow 7-7",
    ]
  })
}
