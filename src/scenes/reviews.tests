// Listing a take's repairs, previewing them and flagging them.
import json
import server/scenarios
import ../main { with_server }
import ../markers { hidden }
import ./helpers { day_path, flag, set_up_studio, sign_up, statuses }
import ./samples { handshake, handshake_entry, inner, uneven_wrist }

with scenarios

// ## Repairs

test "an upload proposes swaps and fills" {
  with_server(() => {
    (studio, cy) = (set_up_studio(), sign_up("cy"))
    path = studio.stage_handshake()
    expect studio.ann.get(path).int_at("swap_count") == 1
    expect studio.ann.get(path).int_at("fill_count") == 2

    listed = studio.ann.get("{path}/repairs")
    expect listed.json_at("repairs.0.swap")
      == `{"first_frame":2,"last_frame":3,"moves":[{"from":"bo:wrist","to":"ann:wrist"},`
        + `{"from":"ann:wrist","to":"bo:wrist"}],"reduction_mm":300.000}`
    expect listed.json_at("repairs.1.fill")
      == `{"first_frame":3,"last_frame":3,"label":"ann:elbow"}`
    expect listed.json_at("repairs.2.fill") == `{"first_frame":7,"last_frame":7,"label":"bo:elbow"}`
    expect [0, 1, 2].map(number => listed.json_at("repairs.{number}.needs")) == ["[]", "[0]", "[]"]
    expect cy.get("{path}/repairs").status() == 404
  })
}

test "repairs come in pages" {
  with_server(() => {
    studio = set_up_studio()
    path = "{studio.stage_handshake()}/repairs?limit=2"
    expect studio.tom.get(path).int_at("next") == 2
    expect studio.tom.get("{path}&from=2").int_at("repairs.0.number") == 2
    expect studio.tom.get("{path}&from=1").json_at("next") == "null"
    expect studio.tom.get("{path}&from=9").int_at("repairs.size") == 0
  })
}

test "a take's own limit and tolerance decide what's proposed" {
  with_server(() => {
    studio = set_up_studio()
    strict = handshake.replace(`"name"`, `"max_gap": 0, "tolerance_mm": 150, "name"`)
    staged = studio.tom.post(day_path, strict)
    expect staged.int_at("swap_count") == 0 and staged.int_at("fill_count") == 0
  })
}

// ## Previews

test "a performer can compare a stretch of the take before and after its repairs" {
  with_server(() => {
    (studio, cy) = (set_up_studio(), sign_up("cy"))
    path = studio.stage_handshake()
    shown = studio.ann.get("{path}/preview?first_frame=3&count=2")
    expect shown.int_at("uploaded.size") == 2 and shown.int_at("repaired.size") == 2
    expect shown.json_at("uploaded.0.1") == "[350.000,0.000,3.000]"
    expect shown.json_at("repaired.0.1") == handshake_entry("measured", 250, 3)
    expect shown.json_at("repaired.0.0") == handshake_entry("filled", 0, 3)

    expect flag(studio.ann, path, 1) == 204
    expect studio.ann.get("{path}/preview").json_at("repaired.3.0") == "null"
    expect studio.ann.get("{path}/preview?first_frame=8").int_at("repaired.size") == 1
    expect studio.ann.get("{path}/preview?first_frame=9").status() == 400
    expect cy.get("{path}/preview").status() == 404
  })
}

test "a preview has 120 frames, or the 1 to 600 that are asked for" {
  with_server(() => {
    studio = set_up_studio()
    path = "{studio.stage_wrist(hidden(uneven_wrist(601), inner, 12, 15))}/preview"
    for (query, count) in [("", 120), ("?count=600", 600)] {
      shown = studio.ann.get("{path}{query}")
      expect shown.int_at("uploaded.size") == count and shown.int_at("repaired.size") == count
    }

    for count in [0, 601] {
      expect studio.ann.get("{path}?count={count}").status() == 400
    }
  })
}

// ## Flags

test "a flag stops a repair, and those that build on it, until every performer withdraws theirs" {
  with_server(() => {
    studio = set_up_studio()
    path = studio.stage_handshake()
    for performer in [studio.ann, studio.ann, studio.bo] { expect flag(performer, path, 0) == 204 }
    expect statuses(studio.sue, path) == ["flagged", "held", "remains"]

    expect studio.ann.delete("{path}/repairs/0/flag").status() == 204
    expect studio.ann.delete("{path}/repairs/0/flag").status() == 404
    expect statuses(studio.sue, path) == ["flagged", "held", "remains"]
    expect studio.sue.get("{path}/repairs").json_at("repairs.0.flags")
      == `[{"performer":"bo","reason":"I meant that"}]`

    expect studio.bo.delete("{path}/repairs/0/flag").status() == 204
    expect statuses(studio.sue, path) == ["remains", "remains", "remains"]
  })
}

test "only a performer whose markers a repair changes can flag it" {
  with_server(() => {
    (studio, cy) = (set_up_studio(), sign_up("cy"))
    (path, other) = (studio.stage_handshake(), studio.stage_handshake())
    for client in [studio.bo, studio.tom, studio.sue] { expect flag(client, path, 1) == 403 }
    expect flag(cy, path, 1) == 404
    expect flag(studio.ann, path, 3) == 404
    expect flag(studio.ann, path, 1) == 204
    expect statuses(studio.sue, path) == ["remains", "flagged", "remains"]
    expect statuses(studio.sue, other) == ["remains", "remains", "remains"]
  })
}

test "flagging a repair again replaces the reason, which has at most 1,000 bytes" {
  with_server(() => {
    studio = set_up_studio()
    path = studio.stage_wrist(hidden(uneven_wrist(601), inner, 12, 15))
    longest = "a".repeat(1_000)
    for (reason, status) in [(longest[..], 204), ("twist", 204), ("{longest}a", 400)] {
      body = json.object().put("reason", reason).finish()
      expect studio.ann.put("{path}/repairs/0/flag", body).status() == status
    }

    expect studio.ann.get("{path}/repairs").json_at("repairs.0.flags")
      == `[{"performer":"ann","reason":"twist"}]`
  })
}

test "repairs can be listed by status, or as those that the caller could flag" {
  with_server(() => {
    studio = set_up_studio()
    path = studio.stage_handshake()
    expect flag(studio.bo, path, 0) == 204

    held = studio.sue.get("{path}/repairs?status=held")
    expect held.int_at("repairs.size") == 1 and held.int_at("repairs.0.number") == 1
    mine = studio.bo.get("{path}/repairs?mine=true&limit=1")
    expect mine.int_at("repairs.0.number") == 0 and mine.int_at("next") == 2
  })
}
