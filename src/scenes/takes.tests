// Uploading, listing and deleting takes.
import server/scenarios { kill }
import ../main { with_server }
import ./helpers { accept, day_path, flag, set_up_studio, sign_up, statuses, wrist_swap }
import ./samples { handshake, mirrored_wrist, uneven_wrist }

with scenarios

// ## Uploading and listing

test "a take is listed under its day, for the crew and its performers alone" {
  with_server(() => {
    (studio, cy) = (set_up_studio(), sign_up("cy"))
    expect studio.ann.post(day_path, handshake).status() == 403
    path = studio.stage_handshake()
    kill()
    scenarios.start([])

    for client in [studio.sue, studio.tom, studio.ann, studio.bo] {
      expect client.get(path).int_at("frame_count") == 9
      expect client.get(day_path).json_at("takes.0") == client.get(path).body
      expect client.get("/days/2027-01-08/takes").int_at("takes.size") == 0
    }

    expect cy.get(path).status() == 404
    expect cy.get(day_path).int_at("takes.size") == 0
  })
}

test "a day's takes come in pages, in the order of their upload" {
  with_server(() => {
    studio = set_up_studio()
    paths = [studio.stage_handshake(), studio.stage_handshake()]
    first = studio.tom.get("{day_path}?limit=1")
    second = studio.tom.get("{day_path}?limit=1&from={first.text_at("next")}")
    expect [first, second].map(page => "/takes/{page.text_at("takes.0.id")}") == paths
    expect second.json_at("next") == "null"
  })
}

test "a faulty upload is refused, and the reply says where" {
  with_server(() => {
    (studio, _) = (set_up_studio(), sign_up("cy"))
    for (right, wrong, field) in [
      ("bo:wrist", "ann:wrist", "labels"),
      ("bo:wrist", "Ann:wrist", "labels[3]"),
      ("bo:wrist", "wrist", "labels[3]"),
      ("bo:wrist", "bo:knee", "labels[3]"),
      ("bo:wrist", "cy:wrist", "labels[3]"),
      ("bo:wrist", "nobody:wrist", "labels[3]"),
      ("[[0,0,1], ", "[", "frames[1]"),
      ("[0,0,1]", "[0,0]", "frames[1][0]"),
      ("[0,0,1]", "[0,0,100001]", "frames[1][0][2]"),
      ("[0,0,1]", "[0,0,1.0001]", "frames[1][0][2]"),  // Rounding it would change a position.
      ("120", "0", "frames_per_second"),
    ] {
      reply = studio.tom.post(day_path, handshake.replace(right, wrong))
      expect reply.status() == 400 and reply.text_at("field") == field
    }

    no_frames = `{"name":"a","frames_per_second":1,"labels":["bo:wrist"],"frames":[]}`
    expect studio.tom.post(day_path, no_frames).text_at("field") == "frames"
    expect studio.tom.get(day_path).int_at("takes.size") == 0
  })
}

test "a take's name has 1 to 200 bytes" {
  with_server(() => {
    (studio, longest) = (set_up_studio(), "ä".repeat(100))
    for (name, status) in [(longest[..], 201), ("{longest}a", 400), ("", 400)] {
      expect studio.tom.post(day_path, handshake.replace("handshake", name)).status() == status
    }
  })
}

test "a take keeps the calibration that it was uploaded with, and a new upload gets the new one" {
  with_server(() => {
    studio = set_up_studio()
    path = studio.stage_wrist(mirrored_wrist())
    later = studio.stage_wrist(uneven_wrist(30), 300, 235)
    expect studio.swap(path, wrist_swap(10, 19)) == "0 needs [] gains 100"
    expect studio.problems(path).is_empty()
    expect studio.problems(later) == ["distance ann:elbow ann:inner 0-29 by 50"]
  })
}

// ## Deleting

test "a technician can delete a take until it's accepted, and a supervisor at any time" {
  with_server(() => {
    studio = set_up_studio()
    (staged, accepted) = (studio.stage_handshake(), studio.stage_handshake())
    for path in [staged, accepted] { expect flag(studio.ann, path, 0) == 204 }
    expect accept(studio.sue, accepted) == 200

    expect studio.ann.delete(staged).status() == 403
    expect studio.tom.delete(staged).status() == 204
    expect studio.tom.delete(staged).status() == 404
    expect studio.tom.delete(accepted).status() == 403
    expect statuses(studio.sue, accepted) == ["flagged", "held", "remains"]
    expect studio.sue.delete(accepted).status() == 204
    expect studio.sue.get("{accepted}/export").status() == 404
    expect studio.sue.get(day_path).int_at("takes.size") == 0
  })
}
