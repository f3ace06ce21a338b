// Members' roles, and performers' calibrations.
import tasks
import server/scenarios { anonymous }
import ../main { with_server }
import ./helpers { hire, log_in, set_role, sign_up }
import ./samples { forearm }

with scenarios

// ## Roles

test "only a supervisor gives roles, and not to themselves" {
  with_server(() => {
    (sue, tom, ann) = (log_in("sue"), hire("tom", "technician"), sign_up("ann"))
    expect set_role(ann, "ann", "supervisor") == 403
    expect set_role(tom, "ann", "technician") == 403
    expect set_role(sue, "sue", "performer") == 409
    expect set_role(sue, "nobody", "performer") == 404

    expect tom.put("/performers/ann/calibration", forearm).status() == 204
    expect set_role(sue, "tom", "performer") == 204
    expect tom.put("/performers/ann/calibration", forearm).status() == 403
  })
}

test "when two supervisors demote each other at once, one is left" {
  with_server(() => {
    (sue, sam) = (log_in("sue"), hire("sam", "supervisor"))
    statuses = simulate(only: [], () => tasks.map_index(2, i => {
      if i == 0 { set_role(sue, "sam", "performer") } else { set_role(sam, "sue", "performer") }
    }))

    expect statuses.sorted() == [204, 403]
  })
}

// ## Calibrations

test "the crew calibrates a performer who has joined" {
  with_server(() => {
    (sue, ann) = (log_in("sue"), sign_up("ann"))
    expect sue.put("/performers/ann/calibration", forearm).status() == 204
    expect sue.put("/performers/bo/calibration", forearm).status() == 404
    expect ann.put("/performers/ann/calibration", forearm).status() == 403
    expect anonymous().put("/performers/ann/calibration", forearm).status() == 401
  })
}

test "a calibration that makes no sense is refused" {
  with_server(() => {
    sue = log_in("sue")
    for distances in [
      "",
      `{"from":"a","to":"a","mm":1}`,
      `{"from":"a","to":"b","mm":0}`,
      `{"from":"a:b","to":"c","mm":1}`,
      `{"from":"a","to":"b","mm":1},{"from":"b","to":"a","mm":2}`,
    ] {
      expect sue.put("/performers/sue/calibration", "\{\"distances\":[{distances}]}").status()
        == 400
    }
  })
}

test "a marker's name has 1 to 64 bytes" {
  with_server(() => {
    (sue, longest) = (log_in("sue"), "ä".repeat(32))
    for (name, status) in [(longest[..], 204), ("{longest}a", 400), ("", 400)] {
      expect sue.put("/performers/sue/calibration", forearm.replace("wrist", name)).status()
        == status
    }
  })
}

test "a calibration is seen only by its performer and the crew" {
  with_server(() => {
    (tom, ann, bo) = (hire("tom", "technician"), sign_up("ann"), sign_up("bo"))
    path = "/performers/ann/calibration"
    expect ann.get(path).status() == 404
    expect tom.put(path, forearm).status() == 204
    expect tom.get(path).body == `{"distances":[{"from":"elbow","to":"wrist","mm":250.000}]}`
    expect ann.get(path).body == tom.get(path).body
    expect bo.get(path).status() == 404
  })
}
