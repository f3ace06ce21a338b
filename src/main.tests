// These tests run the real server on a simulated network, disk and clock.
import server/scenarios { TestClient, anonymous, as_user }

with scenarios

fn with_server(scene: fn()) {
  scenarios.run(main, settings: ["SUPERVISOR_NAME=sue", "SUPERVISOR_PASSWORD=sue password"], scene)
}

fn sign_up(name: Str) -> TestClient {
  as_user(name).with_login(anonymous().post("/join", "name={name}&password={name}+password", :form))
}

fn log_in(name: Str) -> TestClient {
  as_user(name)
    .with_login(anonymous().post("/login", "name={name}&password={name}+password", :form))
}

// ## Calibrations

const forearm = `{"distances":[{"from":"elbow","to":"wrist","mm":250}]}`

test "the crew calibrates a performer who has joined" {
  with_server(() => {
    (sue, ann) = (log_in("sue"), sign_up("ann"))
    expect sue.put("/performers/ann/calibration", forearm).status() == 204
    expect sue.put("/performers/bo/calibration", forearm).status() == 404
    expect ann.put("/performers/ann/calibration", forearm).status() == 403
    expect anonymous().put("/performers/ann/calibration", forearm).status() == 401
  })
}

test "a calibration that makes no sense is refused" {
  with_server(() => {
    sue = log_in("sue")
    for distances in [
      "",
      `{"from":"a","to":"a","mm":1}`,
      `{"from":"a","to":"b","mm":0}`,
      `{"from":"a:b","to":"c","mm":1}`,
      `{"from":"a","to":"b","mm":1},{"from":"b","to":"a","mm":2}`,
    ] {
      expect sue.put("/performers/sue/calibration", "\{\"distances\":[{distances}]}").status()
        == 400
    }
  })
}
