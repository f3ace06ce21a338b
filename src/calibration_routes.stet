// The routes for performers' calibrations.
import error
import server/http { Request, Response, SignedIn }
import server/verbs { Verbs }
import ./access { Crew }
import ./calibration { Calibration }
import ./state { database }

pub fn add_routes(edit router: http.Router<Text>) {
  // allow(mass-assignment): a calibration is nothing but what the technician measured.
  router.write("PUT /performers/:name/calibration", calibrate)
  router.read("GET /performers/:name/calibration", show_calibration)
}

fn calibrate(crew: Crew, request: Request, name: Str, measured: Calibration) -> Response {
  database.write(request, crew, (state, tx) => {
    performer = error.found(tx.members.by_name(name))
    state.calibrations.put(performer.id, measured)
    http.empty(204)
  })
}

fn show_calibration(caller: SignedIn<Text>, name: Str) -> Calibration {
  performer = error.found(database.members().by_name(name))
  if not access.may_see(caller, [performer.id]) { fail error.not_found() }
  error.found(database.state().calibrations.get(performer.id))
}
