// The routes for performers' calibrations.
import error
import server/http { Request, Response }
import server/verbs { Verbs }
import ./access { Crew }
import ./calibration { Calibration }
import ./state { database }

pub fn add_routes(edit router: http.Router<Text>) {
  // allow(mass-assignment): a calibration is nothing but what the technician measured.
  router.write("PUT /performers/:name/calibration", calibrate)
}

fn calibrate(crew: Crew, request: Request, name: Str, measured: Calibration) -> Response {
  database.write(request, crew.caller, (state, tx) => {
    performer = error.found(tx.members.by_name(name))
    state.calibrations.put(performer.id, measured)
    http.empty(204)
  })
}
