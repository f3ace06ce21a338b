// The stored data, and the rules that every change to it has to follow.
import server/saved_state { Tx }
import server/store
import ./access
import ./calibration { Calibration }

pub type State {
  pub calibrations: store.Table<Text, Calibration> = store.Table(),  // by the performer's id
}

pub State is store.Tables

pub const database = saved_state.Database<State>.new()

pub State is saved_state.Stored {
  keeps_members = true

  fn rules(before: State, after: State, edit tx: Tx) {
    // A new table won't compile until it's listed here.
    State { calibrations } = after

    is_crew = tx.role >= access.technician_rank
    crew_calibrates = calibrations.all_changes(before.calibrations, (_, _, _) => is_crew)
    tx.guard_rule("only the crew changes a calibration", crew_calibrates)
  }
}
