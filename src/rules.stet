// The rules that every change has to follow. Each function says whether the change from `before` to
// `after` keeps its rule. `State.rules` in state.stet names them and has them enforced.
import server/saved_state { Tx }
import ./roles { Role }
import ./state { State }

fn is_by_supervisor(tx: Tx) -> Bool { tx.role >= Role.supervisor.rank() }

pub fn only_supervisors_name_others(before: State, after: State, tx: Tx) -> Bool {
  is_by_supervisor(tx) or after.names.all_changes(before.names, (id, _, _) => id == tx.user_id)
}

// ## Nights

pub fn only_supervisors_plan(before: State, after: State, tx: Tx) -> Bool {
  after.nights.all_changes(before.nights, (_, _, _) => is_by_supervisor(tx))
}

pub fn begun_nights_are_fixed(before: State, after: State, tx: Tx) -> Bool {
  after.nights.all_old_rows(before.nights, night => tx.now < night.starts)
}
