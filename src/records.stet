// Proves that what a history or a closed run says doesn't depend on what anyone is called now.
// Nothing calls this.
import time { Date }
import server/backend { Staff, User }
import server/store
import ./history
import ./privacy { outcome }
import ./runs
import ./state { State, UserName }

pub fn a_history_outlasts_renaming(
  edit db: State,
  take new_names: store.Table<Text, UserName>,
  user: User,
  date: Date,
  sorter_id: Text?,
) -> ProofOnly<Bool> fails nothing {
  claim result

  before = outcome(() => history.of_shift(user, db, date, sorter_id))
  db.names = new_names
  after = outcome(() => history.of_shift(user, db, date, sorter_id))
  proof_only(identical(before, after))
}

pub fn closed_runs_outlast_renaming(
  edit db: State,
  take new_names: store.Table<Text, UserName>,
  staff: Staff,
) -> ProofOnly<Bool> fails nothing {
  claim result

  before = outcome(() => runs.closed(staff, db))
  db.names = new_names
  after = outcome(() => runs.closed(staff, db))
  proof_only(identical(before, after))
}
