// Proves that what a history or a closed run says doesn't depend on what anyone is called now.
// Nothing calls this.
import time { Date }
import server/backend { Staff, User }
import server/store
import ./history
import ./replies { reply_to }
import ./runs
import ./state { State, UserName }

pub fn a_history_outlasts_renaming(
  edit db: State,
  take new_names: store.Table<Text, UserName>,
  user: User,
  date: Date,
  sorter_id: Text?,
) -> ProofOnly<Bool> fails nothing {
  claim result

  before = reply_to(() => history.of_shift(user, db, date, sorter_id))
  db.names = new_names
  after = reply_to(() => history.of_shift(user, db, date, sorter_id))
  proof_only(identical(before, after))
}

pub fn closed_runs_outlast_renaming(
  edit db: State,
  take new_names: store.Table<Text, UserName>,
  staff: Staff,
) -> ProofOnly<Bool> fails nothing {
  claim result

  before = reply_to(() => runs.closed(staff, db))
  db.names = new_names
  after = reply_to(() => runs.closed(staff, db))
  proof_only(identical(before, after))
}
