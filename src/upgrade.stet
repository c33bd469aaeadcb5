// Fills in what earlier versions didn't save, when this one first starts.
import server/rules as callers
import ./state { database }

pub fn run_once() {
  database.change(callers.no_caller(), (db, tx) => {
    if db.is_upgraded { return }
    for (id, name) in db.names.all().to_list() {
      db.names_at_upgrade.put(id, name)

      // Only withdrawing an invitation removes an account, and anyone with shifts keeps their name.
      if tx.members.get(id) is none { db.withdrawn.put(id, ()) }
    }

    db.is_upgraded = true
  })
}
