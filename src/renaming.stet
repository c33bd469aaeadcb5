// Changing what someone is called. Histories and closed runs keep the name that they had, and
// everything else goes by their id, so only this one row changes.
import calls { Edit }
import server/backend { Staff, Tx }
import ./access
import ./account
import ./account { UserName }
import ./state { State }

export mutation rename(
  _: Staff,
  edit db: State,
  edit tx: Tx,
  id: Text,
  change: Edit<UserName>,
) -> UserName {
  // So nobody's pay, crews, ticks or last turn change, and nor does any account.
  claim db.differs_only_in_name(old db, id) and identical(tx.members, (old tx).members)
  claim if succeeds { db.names.row(id) == result }

  access.check_may_rename(tx, id)
  present = db.names.get(id) else panic("every account is added with a name")
  name = change.over(
    present,
    message: "Someone else has changed this name to {present}. Close this form, and open it again.",
  )

  db.names.put(id, name)
  name
}
