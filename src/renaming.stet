// Changing what someone is called. Everything else goes by their id, so only this one row changes.
import calls { Edit }
import server/backend { Staff, Tx }
import ./access
import ./account
import ./account { UserName }
import ./state { State }

export mutation rename(
  _: Staff,
  edit db: State,
  edit tx: Tx,
  id: Text,
  change: Edit<UserName>,
) -> UserName {
  access.check_may_rename(tx, id)
  present = db.names.get(id) else panic("every account is added with a name")
  name = change.over(
    present,
    message: "Someone else has changed this name to {present}. Close this form, and open it again.",
  )

  db.names.put(id, name)
  name
}
