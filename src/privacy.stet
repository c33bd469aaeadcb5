// Proves that what one sorter has makes no difference to another's sheet. Nothing calls this.
import time { Date }
import server/backend { Now, User }
import server/private_rows { Private }
import ./entries { Entry }
import ./replies { reply_to }
import ./sheets
import ./state { Correction, Sent, Sheet, Shift, ShiftKey, State }

// Anything that could be saved for one shift.
pub data Secret {
  key: ShiftKey,
  shift: Shift?,
  sheet: Private<Sheet>?,
  correction: Private<Correction>?,
  sent: Private<Sent>?,
}

fn swap_in(edit db: State, secret: Secret) {
  if secret.shift is some(row) {
    db.put_shift(secret.key, row)
  } else {
    db.remove_shift(secret.key)
  }

  if secret.sheet is some(row) {
    db.sheets.put(secret.key, row)
  } else {
    db.sheets.remove(secret.key)
  }

  if secret.correction is some(row) {
    db.corrections.put(secret.key, row)
  } else {
    db.corrections.remove(secret.key)
  }

  if secret.sent is some(row) { db.sent.put(secret.key, row) } else { db.sent.remove(secret.key) }
}

pub fn a_preview_keeps_secrets(
  edit db: State,
  secret: Secret,
  user: User,
  now: Now,
  date: Date,
  entry: Entry?,
) -> ProofOnly<Bool> fails nothing {
  claim result

  if secret.key.1 == user.id { return proof_only(true) }
  before = reply_to(() => sheets.preview(user, db, now, date, entry))
  swap_in(edit db, secret)
  after = reply_to(() => sheets.preview(user, db, now, date, entry))
  proof_only(identical(before, after))
}

pub fn a_sheet_keeps_secrets(
  edit db: State,
  secret: Secret,
  user: User,
  now: Now,
  date: Date,
) -> ProofOnly<Bool> fails nothing {
  claim result

  if secret.key.1 == user.id { return proof_only(true) }
  before = reply_to(() => sheets.mine(user, db, now, date))
  swap_in(edit db, secret)
  after = reply_to(() => sheets.mine(user, db, now, date))
  proof_only(identical(before, after))
}
