// Where a shift is on its way to being paid. Whatever counts, chases or warns of shifts asks one of
// the questions here, so a new stage only needs a row.

// - `is_payable`: it's paid, or will be once a sheet for it is accepted.
// - `has_accepted_sheet`: only a correction can change it, and that goes for `not_worked` too,
//   which is what an accepted correction says.
// - `is_chased`: its sorter should have handed in a sheet by now, or has to answer a return.
pub table Stage        | is_payable: Bool | has_accepted_sheet: Bool | is_chased: Bool {
  not_yet_due          | true             | false                    | false
  absent               | false            | false                    | false
  invitation_withdrawn | false            | false                    | false
  due                  | true             | false                    | true
  handed_in            | true             | false                    | false
  returned             | true             | false                    | true
  accepted             | true             | true                     | false
  not_worked           | false            | true                     | false
}

// It's in the totals and the week's report.
pub fn Stage.is_paid(self) -> Bool { @is_payable and @has_accepted_sheet }

// A total or a run leaves it out for now, whether or not it has been worked.
pub fn Stage.is_unaccepted(self) -> Bool { @is_payable and not @has_accepted_sheet }

// Of those, it's one that has been worked.
pub fn Stage.is_unsettled(self) -> Bool { @is_unaccepted() and self is not :not_yet_due }
