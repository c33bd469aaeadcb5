// What a shift pays. Every amount is in minutes.
import ./minutes { Guarantee, Worked }

// How a shift ended. It's `regular` unless the supervisor recorded an early finish, or the sorter
// says that they chose to leave.
pub type Ending = regular | sent_home | released | chose_to_leave

// `top_up` is the part of the guarantee that's paid though it wasn't worked, and `given_up` is the
// part that was neither worked nor paid.
pub data Pay { worked: Int = 0, top_up: Int = 0, given_up: Int = 0 }

pub fn Pay.paid(self) -> Int { @worked + @top_up }

table keeps_guarantee(ending: Ending) -> Bool {
  :regular or :sent_home       => true
  :released or :chose_to_leave => false
}

pub fn for_shift(ending: Ending, worked: Worked, guarantee: Guarantee) -> Pay {
  claim result.worked == worked
  claim if ending is :released | :chose_to_leave { result.paid() == worked }
  claim if ending is :sent_home | :regular { result.paid() == max(worked, guarantee) }

  // Nobody is paid for less than they worked, and no minute of the guarantee goes unaccounted for.
  claim result.paid() >= worked
  claim result.paid() + result.given_up == max(worked, guarantee)

  unworked = max(0, guarantee - worked)
  if keeps_guarantee(ending) {
    Pay { worked, top_up: unworked }
  } else {
    Pay { worked, given_up: unworked }
  }
}

pub fn total(pays: [Pay]) -> Pay {
  Pay {
    worked: pays.sum(pay => pay.worked),
    top_up: pays.sum(pay => pay.top_up),
    given_up: pays.sum(pay => pay.given_up),
  }
}

// Working longer never pays less, and being sent home never pays less than volunteering.
pub proof fn is_never_perverse(ending: Ending, less: Worked, more: Worked, guarantee: Guarantee) {
  claim if less <= more {
    for_shift(ending, less, guarantee).paid() <= for_shift(ending, more, guarantee).paid()
  }

  claim for_shift(:sent_home, less, guarantee).paid() >= for_shift(ending, less, guarantee).paid()
}
