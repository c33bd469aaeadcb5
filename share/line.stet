// Whose turn it is to finish early, and what letting them go would cost.
import ./minutes { Guarantee, Worked }
import ./pay
import ./pay { Ending, Pay }

// Someone who is still at work. A volunteer's `last_turn` is when they were last released, and
// anyone else's is when they were last sent home.
pub data Waiting { key id: Text, name: Text, volunteered_at: Moment?, last_turn: Moment? }

pub fn Waiting.is_volunteer(self) -> Bool { @volunteered_at is not none }

// Volunteers go first. Then it's whoever has waited longest for a turn, and then who ticked first.
spec fn is_owed_more(one: Waiting, other: Waiting) -> Bool {
  match (one.volunteered_at, other.volunteered_at) {
    (some(_), none) => true
    (none, some(_)) => false
    (none, none) => has_waited_longer(one, other)
    (some(tick), some(other_tick)) =>
      has_waited_longer(one, other) or (one.last_turn == other.last_turn and tick < other_tick)
  }
}

spec fn has_waited_longer(one: Waiting, other: Waiting) -> Bool {
  match (one.last_turn, other.last_turn) {
    (_, none) => false
    (none, some(_)) => true
    (some(turn), some(other_turn)) => turn < other_turn
  }
}

pub spec fn is_in_turn(line: [Waiting]) -> Bool {
  every later in 0..line.size {
    every earlier in 0..later { not is_owed_more(line[later], line[earlier]) }
  }
}

// Those who tie stay in the order that they were given.
pub fn in_turn(crew: [Waiting]) -> List<Waiting> {
  claim is_permutation(result, crew)
  claim is_in_turn(result)

  crew.sorted_by(
    sorter => (
      not sorter.is_volunteer(),
      sorter.last_turn is not none,
      sorter.last_turn else Moment.epoch(),
      sorter.volunteered_at else Moment.epoch(),
    )
  )
}

// The `count` people whose turn it is, or everyone if there are fewer.
pub fn suggest(crew: [Waiting], count: Size) -> List<Waiting> {
  claim result == in_turn(crew)[..min(count, crew.size)]

  // Nobody is sent home against their wishes while a volunteer is kept at work.
  claim if result.any(sorter => not sorter.is_volunteer()) {
    every sorter in crew { not sorter.is_volunteer() or result.has(sorter) }
  }

  var line = in_turn(crew)
  line.truncate(count)
  line
}

pub type Way = release | send_home

pub table Way.ending(self) -> Ending {
  :release   => :released
  :send_home => :sent_home
}

// `pay` is what those who go would get for the night. `saved` is how much less that is than if they
// stayed to its end.
pub data Cost { pay: Pay, saved: Int }

// The cost of letting people go when they've worked `worked` minutes of a night's `length`.
pub fn cost(ways: [Way], worked: Worked, length: Worked, guarantee: Guarantee) -> Cost {
  claim result.pay.top_up == ways.count(way => way is :send_home) * max(0, guarantee - worked)
  claim result.pay.given_up == ways.count(way => way is :release) * max(0, guarantee - worked)
  claim result.pay.worked == ways.size * worked

  // What's saved is the rest of the night, less whatever the guarantee still adds.
  claim result.saved == ways.size * (max(length, guarantee) - worked) - result.pay.top_up

  // Letting people go never costs more than keeping them would.
  claim if worked <= length { result.saved >= 0 }

  pay_now = pay.total(ways.map(way => pay.for_shift(way.ending(), worked, guarantee)))
  pay_at_end = ways.size * pay.for_shift(:regular, length, guarantee).paid()
  Cost { pay: pay_now, saved: pay_at_end - pay_now.paid() }
}
