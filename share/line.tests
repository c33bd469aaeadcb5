fn hour(number: Int?) -> Moment? { number.map(hours => Moment.epoch() + 1h * hours) }

fn sorter(name: Str, ticked: Int? = none, last_turn: Int? = none) -> Waiting {
  Waiting { id: name, name, volunteered_at: hour(ticked), last_turn: hour(last_turn) }
}

const crew: List<Waiting> = [
  sorter("sent home lately", last_turn: 40),
  sorter("quick, but released lately", ticked: 50, last_turn: 30),
  sorter("never sent home"),
  sorter("released long ago", ticked: 59, last_turn: 0),
  sorter("never released, and slow", ticked: 58),
  sorter("never released", ticked: 55),
]

test "volunteers go first, by how long they've waited, and a tick only breaks a tie" {
  expect in_turn(crew).map(it => it.name) == [
    "never released",
    "never released, and slow",
    "released long ago",
    "quick, but released lately",
    "never sent home",
    "sent home lately",
  ]
}

test "a suggestion has as many as were asked for, if there are that many" {
  expect [0, 2, 6, 7].map(count => suggest(crew, count).size) == [0, 2, 6, 6]
  expect suggest([], 3).is_empty()
}

test "only those who are sent home cost guaranteed hours, and only before the guarantee is worked" {
  ways: List<Way> = [:release, :release, :send_home]
  expect cost(ways, 90, 360, 240)
    == Cost { pay: Pay { worked: 270, top_up: 150, given_up: 300 }, saved: 660 }
  expect cost(ways, 300, 360, 240) == Cost { pay: Pay { worked: 900 }, saved: 180 }
  expect cost([], 90, 360, 240) == Cost { pay: Pay {}, saved: 0 }
}
