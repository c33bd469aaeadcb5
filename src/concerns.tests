import ./helpers { clock, march }
import ./state { Exit }

fn at(time: Str) -> Moment { march(1).at(clock(time)) }

fn concerns_for(starts: Str, ends: Str, exit: Exit? = none) -> List<Text> {
  night = Night { zone: "UTC", starts: at("16:00"), ends: at("22:00"), guarantee: 240 }
  about(night, Shift { exit }, Times { starts: at(starts), ends: at(ends) })
}

test "a time is only questioned if it's over 15 minutes out" {
  expect concerns_for(each("15:45", "16:15"), each("21:45", "22:15")).is_empty()
  expect concerns_for("16:16", "23:00")
    == ["Started 16m after the shift did", "Finished 1h after the end"]
  expect concerns_for("15:44", "18:00")
    == ["Started 16m before the shift did", "Finished 4h before the end"]
}

test "an early finish is compared with the supervisor's record of it" {
  released = Exit { kind: :released, at: at("17:30:40") }
  expect concerns_for("16:00", "17:35", exit: released).is_empty()
  expect concerns_for("16:00", "18:30", exit: released) == ["Finished 1h after being released"]
}
