import random
import tzdata
import ./helpers { clock, march }
import ./state { Exit }

const long_after = Moment.from_ms(2_000_000_000_000)

// From 22:00 to 04:00.
fn night_on(date: Date, zone_name: Str) -> Night {
  clocks = tzdata.load(zone_name) else never
  Night {
    zone: zone_name,
    starts: wall_clock.moments_on(clocks, date, clock("22:00"))[0],
    ends: wall_clock.moments_on(clocks, date.plus_days(1) else never, clock("04:00"))[0],
    guarantee: 240,
  }
}

fn worked(starts: Str, ends: Str, date: Date = march(1)) -> Int {
  entry = Entry { starts: clock(starts), ends: clock(ends) }
  to_times(entry, date, night_on(date, "America/Chicago"), Shift {}, long_after).worked()
}

test "times are counted across midnight, to the minute" {
  expect worked("22:00", "04:00") == 360
  expect worked("21:52", "23:59") == 127
  expect worked("00:15", "05:00") == 285
  expect worked("22:00", "22:00") == 0
  expect worked("22:00:59", "22:01:01") == 1
  expect worked("18:00", "10:00") == 960
}

test "times that can't belong to the night are refused" {
  expect worked(each("17:59", "04:00", "12:00"), "05:00") fails e and e.field == "starts"
  expect worked("22:00", each("21:59", "14:01")) fails e and e.field == "ends"
}

test "when the clocks change, the minutes that really passed are counted" {
  fall = Date { year: 2027, month: 11, day: 6 }
  expect worked("22:00", "04:00", date: march(13)) == 300
  expect worked("22:00", "04:00", date: fall) == 420

  // The clocks show 01:30 twice. The form starts with the one at which they were sent home.
  night = night_on(fall, "America/Chicago")
  for length in [210, 270] {
    shift = Shift { exit: Exit { kind: :sent_home, at: night.starts + 1m * length } }
    expect suggested(night, shift).ends == clock("01:30")
    expect to_times(suggested(night, shift), fall, night, shift, long_after).worked() == length
  }

  expect worked("22:00", "01:30", date: fall) fails e and e.field == "ends_pass"
  expect worked("01:30", "04:00", date: fall) fails e and e.field == "starts_pass"
}

test "any times are refused, or read back as they were entered" (
  starts: TimeOfDay,
  ends: TimeOfDay,
) {
  night =
    night_on(march(1), each("UTC", "Pacific/Kiritimati", "Pacific/Pago_Pago", "Asia/Kathmandu"))
  times = to_times(Entry { starts, ends }, march(1), night, Shift {}, long_after) catch _ { return }
  expect of(night, times).starts == TimeOfDay { ..starts, second: 0, ms: 0 }
  expect of(night, times).ends == TimeOfDay { ..ends, second: 0, ms: 0 }
  expect times.worked()
    == (ends.hour * 60 + ends.minute - starts.hour * 60 - starts.minute).floor_mod(1440)
}

test "choosing to leave only counts before the night's end, and if no exit was recorded" {
  night = night_on(march(1), "UTC")
  sent_home = Shift { exit: Exit { kind: :sent_home, at: night.starts + 1h } }
  early = Entry { starts: clock("22:00"), ends: clock("23:00"), chose_to_leave: true }
  expect to_times(early, march(1), night, Shift {}, long_after).chose_to_leave
  expect not to_times(early, march(1), night, sent_home, long_after).chose_to_leave
  expect not to_times(
    Entry { ..early, ends: clock("04:00") },
    march(1),
    night,
    Shift {},
    long_after,
  ).chose_to_leave
}

test "someone who leaves at the first 01:30 isn't refused, or paid until the second" {
  fall = Date { year: 2027, month: 11, day: 6 }
  night = night_on(fall, "America/Chicago")
  left = night.starts + 210m
  entry = of(night, Times { starts: night.starts, ends: left, chose_to_leave: true })
  expect to_times(entry, fall, night, Shift {}, each(long_after, left + 10m)).worked() == 210
}

// Lord Howe's clocks move by half an hour, Troll's by two hours, and Santiago's at midnight.
test "any times that were really worked can be entered, however the clocks change" (seed: u64) {
  zone_name = each("America/Chicago", "Australia/Lord_Howe", "Antarctica/Troll", "America/Santiago")
  clocks = tzdata.load(zone_name) else never
  first_change = clocks.next_change(march(1).start_of_day()) else never
  change = each(first_change, clocks.next_change(first_change) else never)
  date = clocks.to_local(change - 12h).date
  night = night_on(date, zone_name)
  var rng = random.new(seed)
  for _ in 0..10 {
    starts = night.starts - 4h + 1m * rng.below(240 + minutes.between(night.starts, night.ends))
    times = Times { starts, ends: starts + 1m * rng.below(961) }
    now = times.ends + 1m * rng.below(120)
    entry = of(night, times)
    expect to_times(entry, date, night, Shift {}, now) == times
    expect may_need_pass(night) or (entry.starts_pass is none and entry.ends_pass is none)
  }
}
