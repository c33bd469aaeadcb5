// What a supervisor might ask about before accepting a sheet. None of it stops one.
import ../share/minutes
import ./entries
import ./state { Night, Shift, Times }

// It takes a few minutes to hand in a scanner and reach the gate.
const leeway = 15

pub fn about(night: Night, shift: Shift, times: Times) -> List<Text> {
  if times.did_not_work { return [] }
  expected_end = match shift.exit?.kind {
    some(kind) => "being {kind.words()}"
    none => "the end"
  }

  [
    gap("Started", minutes.between(night.starts, times.starts), "the shift did"),
    gap(
      "Finished",
      minutes.between(to_the_minute(entries.expected_end(night, shift)), times.ends),
      expected_end,
    ),
  ].filter_map(concern => concern)
}

fn gap(verb: Str, minutes_late: Int, expected: Str) -> Text? {
  if minutes_late.abs() <= leeway { return none }
  side = if minutes_late > 0 { "after" } else { "before" }
  "{verb} {minutes.text(minutes_late.abs())} {side} {expected}"
}

// An exit is recorded to the millisecond, but shown to the minute.
fn to_the_minute(moment: Moment) -> Moment {
  Moment.from_ms(moment.ms().floor_div(60_000) * 60_000)
}
