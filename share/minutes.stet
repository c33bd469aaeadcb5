// Lengths of time. Everything here is paid by the whole minute.

pub const longest_night = 14 * 60
pub const longest_sheet = 16 * 60

pub type Worked = Int where 0 <= it <= longest_sheet

pub type Guarantee = Int
  where 0 <= it <= longest_night and it % 15 == 0, "Choose a guarantee in quarter hours."

// Counts the whole minutes from one moment to a later one.
pub fn between(from: Moment, to: Moment) -> Int { (to - from).ms() / 60_000 }

// Writes a length as "3h 05m", "4h", "45m" or "-1h 30m".
pub fn text(minutes: Int) -> Text {
  sign = if minutes < 0 { "-" } else { "" }
  match (minutes.abs() / 60, minutes.abs() % 60) {
    (hours, 0) => "{sign}{hours}h"
    (0, rest) => "{sign}{rest}m"
    (hours, rest) => "{sign}{hours}h {rest.zero_pad(2)}m"
  }
}

expect [0, 45, 60, 185, 2400].map(text) == ["0h", "45m", "1h", "3h 05m", "40h"]
expect [-45, -60, -90].map(text) == ["-45m", "-1h", "-1h 30m"]
