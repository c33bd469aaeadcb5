// The four weeks for which missing sheets, turns, absences and declined corrections are listed. The
// screens say "four weeks" in their own words.
import time { Date }

const days = 28

// Nights go by their dates, so one drops out as the hub's date changes.
pub fn first_date(today: Date) -> Date { today.plus_days(-days) else today }

// Anything else drops out at the time of day that it happened.
pub fn includes(moment: Moment, now: Moment) -> Bool { now < moment + 24h * days }
