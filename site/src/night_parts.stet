// How nights and weeks are written, wherever they're shown.
import icons { Icon }
import locale
import time { Date }
import ../../share/minutes
import ../../src/nights { ShownNight, Terms }

// As in "Mon, Mar 1".
pub fn short_date(date: Date) -> Text {
  "{locale.date(date, :short_weekday)}, {locale.date(date, :month_and_day)}"
}

pub fn hours_text(terms: Terms) -> Text {
  "{locale.time(terms.starts)} – {locale.time(terms.ends)}"
}

pub fn guarantee_text(terms: Terms) -> Text { "{minutes.text(terms.guarantee)} guaranteed" }

pub view PhaseBadge(night: ShownNight) {
  match night.phase {
    :upcoming if night.is_fixed => <span class="badge primary">"Fixed"</span>
    :upcoming => <span class="badge">"Planned"</span>
    :under_way => <span class="badge success">"Under way"</span>
    :over => <span class="badge">"Over"</span>
  }
}

pub fn week_text(monday: Date) -> Text {
  sunday = monday.plus_days(6) else monday
  "{locale.date(monday, :month_and_day)} – {locale.date(sunday)}"
}

// Links to the other weeks of the screen at `/section`.
pub view WeekLinks(section: Str, monday: Date) {
  <nav class="row week-links" aria-label="Weeks">
    if monday.plus_days(-7) is some(previous) {
      <a class="button icon" href="/{section}?week={previous}" aria-label="Previous week">
        <Icon name={icons.chevron_left}/>
      </a>
    }
    <a class="button" href="/{section}">"This week"</a>
    if monday.plus_days(7) is some(next) {
      <a class="button icon" href="/{section}?week={next}" aria-label="Next week">
        <Icon name={icons.chevron_right}/>
      </a>
    }
  </nav>
}

pub view GuaranteeOptions() {
  for length in 0..=minutes.longest_night by 15 {
    <option value={length}>{minutes.text(length)}</option>
  }
}
