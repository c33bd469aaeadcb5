// All that has happened to one shift, oldest first.
import locale
import ../../src/history { ShownEvent }
import ./night_parts { short_date }
import ./pay_parts { times_text }

pub view HistoryList(events: [ShownEvent]) {
  <section>
    <h2>"History"</h2>
    <ol class="history">
      for index, event in events key index {
        <li>
          <p>
            {event.text}
            if event.entry is some(entry) { " {times_text(entry)}" }
            if not event.remark.is_blank() { ": “{event.remark}”" }
          </p>
          <small class="muted">"{short_date(event.date)}, {locale.time(event.time)}"</small>
        </li>
      }
    </ol>
  </section>
}
