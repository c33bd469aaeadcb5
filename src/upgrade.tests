// These start on a data folder that was saved, in a scene, by the last version whose records had no
// names. It can't be made again by this one, so keep it as it is.
//
// Eli planned March 1 with Ana, Ben and Cy, and Dee added Flo and Gus, who hadn't joined. She sent
// Ben and Flo home at 23:00. At 09:00 the next morning she accepted Ben's sheet, closed run 1,
// changed her name to Deena, and withdrew Flo's invitation.
import calls { Edit }
import server/scenarios { kill, start }
import ./account { signed_in }
import ./exits
import ./helpers { march, run_rows, wait_until }
import ./history
import ./main { scene_settings }
import ./people { id_of }
import ./renaming
import ./review
import ./runs

with scenarios

const header: [u8] = embed "../test/earlier_release/state.0"
const journal: [u8] = embed "../test/earlier_release/state.1"
const journal_end: [u8] = embed "../test/earlier_release/state.end"
const repeats: [u8] = embed "../test/earlier_release/state.repeats"

fn play_on_earlier_data(scene: fn()) {
  files: [(Str, [u8])] = [
    ("data/state.0", header),
    ("data/state.1", journal),
    ("data/state.end", journal_end),
    ("data/state.repeats", repeats),
  ]

  scenarios.run(main.main, autostart: false, settings: scene_settings(), files: files, () => {
    wait_until(2, "10:00")
    start([])
    scene()
  })
}

test "earlier records keep the names that people had when this version first started" {
  play_on_earlier_data(() => {
    dee = signed_in("dee")
    (dee_id, ben_id) = (id_of(dee, "dee"), id_of(dee, "ben"))
    for (was, name) in [("Deena", "Di"), ("Di", "Dot")] {
      _ = dee.send(Server.renaming.rename(dee_id, Edit.of(was, name)))
      for _ in 0..2 {
        expect dee.send(Server.history.of_shift(march(1), ben_id)).map(event => event.text)
          == ["Put on the crew by Eli", "Sent home by Deena", "Ben handed in", "Accepted by Deena"]
        expect dee.send(Server.runs.closed()).map(run => run.closed_by) == ["Deena"]
        expect run_rows(dee, 1) == ["1,2027-03-01,Ben,ben@example.com,sheet,60,180,240"]
        kill()
        start([])
      }
    }

    dee.send(Server.exits.mark_absent(march(1), id_of(dee, "cy")))
    expect dee.send(Server.history.of_shift(march(1), id_of(dee, "cy"))).last()?.text
      == "Marked absent by Dot"
  })
}

test "an invitation that an earlier version withdrew isn't chased, but one that's still open is" {
  play_on_earlier_data(() => {
    dee = signed_in("dee")
    expect dee.send(Server.review.queue()).outstanding.map(it => it.name) == ["Ana", "Cy", "Gus"]
    expect dee.send(Server.runs.next(march(1))).unaccepted == 3
  })
}
