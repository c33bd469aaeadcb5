import calls { ExportCall }
import tasks
import test_tabs { BrowserTab, css }
import server/scenarios { TestClient, anonymous, checkpoint, kill, start, wait }
import ./account { mailed_code, signed_in }
import ./exits
import ./helpers {
  TestSorter, accept_corrections, accept_waiting, close_run, correct, hand_in, line_on, march,
  report_rows, run_rows, send_home, wait_until,
}
import ./history
import ./hours
import ./main { play }
import ./people { Person, invited }
import ./reset
import ./roles { Role }
import ./runs

with scenarios

data Hub { admin: TestClient, dee: TestClient, eli: TestClient, sorters: List<TestSorter> }

// Ana, Bne and Cy are on March 1 and 2, and Dee and Eli are supervisors.
fn misspelled_hub() -> Hub {
  (eli, sorters) = helpers.hub(["Ana", "Bne", "Cy"], days: [1, 2], supervisor: "Eli")
  Hub { admin: signed_in("admin"), dee: invited("Dee", :supervisor).0, eli, sorters }
}

fn Hub.person(self, login: Str) -> Person {
  @admin.send(Server.people.list()).first_where(it => it.email == "{login}@example.com") else never
}

// The call that a form would make if it were opened now.
fn Hub.naming(self, login: Str, name: Str) -> ExportCall<UserName> {
  person = @person(login)
  Server.renaming.rename(person.id, Edit.of(person.name, name))
}

test "a new name is used at once and after a restart, and the account is as it was" {
  play(() => {
    hub = misspelled_hub()
    (was, since) = (hub.person("bne"), checkpoint())
    expect hub.dee.send(hub.naming("bne", "Ben")) == "Ben"
    expect hub.person("bne") == Person { ..was, name: "Ben" }
    for day in [1, 2] { expect line_on(hub.eli, day) == ["Ana", "Ben", "Cy"] }
    expect hub.sorters[1].client.send(Server.account.me()).name == "Ben"

    kill()
    start([])
    expect signed_in("bne").send(Server.account.me()).name == "Ben"
    wait(1m)
    expect since.outgoing_calls("MAIL").is_empty()
  })
}

test "a supervisor renames themselves but not another, and a sorter renames nobody" {
  play(() => {
    hub = misspelled_hub()
    _ = hub.admin.send(hub.naming("admin", "Pat"))
    _ = hub.dee.send(hub.naming("dee", "Deena"))
    expect hub.person("dee").name == "Deena"
    for login in ["eli", "admin"] {
      expect hub.dee.send(hub.naming(login, "Max")) fails e and e.kind is :forbidden
    }

    _ = hub.admin.send(hub.naming("dee", "Dee"))
    for login in ["ana", "cy"] {
      call = hub.naming(login, "Max")
      expect hub.sorters[0].client.send(call) fails e and e.kind is :forbidden
      expect anonymous().send(call) fails e and e.kind is :signed_out
    }

    expect hub.admin.send(Server.people.list()).map(person => person.name).sorted()
      == ["Ana", "Bne", "Cy", "Dee", "Eli", "Pat"]

    hub.admin.send(Server.people.set_role(hub.person("eli").id, :admin))
    expect hub.eli.send(hub.naming("admin", "Patricia")) == "Patricia"
  })
}

test "an old form doesn't rename someone who has been promoted, or whose invitation has gone" {
  play(() => {
    hub = misspelled_hub()
    hub.dee.send(Server.people.invite("Flo", "flo@example.com", :sorter))
    (for_cy, for_flo) = (hub.naming("cy", "Cyrus"), hub.naming("flo", "Florence"))
    hub.admin.send(Server.people.set_role(hub.person("cy").id, :supervisor))
    hub.admin.send(Server.people.withdraw(hub.person("flo").id))
    expect hub.dee.send(for_cy) fails e and e.kind is :forbidden
    expect hub.dee.send(for_flo) fails e and e.kind is :not_found
  })
}

test "inviting another supervisor again is no way for a supervisor to rename them" {
  play(() => {
    hub = misspelled_hub()
    hub.admin.send(Server.people.invite("Flo", "flo@example.com", each<Role>(:supervisor, :admin)))
    expect hub.dee.send(Server.people.invite("Max", "flo@example.com", :sorter)) fails e
      and e.kind is :forbidden
    expect hub.person("flo").name == "Flo"
  })
}

test "a name isn't blank, has up to 100 characters, and may be shared" {
  play(() => {
    hub = misspelled_hub()
    call = hub.naming("cy", "TYPED")
    for (typed, status) in [
      ("", 400),
      ("   ", 400),
      ("é".repeat(101), 400),
      ("é".repeat(100), 200),
    ] {
      expect hub.person("cy").name == "Cy"
      unchecked = ExportCall { ..call, body: call.body.replace("TYPED", typed) }
      expect hub.dee.post_call(unchecked).status() == status
    }

    expect hub.person("cy").name == "é".repeat(100)
    _ = hub.dee.send(hub.naming("cy", "Ana"))
    expect hub.dee.send(Server.people.list())
        .filter(it => it.name == "Ana")
        .map(it => it.email)
        .sorted()
      == ["ana@example.com", "cy@example.com"]
  })
}

test "a name that has changed since the form was opened isn't saved over" {
  play(() => {
    hub = misspelled_hub()
    from_old_form = hub.naming("bne", each("Benny", "Ben", "Bne"))
    _ = hub.dee.send(hub.naming("bne", "Ben"))
    expect hub.admin.send(from_old_form) fails e
      and e.message.starts_with("Someone else has changed")
    expect hub.person("bne").name == "Ben"
    expect hub.admin.send(hub.naming("bne", "Benny")) == "Benny"
  })
}

test "when two supervisors rename someone at once, just one name is taken" {
  play(() => {
    hub = misspelled_hub()
    (supervisors, names) = ([hub.dee, hub.eli], ["Ben", "Benny"])
    forms = names.map(name => hub.naming("bne", name))
    statuses =
      simulate(only: [], () => tasks.map_index(2, i => supervisors[i].post_call(forms[i]).status()))
    expect statuses.sorted() == [200, 400]
    expect hub.person("bne").name == names[statuses.find(200) else never]
  })
}

test "a tie in the line goes by the new name, and a last turn stays with its sorter" {
  play(() => {
    hub = misspelled_hub()
    _ = hub.dee.send(hub.naming("ana", "Zoe"))
    wait_until(1, "23:00")
    expect line_on(hub.eli, 1) == ["Bne", "Cy", "Zoe"]
    hub.eli.send(Server.exits.let_go(march(1), [send_home(hub.sorters[1])]))
    wait_until(2, "09:00")
    _ = hub.dee.send(hub.naming("bne", "Abe"))
    wait_until(2, "23:00")
    expect line_on(hub.eli, 2) == ["Cy", "Zoe", "Abe"]
  })
}

test "Hours, the report and the next run have the new name, and a closed run keeps the old" {
  play(() => {
    hub = misspelled_hub()
    (cy, name) = (hub.sorters[2], "Cyrus O'Neil, Jr.")
    _ = hub.dee.send(hub.naming("cy", name))
    wait_until(2, "09:00")
    hand_in(cy, "22:00", "04:00")
    accept_waiting(hub.eli)
    expect hub.eli.send(Server.hours.everyone(march(1))).sorters
      .any(row => row.name == name and row.total.paid() == 360)
    expect hub.eli.get("/payroll/2027-03-01").body
      .lines()[1]
      .starts_with(
        `"2027-03-01","Cyrus O'Neil, Jr.","cy@example.com","22:00","04:00","regular","360","0","360"`
      )
    close_run(hub.eli, day: 1)
    first_file = copy hub.eli.get("/run-files/1").body
    expect first_file.lines()[1..]
      == [`"1","2027-03-01","Cyrus O'Neil, Jr.","cy@example.com","sheet","360","0","360"`]

    _ = hub.dee.send(hub.naming("cy", "Cyrus"))
    expect hub.eli.send(Server.runs.next(march(1))).proposal.rows == 0
    expect report_rows(hub.eli)[0].contains(",Cyrus,cy@")
    correct(cy, "22:00", "03:00")
    accept_corrections(hub.eli)
    close_run(hub.eli, day: 1)
    expect hub.eli.get("/run-files/1").body == first_file
    expect run_rows(hub.eli, 2) == ["2,2027-03-01,Cyrus,cy@example.com,correction,-60,0,-60"]
  })
}

test "a history and a closed run keep the names that people had at the time" with test_tabs {
  play(() => {
    (eli, [_, ben, _]) = helpers.hub(["Ana", "Ben", "Cy"], supervisor: "Eli") else never
    (dee, dee_id) = invited("Dee", :supervisor)
    wait_until(1, "23:00")
    dee.send(Server.exits.let_go(march(1), [send_home(ben)]))
    wait_until(2, "09:00")
    hand_in(ben, "22:00", "23:00")
    accept_waiting(dee)
    close_run(dee, day: 1)
    _ = dee.send(Server.renaming.rename(ben.id, Edit.of("Ben", "Benjamin")))
    _ = dee.send(Server.renaming.rename(dee_id, Edit.of("Dee", "Eli")))
    correct(ben, "22:00", "23:05")

    for _ in 0..2 {
      expect ben.client.send(Server.history.of_shift(march(1), none)).map(event => event.text) == [
        "Put on the crew by Eli",
        "Sent home by Dee",
        "Ben handed in",
        "Accepted by Dee",
        "Benjamin handed in a correction",
      ]

      tab = eli.open_tab("/runs")
      expect tab.texts(css(".closed tbody td:nth-child(4)")) == ["Dee"]
      tab.visit("/hours")
      expect tab.texts(css(".report tbody tr > :first-child")) == ["Ana", "Benjamin", "Cy"]
      tab.close()
      kill()
      start([])
    }
  })
}

test "someone who is invited or disabled is renamed, and stays so" {
  play(() => {
    hub = misspelled_hub()
    since = checkpoint()
    hub.dee.send(Server.people.invite("Flo", "flo@example.com", :sorter))
    code = mailed_code("flo", since)
    _ = hub.dee.send(hub.naming("flo", "Florence"))
    wait(1m)
    expect hub.person("flo").is_invited and since.outgoing_calls("MAIL").size == 1
    anonymous().send(Server.reset.set_password(code, "a-password"))
    expect signed_in("flo").send(Server.account.me()).name == "Florence"

    hub.dee.send(Server.people.set_disabled(hub.person("cy").id, true))
    _ = hub.dee.send(hub.naming("cy", "Cyrus"))
    expect hub.person("cy").name == "Cyrus" and hub.person("cy").is_disabled
    expect anonymous().send(Server.account.sign_in("cy@example.com", "a-password")) fails _
  })
}

// ## Screens

fn open_form(tab: BrowserTab, login: Str) {
  tab.click("Change {login}@example.com")
  tab.click("Rename")
}

fn save(tab: BrowserTab, name: Str) {
  tab.type("Name", name)
  tab.click("Save")
}

// Each cell begins with its avatar's initials.
fn names_listed(tab: BrowserTab) -> List<Text> {
  tab.texts(css("tbody tr > :first-child")).map(cell => Text(cell.cut(' ').1 else never))
}

test "Rename under People changes the name on the screens that are open" with test_tabs {
  play(() => {
    hub = misspelled_hub()
    (tab, bens) = (hub.dee.open_tab("/people"), hub.sorters[1].client.open_tab("/"))
    open_form(tab, "bne")
    expect tab.value("Name") == "Bne"
    save(tab, "Ben")
    expect tab.count(css("dialog")) == 0
    expect names_listed(tab) == ["Admin", "Ana", "Ben", "Cy", "Dee", "Eli"]
    wait(3s)
    expect bens.texts(css(".me .wide-only")) == ["Ben"]
    for day in [1, 2] {
      tab.visit("/schedule/{march(day)}")
      expect tab.texts(css("main li strong")) == ["Ana", "Ben", "Cy"]
    }
  })
}

test "Rename refuses a blank or a long name, and starts afresh after Cancel" with test_tabs {
  play(() => {
    hub = misspelled_hub()
    tab = hub.dee.open_tab("/people")
    open_form(tab, "cy")
    for typed in [Text(""), "   ", "x".repeat(101)] {
      save(tab, typed)
      expect tab.count(css(".field-error")) == 1 and hub.person("cy").name == "Cy"
    }

    expect tab.is_visible("Enter a name of up to 100 characters.")
    tab.click("Cancel")
    open_form(tab, "cy")
    expect tab.value("Name") == "Cy"
    save(tab, "x".repeat(100))
    expect hub.person("cy").name == "x".repeat(100)
    open_form(tab, "cy")
    save(tab, "Ana")
    expect names_listed(tab) == ["Admin", "Ana", "Ana", "Bne", "Dee", "Eli"]
  })
}

test "if a name changes while Rename is open, saving is refused until it's opened again"
    with test_tabs {
  play(() => {
    hub = misspelled_hub()
    (dees, admins) = (hub.dee.open_tab("/people"), hub.admin.open_tab("/people"))
    for tab in [dees, admins] { open_form(tab, "bne") }
    if each(true, false) { admins.type("Name", "Benny") }
    save(dees, "Ben")
    wait(3s)
    for _ in 0..2 {
      save(admins, "Benny")
      expect admins.has_text(css("dialog"), "Someone else has changed this name to Ben.")
      expect hub.person("bne").name == "Ben"
    }

    admins.click("Cancel")
    open_form(admins, "bne")
    expect admins.value("Name") == "Ben"
    save(admins, "Benny")
    expect hub.person("bne").name == "Benny"
  })
}

test "a supervisor is offered Rename for each sorter, and an admin for everyone else"
    with test_tabs {
  play(() => {
    hub = misspelled_hub()
    hub.dee.send(Server.people.invite("Flo", "flo@example.com", :sorter))
    hub.dee.send(Server.people.set_disabled(hub.person("cy").id, true))
    (dees, admins) = (hub.dee.open_tab("/people"), hub.admin.open_tab("/people"))
    for login in ["eli", "admin"] { expect not dees.is_visible("Change {login}@example.com") }
    for (tab, login) in [(dees, "flo"), (dees, "cy"), (admins, "eli")] {
      open_form(tab, login)
      save(tab, "Max")
      expect hub.person(login).name == "Max"
    }
  })
}

test "a supervisor or an admin changes their own name on their account's page" with test_tabs {
  play(() => {
    hub = misspelled_hub()
    for (client, was, name) in [(hub.admin, "Admin", "Pat"), (hub.dee, "Dee", "Deena")] {
      tab = client.open_tab("/account")
      tab.click("Change name")
      expect tab.value("Name") == was
      save(tab, name)
      expect tab.is_visible("Your name is {name}") and tab.texts(css(".me .wide-only")) == [name]
    }
  })
}

test "Change name is refused if an admin has renamed that supervisor since it opened"
    with test_tabs {
  play(() => {
    hub = misspelled_hub()
    tab = hub.dee.open_tab("/account")
    tab.click("Change name")
    _ = hub.admin.send(hub.naming("dee", "Dee Smith"))
    wait(3s)
    save(tab, "Deena")
    expect tab.has_text(css("dialog"), "Someone else has changed this name to Dee Smith.")
    expect hub.person("dee").name == "Dee Smith"
  })
}

test "a sorter's account page tells them to ask a supervisor to change their name" with test_tabs {
  play(() => {
    tab = invited("Ana").0.open_tab("/account")
    expect tab.is_visible("Your name is Ana") and not tab.is_visible("Change name")
    expect tab.is_visible("Payroll reads it, so ask a supervisor to change it.")
  })
}
