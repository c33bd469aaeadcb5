// Follows "Trying it" in README.md, so change the two together.
import test_tabs { BrowserTab, css, open_tab }
import server/scenarios { checkpoint, wait }
import ./account { mailed_code, sign_in_by_form, signed_in }
import ./main { play }

fn accept_invitation(tab: BrowserTab, login: Str, code: Str) {
  tab.visit("/reset#{code}")
  tab.type("Password", "a-password")
  tab.click("Set password")
  tab.click("Sign in with it")
  sign_in_by_form(tab, login, "a-password")
}

fn hand_in_an_hour(tab: BrowserTab) {
  tab.click("Hand in Mon, Mar 1")
  tab.type("Finished", "09:00")
  tab.click("Hand in")
}

test "the README's example goes from an empty hub to a pay run's file" with scenarios, test_tabs {
  play(() => {
    (office, since) = (open_tab("/"), checkpoint())
    sign_in_by_form(office, "admin", "a-password")
    office.click("People")
    for (name, login) in [("Ana", "ana"), ("Ben", "ben")] {
      office.click("Invite someone")
      office.type("Their name", name)
      office.type("Their email", "{login}@example.com")
      office.click("Invite")
    }

    office.click("Schedule")
    office.click("Plan nights")
    office.type("Starts", "08:00")
    office.type("Ends", "14:00")
    for date in ["Tue, Mar 2", "Wed, Mar 3", "Thu, Mar 4", "Fri, Mar 5"] { office.click(date) }
    office.click("Add to the schedule")

    phone = open_tab("/", browser: "private")
    accept_invitation(phone, "ana", mailed_code("ana", since))
    phone.click("I'd like to leave early")

    office.click("Tonight")
    office.type("How many can go", "2")
    expect office.texts(css(".who div")) == ["Release Ana", "Send home Ben"]
    expect office.texts(css(".cost .main dd")) == ["3h"]
    office.click("Let 2 go now")
    office.click("Let them go")

    wait(3s)
    hand_in_an_hour(phone)
    accept_invitation(phone, "ben", mailed_code("ben", since))
    hand_in_an_hour(phone)

    office.visit("/sheets")
    expect office.texts(css(".pays strong")) == ["1h", "4h"]
    for name in ["Ana", "Ben"] { office.click("Accept {name}'s sheet for Mon, Mar 1") }
    office.click("Pay runs")
    office.type("Last night in the run", "2027-03-01")
    office.press("enter")
    office.click("Close run 1")
    office.click("Close it")
    address = office.attribute("Download run 1", "href") else never
    expect signed_in("admin").get(address).body.lines() == [
      "Run,Night,Sorter,Email,Kind,Minutes worked,Minutes added,Minutes paid",
      `"1","2027-03-01","Ana","ana@example.com","sheet","60","0","60"`,
      `"1","2027-03-01","Ben","ben@example.com","sheet","60","180","240"`,
    ]
  })
}
