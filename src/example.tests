// The steps under "Trying it" in README.md, so change the two together.
import test_tabs { BrowserTab, open_tab }
import server/scenarios { Checkpoint, checkpoint }
import ./account { join_by_form, mailed_code, sign_in_by_form }
import ./main { play }
import ./quiz_tab { asked, outcome, ranking }

with scenarios, test_tabs

fn set_up_race(tab: BrowserTab) {
  tab.click("Manage")
  tab.type("Title", "Mayor")
  tab.click("Add race")
  for (topic, text) in [("Parks", "Build a park."), ("Buses", "Run more buses.")] {
    tab.click("Add statement")
    tab.type("Topic", topic)
    tab.type("Statement", text)
    tab.click("Add")
  }

  for name in ["Ann", "Bo"] {
    tab.type("Name on the ballot", name)
    tab.type("Email", "{name.lower_ascii()}@example.com")
    tab.click("Add candidate")
  }

  tab.click("Open to voters")
}

fn accept_and_mark(tab: BrowserTab, name: Str, since: Checkpoint, on_the_park: Str) {
  tab.visit("/reset#{mailed_code(name, since)}")
  tab.type("Password", "a-password")
  for button in ["Set password", "Sign in with it"] { tab.click(button) }
  sign_in_by_form(tab, name, "a-password")
  tab.click("Edit your positions")
  tab.click("{on_the_park}: Build a park.")
  tab.click("Agree: Run more buses.")
}

test "the README's example goes from an empty server to a voter's first result" {
  play(() => {
    (tab, since) = (open_tab("/"), checkpoint())
    sign_in_by_form(tab, "admin", "a-password")
    set_up_race(tab)
    accept_and_mark(tab, "ann", since, "Agree")
    accept_and_mark(tab, "bo", since, "Disagree")

    tab.click("Sign out")
    join_by_form(tab, "vera")
    tab.click("Find your match")
    expect asked(tab) == "Build a park."
    tab.click("Agree")
    expect outcome(tab) == ["Settled", "Ann is your closest match"]
    expect ranking(tab) == ["Ann 1 point", "Bo 0 points"]
  })
}
