// The switch that counts an answer double, as a voter leaves the quiz and comes back. The marks are
// Ann ++++, Bo --+- and Cy ---+, on Parks, Buses, Homes and Taxes.
import test_tabs { BrowserTab, css }
import server/scenarios { wait }
import ./council_page { ranking, reply, three }
import ./main { play }
import ./positions
import ./quiz_page { asked, double, open_quiz }
import ./town { Town }

with scenarios, test_tabs

// Vera has agreed with Parks, and has turned the switch on for Buses.
fn doubling_buses() -> (Town, BrowserTab) {
  town = Town.council(three, seats: 1)
  tab = open_quiz(town)
  reply(tab, "Parks", ["Agree", double])
  (town, tab)
}

// Only Chromium can measure an element, so this moves the test there.
fn use_chromium(tab: BrowserTab) { _ = tab.bounding_box(css("body")) }

test "after Back, the switch is off if she's asked another statement" {
  set_time_limit(2m)
  play(() => {
    (_, tab) = doubling_buses()
    use_chromium(tab)
    tab.click("Your answers")
    tab.click("Disagree: More Parks.")
    tab.back()
    expect asked(tab) == "More Homes." and not tab.is_checked(double)
    tab.click("Agree")
    expect ranking(tab) == ["Bo 2 points", "Ann 1 point", "Cy 1 point"]
  })
}

test "after a reload, the switch is off if she's asked another statement" {
  set_time_limit(2m)
  play(() => {
    (town, tab) = doubling_buses()
    use_chromium(tab)
    town.ann.send(Server.positions.mark(town.race, town.statement("Buses"), :disagree))
    wait(15s)
    expect asked(tab) == "More Buses." and tab.is_checked(double)
    tab.reload()
    expect asked(tab) == "More Homes." and not tab.is_checked(double)
    tab.click("Agree")
    expect ranking(tab) == ["Ann 2 points", "Bo 1 point", "Cy 0 points"]
  })
}

test "after Back or a reload, the switch is still on if she's asked the same statement" {
  play(() => {
    (_, tab) = doubling_buses()
    if each(false, true) {
      tab.reload()
    } else {
      tab.click("Your answers")
      tab.back()
    }

    expect tab.is_checked(double)
    reply(tab, "Buses", ["Agree"])
    expect ranking(tab)[0] == "Ann 3 points"
  })
}
