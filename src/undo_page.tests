// "Undo last answer", on a bad connection and beside a second device. The marks are Ann ++++,
// Bo --+- and Cy ---+, on Parks, Buses, Homes and Taxes.
import test_tabs { BrowserTab }
import server/scenarios { wait }
import ./answers { responses }
import ./council_page { ranking, reply, three }
import ./main { play }
import ./quiz_page { asked, open_quiz }
import ./town { Town, agree, disagree }

with scenarios, test_tabs

const undo = "Undo last answer"

// Vera has agreed with Parks, and is being asked Buses.
fn after_parks() -> (Town, BrowserTab) {
  town = Town.council(three, seats: 1)
  tab = open_quiz(town)
  reply(tab, "Parks", ["Agree"])
  wait(1s)
  (town, tab)
}

test "Undo is off while an answer or a skip is on its way, and then takes back that one" {
  play(() => {
    (town, tab) = after_parks()
    button = each("Disagree", "Skip")
    tab.set_network(each(:late_request(1500ms), :late_reply(1500ms)))
    reply(tab, "Buses", [button])
    wait(1s)
    expect tab.is_disabled(undo)

    wait(1s)
    expect asked(tab) == "More Homes."
    if button == "Disagree" {
      expect ranking(tab) == ["Ann 1 point", "Bo 1 point", "Cy 1 point"]
    }

    tab.click(undo)
    expect asked(tab) == "More Buses."
    expect ranking(tab) == ["Ann 1 point", "Bo 0 points", "Cy 0 points"]
    expect responses(town.vera, town.race) == [agree, :unasked, :unasked, :unasked]
  })
}
