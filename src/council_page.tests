// The quiz as a voter sees it in a race with several seats. The marks are on Parks, Buses, Homes
// and Taxes, and every figure is worked out by hand.
import test_tabs { BrowserTab, css }
import server/scenarios { becomes_true }
import ./account { signed_in }
import ./candidates
import ./main { play }
import ./people { invited }
import ./positions
import ./quiz_tab {
  asked, compared, double, go_back, may_reorder, open_quiz, out, outcome, ranking, reply, safe,
  slate, undo, why,
}
import ./town {
  Town, agree, agree_double, disagree, disagree_double, marks_with_di, responses, topics,
}

with scenarios, test_tabs

test "both seats are settled, and she isn't asked what could only reorder them" {
  play(() => {
    town = Town.council(marks_with_di)
    tab = town.vera.open_tab("/")
    expect tab.has_text(css("hgroup"), "to find your closest candidates.")
    tab.click("Find your matches")
    expect tab.is_visible("Vote for up to 2")
    expect why(tab) == "Picked to tell 4 contenders apart."
    reply(tab, "Parks", [double, "Agree"])
    reply(tab, "Buses", [double, "Agree"])
    expect ranking(tab) == ["Ann 4 points", "Bo 4 points", "Cy 0 points", "Di 0 points"]
    expect safe(tab) == ["Bo"] and tab.is_visible("Safe") and out(tab) == ["Cy"]
    expect tab.has_text(css("aside"), "because the same answers would lift the leaders too.")
    tab.click("How scoring works")
    expect tab.has_text(css("aside"), "The quiz only settles who your matches are.")
    expect why(tab) == "Picked to tell Ann, Bo, and Di apart."
    reply(tab, "Homes", ["Agree"])
    expect outcome(tab) == ["Settled", "You have 2 matches"] and slate(tab) == ["Ann", "Bo"]
    expect ranking(tab) == ["Ann 5 points", "Bo 4 points", "Cy 1 point", "Di 0 points"]
    expect asked(tab) == "" and tab.is_visible(may_reorder)

    tab.visit("/")
    expect tab.is_visible("Vote for up to 2") and slate(tab) == ["Ann", "Bo"]

    town.vera_says("Taxes", disagree_double)
    expect becomes_true(15s, () => slate(tab) == ["Bo", "Ann"])
  })
}

test "\"What decided it\" starts at the last seat, and compares any two" {
  play(() => {
    town = Town.council(marks_with_di)
    for i, response in [agree_double, agree_double, agree] { town.vera_says(topics[i], response) }
    tab = open_quiz(town)
    bo_and_cy: List<Text> = ["Where Bo is closer to you: +4", "Where Cy is closer to you: +1"]
    expect compared(tab) == bo_and_cy

    tab.type("Compare", "Cy")
    expect compared(tab) == bo_and_cy.reversed()
    tab.type("Compare", "Ann")
    tab.type("With", "Di")
    expect compared(tab) == ["Where Ann is closer to you: +5"]
    expect tab.texts(css(".stand p"))[..2] == ["Ann is with you (+2)", "Di takes the other side"]

    town.take_out("di")
    expect becomes_true(15s, () => compared(tab) == bo_and_cy)
  })
}

test "matches that a skipped statement could change aren't settled until she answers it" {
  play(() => {
    tab = open_quiz(Town.council(marks_with_di))
    for i, button in ["Agree", "Disagree", "Agree", "Skip"] { reply(tab, topics[i], [button]) }
    expect outcome(tab) == ["Not settled", "You have 2 matches so far"]
      and slate(tab) == ["Ann", "Cy"]
    expect ranking(tab) == ["Ann 2 points", "Cy 2 points", "Bo 1 point", "Di 1 point"]
    expect safe(tab) == ["Cy"] and out(tab).is_empty()

    tab.click(go_back)
    tab.click("Agree: More Taxes.")
    tab.click("Quiz")
    expect outcome(tab) == ["Settled", "You have 2 matches"] and slate(tab) == ["Ann", "Cy"]
    expect ranking(tab)[..2] == ["Ann 3 points", "Cy 2 points"] and not tab.is_visible(may_reorder)
  })
}

test "a tie for the last seat isn't broken by name" {
  play(() => {
    tab = open_quiz(Town.usual(seats: 2))
    reply(tab, "Parks", [double, "Agree"])
    reply(tab, "Homes", ["Agree"])
    reply(tab, "Taxes", ["Agree"])
    expect outcome(tab) == ["A tie", "You have 1 match"] and asked(tab) == ""
    expect slate(tab) == ["Ann", "Tied for 1 seat", "Bo", "Cy"] and safe(tab) == ["Ann"]
    expect ranking(tab) == ["Ann 4 points", "Bo 1 point", "Cy 1 point"]
    tab.visit("/")
    expect slate(tab) == ["Ann", "Tied for 1 seat", "Bo", "Cy"]
  })
}

test "a seat that nobody earns is empty" {
  play(() => {
    tab = open_quiz(Town.council(["+++.", "...+", "...."]))
    reply(tab, "Parks", [double, "Agree"])
    expect why(tab) == "Picked to tell Bo and Cy apart."
    (button, badge, headline) = each(
      ("Disagree", "Settled", "You have 1 match"),
      ("Skip", "Not settled", "You have 1 match so far"),
    )

    reply(tab, "Taxes", [button])
    expect outcome(tab) == [badge, headline] and asked(tab) == ""
    expect slate(tab) == ["Ann", "1 seat is empty"] and safe(tab) == ["Ann"]
    tab.visit("/")
    expect slate(tab) == ["Ann", "1 seat is empty"]
  })
}

test "with no match, every seat is either empty or tied for" {
  play(() => {
    tab = open_quiz(Town.council(["+...", "+...", "+..."]))
    expect why(tab) == "Asked to see whether anyone matches you"
    reply(tab, "Parks", ["Disagree"])
    expect outcome(tab) == ["No match", "Nobody matches you yet"]
      and slate(tab) == ["2 seats are empty"]
    tab.click(undo)
    reply(tab, "Parks", ["Agree"])
    expect outcome(tab) == ["A tie", "Nobody is a clear match"]
    expect slate(tab) == ["Tied for 2 seats", "Ann", "Bo", "Cy"]
  })
}

test "a second seat reopens a match that was settled, and keeps her answers" {
  play(() => {
    town = Town.usual()
    tab = open_quiz(town)
    reply(tab, "Parks", [double, "Agree"])
    reply(tab, "Buses", [double, "Agree"])
    expect outcome(tab) == ["Settled", "Ann is your closest match"] and slate(tab).is_empty()
    expect not tab.screen().contains("Safe") and not tab.screen().contains("Vote for up to")

    town.set_seats(2)
    expect becomes_true(15s, () => why(tab) == "Picked to tell Bo and Cy apart.")
    reply(tab, "Homes", ["Disagree"])
    reply(tab, "Taxes", ["Agree"])
    expect outcome(tab) == ["Settled", "You have 2 matches"] and slate(tab) == ["Ann", "Cy"]
    expect ranking(tab) == ["Ann 5 points", "Cy 2 points", "Bo 0 points"]
  })
}

test "with a seat for everyone, she's asked whether anyone else matches her" {
  play(() => {
    town = Town.usual()
    for topic in topics[..2] { town.vera_says(topic, agree_double) }
    town.set_seats(2)
    town.take_out("cy")
    tab = open_quiz(town)
    expect why(tab) == "Asked to see whether anyone else matches you"
    reply(tab, "Homes", ["Agree"])
    expect outcome(tab) == ["Settled", "You have 2 matches"] and slate(tab) == ["Ann", "Bo"]
    expect ranking(tab) == ["Ann 5 points", "Bo 1 point"]
    expect compared(tab) == ["Where Ann is closer to you: +4", "Where they score the same"]
    expect tab.texts(css(".stand p"))[..2] == ["Ann is with you (+2)", "Bo takes the other side"]
    expect responses(town.vera, town.race) == [agree_double, agree_double, agree, :unasked]
  })
}

fn long_name(number: Int) -> Text {
  "Maximiliana Wolfeschlegelsteinhausenbergerdorff-Featherstonehaugh {number.zero_pad(2)}"
}

// A race with ten seats. The newcomers agree with Parks, and so does Vera.
fn crowded_town(newcomers: Int) -> Town {
  town = Town.council(["-+++", "-+++", "-+++"])
  town.set_seats(10)
  admin = signed_in("admin")
  for number in 0..newcomers {
    (newcomer, _) = invited("new{number}")
    admin.send(Server.candidates.add(town.race, long_name(number), "new{number}@example.com"))
    newcomer.send(Server.positions.mark(town.race, town.statement("Parks"), :agree))
  }

  for topic in topics[..4] {
    town.vera_says(topic, if topic == "Parks" { agree } else { disagree })
  }

  town
}

test "ten long names are each on a line of their own, and none is in the headline" {
  play(() => {
    town = crowded_town(10)
    tab = open_quiz(town)
    expect outcome(tab) == ["Settled", "You have 10 matches"]
    expect slate(tab) == List.filled_by(10, long_name)
    tab.visit("/")
    expect slate(tab) == List.filled_by(10, long_name) and tab.is_visible("Vote for up to 10")
  })
}
