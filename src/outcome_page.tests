// The sentence that explains each way that a quiz can end, with one seat and with several. The one
// for stopping early is in so_far_page.tests.
import test_tabs { BrowserTab, css }
import server/scenarios { becomes_true }
import ./main { play }
import ./quiz_tab { after_parks, double, explanation, open_quiz, outcome, ranking, reply, slate }
import ./town { Town, marks_with_di }

with scenarios, test_tabs

const all_alike: List<Str> = ["++..", "++..", "++.."]
const can_go_back = "You can still go back to what you skipped."

fn ranking_heading(tab: BrowserTab) -> Text { tab.texts(css("aside h2")).join("") }

fn agree_unasked(tab: BrowserTab, topics: [Str]) {
  tab.click("Your answers")
  for topic in topics { tab.click("Agree: More {topic}.") }
  tab.click("Quiz")
}

test "one settled seat is explained, before and after she answers the rest" {
  play(() => {
    tab = open_quiz(Town.usual())
    expect ranking_heading(tab) == "So far"
    for topic in ["Parks", "Buses"] { reply(tab, topic, [double, "Agree"]) }
    expect outcome(tab) == ["Settled", "Ann is your closest match"]
    expect explanation(tab)
      == "However you answered the rest, even counting them double, nobody could catch up."
    expect ranking_heading(tab) == "Your ranking"

    agree_unasked(tab, ["Homes", "Taxes"])
    expect explanation(tab) == "You've answered every statement, and nobody agrees with you more."
    expect ranking(tab) == ["Ann 6 points", "Bo 1 point", "Cy 1 point"]
  })
}

test "two settled seats are explained, before and after she answers the rest" {
  play(() => {
    tab = open_quiz(Town.council(marks_with_di))
    for topic in ["Parks", "Buses"] { reply(tab, topic, [double, "Agree"]) }
    reply(tab, "Homes", ["Agree"])
    expect outcome(tab)[0] == "Settled" and slate(tab) == ["Ann", "Bo"]
    expect explanation(tab)
      == "However you answered the rest, even counting them double, no match could be added, dropped or tied."

    agree_unasked(tab, ["Taxes"])
    expect explanation(tab)
      == "You've answered every statement, and nobody else agrees with you as much."
  })
}

test "a result that isn't settled says what going back could do" {
  play(() => {
    (town, tab) = after_parks()
    for topic in ["Buses", "Homes", "Taxes"] { reply(tab, topic, ["Skip"]) }
    expect outcome(tab)[0] == "Not settled"
    expect explanation(tab)
      == "There's nothing more worth asking. But if you go back to what you skipped, someone could still catch up."

    town.set_seats(2)
    expect becomes_true(15s, () => slate(tab) == ["Ann", "1 seat is empty"])
    expect outcome(tab)[0] == "Not settled"
    expect explanation(tab)
      == "There's nothing more worth asking. But if you go back to what you skipped, your matches could still change."
  })
}

test "a tie says that nothing is left to ask, and whether she can go back" {
  play(() => {
    (seats, nothing_left) = each(
      (1, "Nothing that's left to ask separates them."),
      (2, "Nothing that's left to ask breaks the tie."),
    )

    (tab, skips) = (open_quiz(Town.council(all_alike, seats: seats)), each(false, true))
    if skips { reply(tab, "Parks", ["Skip"]) }
    reply(tab, if skips { "Buses" } else { "Parks" }, ["Agree"])
    expect outcome(tab)[0] == "A tie"
    expect explanation(tab) == if skips { "{nothing_left} {can_go_back}" } else { "{nothing_left}" }
  })
}

test "no match says that nothing is left to ask, or else that she can go back" {
  play(() => {
    (button, expected) = each(
      ("Disagree", "No candidate has earned a point, and their positions leave nothing to ask."),
      ("Skip", "No candidate has earned a point. You can still go back to what you skipped."),
    )

    tab = open_quiz(Town.council(all_alike, seats: each(1, 2)))
    reply(tab, "Parks", ["Disagree"])
    reply(tab, "Buses", [button])
    expect outcome(tab)[0] == "No match" and explanation(tab) == expected
  })
}
