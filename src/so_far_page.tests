// A voter looks at her result so far. The marks are on Parks, Buses, Homes and Taxes, and every
// figure is worked out by hand.
import test_tabs { BrowserTab, css }
import server/scenarios { becomes_true, wait }
import ./answers
import ./main { play }
import ./matching/score { Answer, Response, Stance }
import ./positions
import ./quiz_tab {
  after_parks, asked, ballot_card, compared, counts, double, go_back, look, may_reorder, open_quiz,
  outcome, ranking, reply, slate, undo,
}
import ./town { Town, agree, agree_double, disagree, marks_with_di, responses, topics }

with scenarios, test_tabs

const stopped_early = "You stopped early. More answers could change this."

test "she looks after one answer, and then keeps going until her match is settled" {
  play(() => {
    town = Town.usual()
    tab = open_quiz(town)
    expect not tab.is_visible(look)
    reply(tab, "Parks", ["Agree", look])
    expect outcome(tab) == ["Not settled", "Ann is ahead"] and tab.is_visible(stopped_early)
    expect counts(tab) == ["1 of 1", "1", "0", "3"] and asked(tab) == ""
    expect compared(tab) == ["Where Ann is closer to you: +1"]
    expect tab.texts(css(".stand p")) == ["Ann is with you (+1)", "Bo takes the other side"]
    expect not tab.is_visible(go_back) and not tab.is_visible(look)
    expect tab.is_focused(css(".outcome"))

    for key in ["a", "d", "s", "2"] { tab.press(key) }
    expect responses(town.vera, town.race) == [agree, :unasked, :unasked, :unasked]

    tab.click("Keep going")
    expect outcome(tab).is_empty() and compared(tab).is_empty() and not tab.is_checked(double)
    reply(tab, "Buses", [double, "Agree"])
    expect outcome(tab) == ["Settled", "Ann is your closest match"]
    expect ranking(tab)[0] == "Ann 3 points" and not tab.is_visible(stopped_early)
    expect not tab.is_visible("Keep going") and not tab.is_visible(look)
  })
}

test "with two seats, she sees her matches so far and what decided the last one" {
  play(() => {
    town = Town.council(marks_with_di)
    tab = open_quiz(town)
    reply(tab, "Parks", [double, "Agree", look])
    expect outcome(tab) == ["Not settled", "You have 2 matches so far"]
    expect slate(tab) == ["Ann", "Bo"] and tab.is_visible(may_reorder)
    expect tab.texts(css(".stand p")) == ["Bo is with you (+2)", "Cy takes the other side"]

    expect ballot_card(tab)
      == ["Not settled You have 2 matches so far", "Ann", "Bo", "1 answered so far", "Continue"]
    tab.click("Continue")
    expect asked(tab) == "More Buses."
    expect responses(town.vera, town.race) == [agree_double, :unasked, :unasked, :unasked]
  })
}

test "a tie so far names everyone in it, and she comes back to the statement" {
  play(() => {
    (_, tab) = after_parks(marks: marks_with_di, seats: 2)
    reply(tab, "Buses", ["Disagree", look])
    expect outcome(tab) == ["A tie", "Nobody is a clear match"] and tab.is_visible(stopped_early)
    expect slate(tab) == ["Tied for 2 seats", "Ann", "Bo", "Cy", "Di"]
    if each(false, true) {
      tab.reload()
    } else {
      tab.click("Your answers")
      tab.back()
    }

    expect asked(tab) == "More Homes." and outcome(tab).is_empty()
  })
}

test "a skip doesn't let her look, but is counted once she can" {
  play(() => {
    tab = open_quiz(Town.usual())
    reply(tab, "Parks", ["Skip"])
    expect not tab.is_visible(look) and ballot_card(tab) == ["0 answered so far", "Continue"]
    tab.click("Continue")
    reply(tab, "Buses", ["Agree"])
    expect not tab.is_visible(go_back)
    tab.click(look)
    expect outcome(tab) == ["Not settled", "Ann is ahead"]
    expect counts(tab) == ["1 of 1", "1", "1", "2"] and tab.is_visible(go_back)
    tab.click("Keep going")
    expect asked(tab) == "More Homes."
  })
}

test "her result so far follows a candidate's edit and her other device, until the quiz ends" {
  play(() => {
    (town, tab) = after_parks()
    tab.click(look)
    town.bo.send(Server.positions.mark(town.race, town.statement("Parks"), :agree))
    expect becomes_true(15s, () => outcome(tab) == ["A tie", "Ann and Bo are tied"])

    phone = town.vera.open_tab("/races/{town.race}", browser: "phone")
    reply(phone, "Buses", [double, "Agree"])
    expect becomes_true(15s, () => outcome(tab) == ["Not settled", "Ann is ahead"])
    expect compared(tab) == ["Where Ann is closer to you: +2", "Where they score the same"]
    reply(phone, "Taxes", ["Agree"])
    expect becomes_true(15s, () => outcome(tab) == ["Settled", "Ann is your closest match"])
    expect ranking(tab)[0] == "Ann 4 points"
    expect not tab.is_visible(stopped_early) and not tab.is_visible("Keep going")

    // A quiz that reopens asks her, as it would if she had never looked.
    tab.click(undo)
    expect asked(tab) == "More Taxes." and outcome(tab).is_empty()
  })
}

test "once she has no answer left, her result isn't shown until she looks again" {
  play(() => {
    (town, tab) = after_parks()
    tab.click(look)
    if each(false, true) {
      tab.click(undo)
    } else {
      town.vera.send(Server.answers.erase(town.race))
      wait(15s)
    }

    reply(tab, "Parks", ["Agree"])
    expect asked(tab) == "More Buses." and outcome(tab).is_empty()
    tab.click(look)
    expect outcome(tab) == ["Not settled", "Ann is ahead"]
  })
}

test "removing the one statement that she answered closes her result so far" {
  play(() => {
    (town, tab) = after_parks()
    tab.click(look)
    town.remove_statement("Parks")
    expect becomes_true(15s, () => asked(tab) == "More Buses.") and not tab.is_visible(look)
  })
}

test "she goes on looking if Undo leaves her an answer" {
  play(() => {
    (_, tab) = after_parks(marks: marks_with_di, seats: 2)
    reply(tab, "Buses", ["Disagree", look, undo])
    expect outcome(tab) == ["Not settled", "You have 2 matches so far"]
    tab.click("Keep going")
    expect asked(tab) == "More Buses."
  })
}

test "on a phone, each button brings the top of the next card into sight" {
  set_time_limit(2m)
  play(() => {
    tab = open_quiz(Town.council(marks_with_di))
    tab.resize(360, 560)
    reply(tab, "Parks", ["Agree"])
    for (button, top) in [(look, ".outcome .badge"), ("Keep going", ".question .topic")] {
      tab.click(button)
      bar = tab.bounding_box(css(".shell > header"))
      expect bar.y + bar.height <= tab.bounding_box(css(top)).y < 280.0
    }
  })
}

// ## What she's asked afterward

test "looking doesn't swap the statement that she was reading, or stop it counting double" {
  play(() => {
    (town, tab) = after_parks()
    tab.click(double)
    town.ann.send(Server.positions.mark(town.race, town.statement("Buses"), :disagree))
    wait(15s)
    expect asked(open_quiz(town)) == "More Homes."
    reply(tab, "Buses", [look, "Keep going"])
    tab.press("a")
    expect responses(town.vera, town.race) == [agree, agree_double, :unasked, :unasked]
  })
}

test "if the race changes while she looks, she goes on with what's now the next statement" {
  play(() => {
    (town, tab) = after_parks()
    tab.click(look)
    if each(false, true) {
      town.remove_statement("Buses")
    } else {
      town.ann.send(Server.positions.mark(town.race, town.statement("Buses"), :disagree))
    }

    wait(15s)
    tab.click("Keep going")
    expect asked(tab) == "More Homes."
  })
}

// ## While an unasked statement could fill a seat

test "she isn't told \"No match\" so far" {
  play(() => {
    seats = each(1, 2)
    town = Town.council(["++++", "+-+-", "+--+"], seats: seats)
    town.vera_says("Parks", disagree)
    tab = open_quiz(town)
    tab.click(look)
    expect outcome(tab) == ["In progress", "Nobody matches you yet"]
    expect slate(tab).join("") == if seats == 2 { "2 seats are still open" } else { "" }
    expect tab.is_visible(stopped_early) and counts(tab) == ["0 of 1", "1", "0", "3"]
    lines = slate(tab)
    expect ballot_card(tab)
      == [Text("In progress Nobody matches you yet")] + lines + ["1 answered so far", "Continue"]
  })
}

test "she isn't told that a seat is empty so far" {
  play(() => {
    (_, tab) = after_parks(seats: 2)
    tab.click(look)
    expect outcome(tab) == ["Not settled", "You have 1 match so far"]
    expect slate(tab) == ["Ann", "1 seat is still open"]
    expect ballot_card(tab)[..3]
      == ["Not settled You have 1 match so far", "Ann", "1 seat is still open"]
  })
}

// ## On drawn races

type Seats = Int where 1 <= it <= 3

fn written(marks: [Stance?]) -> Text {
  marks.map(mark => if mark is none { "." } else if mark == :agree { "+" } else { "-" }).join("")
}

// The badge, the headline, the lines about the seats, and "What decided it".
fn result_on(tab: BrowserTab) -> List<Text> {
  outcome(tab) + slate(tab) + tab.texts(css(".order, .reasons"))
}

test "her result so far reads as it would if she skipped the rest, on the ballot too" (
  marks: [[Stance?; 4]; 4],
  seats: Seats,
  first: Answer,
  second: Response,
) {
  set_time_limit(5m)
  play(() => {
    platforms = marks.map(it => written(it))
    town = Town.council(platforms.map(it => it[..]), seats: seats)
    town.vera_says("Parks", :answered(first))
    town.vera_says("Buses", second)
    tab = open_quiz(town)
    (question, saved) = (asked(tab), responses(town.vera, town.race))
    expect tab.is_visible(look) == not question.is_empty()
    if question.is_empty() { return }

    tab.click(look)
    (so_far, brief) = (result_on(tab), [outcome(tab).join(" ")] + slate(tab))
    tab.click("Keep going")
    expect asked(tab) == question and responses(town.vera, town.race) == saved
    expect ballot_card(tab)[..brief.size] == brief

    for i, response in saved {
      if response is :unasked { town.vera_says(topics[i], :skipped) }
    }

    expect so_far == result_on(open_quiz(town))
      .map(line => line.replace("No match", "In progress").replace(" empty", " still open"))
  })
}
