// The quiz as a voter sees it. town.tests has the candidates' positions.
import test_tabs { BrowserTab, css }
import server/scenarios { becomes_true, wait }
import ./main { play }
import ./positions
import ./quiz_tab {
  after_parks, asked, counts, double, open_quiz, out, outcome, points, ranking, undo, why,
}
import ./town { Town, agree, agree_double, disagree, marks_with_di, responses, topics }

with scenarios, test_tabs

test "a voter answers until her match is settled, and isn't asked the rest" {
  play(() => {
    tab = Town().vera.open_tab("/")
    tab.click("Find your match")
    expect asked(tab) == "More Buses."
    tab.click(double)
    tab.click("Agree")
    expect asked(tab) == "More Homes." and not tab.is_checked(double)
    tab.click("Agree")
    expect tab.is_visible("Statement 3 · Taxes")
      and tab.has_text(css(".why"), "tell Ann and Cy apart")
    expect ranking(tab) == ["Ann 3 points", "Cy 1 point", "Bo 0 points"]
    expect tab.texts(css(".range")) == ["Worst 3, best 11", "Worst 1, best 5", "Worst 0, best 8"]
    expect out(tab) == ["Bo"]
    expect tab.attribute(css(".standing:nth-child(2) .earned"), "style") == "width: 9%;"
    expect tab.attribute(css(".standing:nth-child(2) .possible"), "style") == "width: 45%;"

    tab.click("Agree")
    expect outcome(tab) == ["Settled", "Ann is your closest match"]
    expect counts(tab) == ["4 of 4", "3", "0", "3"]
  })
}

test "a lead that a skipped statement could overturn isn't called settled" {
  play(() => {
    tab = open_quiz(Town())
    for button in [double, "Agree", "Agree", "Skip"] { tab.click(button) }
    expect outcome(tab) == ["Not settled", "Ann is ahead"]
    expect out(tab) == ["Bo"]
    tab.click(undo)
    expect asked(tab) == "More Taxes."
  })
}

test "\"Can't catch up\" is taken back when a skip leaves a way to catch up" {
  play(() => {
    town = Town()
    town.settle_on_ann()
    tab = open_quiz(town)
    expect tab.texts(css(".standing small")) == [
      "Worst 4, best 10", "Worst 1, best 5", "Can't catch up", "Worst 0, best 6", "Can't catch up",
    ]

    // Ann has 3 points and Cy 1, and only the skipped Taxes could gain Cy 2.
    town.vera_says("Bikes", :skipped)
    town.vera_says("Taxes", :skipped)
    expect becomes_true(15s, () => tab.is_visible("Not settled"))
    expect tab.texts(css(".standing small"))
      == ["Worst 3, best 11", "Worst 1, best 5", "Worst 0, best 8", "Can't catch up"]
  })
}

test "candidates who are level share a place, and skipping everything matches nobody" {
  play(() => {
    town = Town()
    for topic in topics { town.vera_says(topic, :skipped) }
    expect outcome(open_quiz(town)) == ["No match", "Nobody matches you yet"]

    town.vera_says("Buses", disagree)
    tab = open_quiz(town)
    expect outcome(tab) == ["A tie", "Bo and Cy are tied"]
    expect tab.texts(css(".place")) == ["1", "1", "3"]
  })
}

test "more than three front-runners are counted, and not named" {
  play(() => {
    tab = open_quiz(Town.council(marks_with_di, seats: 1))
    expect asked(tab) == "More Parks."
    expect why(tab) == "Picked to tell your 4 closest candidates apart."
  })
}

test "the keys answer, double and skip" {
  play(() => {
    town = Town()
    tab = open_quiz(town)
    for key in ["s", "2", "a", "d"] { tab.press(key) }
    expect responses(town.vera, town.race)[1..4] == [:skipped, agree_double, disagree]
  })
}

test "neither a double click nor a bad connection answers a second statement" {
  play(() => {
    town = Town()
    tab = open_quiz(town)
    tab.set_network(each(:ok, :lost_reply(1), :late_request(5s)))
    tab.double_click("Agree")
    wait(45s)
    expect responses(town.vera, town.race).filter(it => it is not :unasked) == [agree]
    expect asked(tab) == "More Homes."
  })
}

test "an open screen stops saying settled when a candidate's edit reopens the match" {
  play(() => {
    town = Town()
    town.settle_on_ann()
    tab = open_quiz(town)
    expect tab.is_visible("Settled")
    town.cy.send(Server.positions.mark(town.race, town.statement("Trees"), :disagree))
    expect becomes_true(15s, () => asked(tab) == "More Taxes." and not tab.is_visible("Settled"))
  })
}

test "a candidate's edit doesn't swap the statement that a voter is reading" {
  play(() => {
    town = Town()
    tab = open_quiz(town)
    town.ann.send(Server.positions.mark(town.race, town.statement("Buses"), :disagree))
    wait(15s)
    tab.click("Agree")
    expect responses(town.vera, town.race)[1..3] == [agree, :unasked]
  })
}

test "a voter is told if the statement that she's reading has gone, and gets another" {
  play(() => {
    town = Town()
    tab = open_quiz(town)
    town.remove_statement("Buses")
    wait(each(0s, 15s))
    tab.click("Agree")
    expect tab.is_visible("That statement has been reworded or removed.")
    expect asked(tab) == "More Homes."
    expect responses(town.vera, town.race).all(it => it is :unasked)
  })
}

test "removing a statement that she has answered doesn't swap the one that she's reading" {
  play(() => {
    town = Town()
    town.vera_says("Parks", agree)
    tab = open_quiz(town)
    tab.click(double)
    town.ann.send(Server.positions.mark(town.race, town.statement("Buses"), :disagree))
    town.remove_statement("Parks")
    wait(15s)
    expect asked(tab) == "More Buses." and tab.is_checked(double)
  })
}

test "the statement that follows one that has gone isn't swapped either" {
  play(() => {
    town = Town()
    tab = open_quiz(town)
    town.remove_statement("Buses")
    tab.click("Agree")
    town.bo.send(Server.positions.mark(town.race, town.statement("Homes"), :agree))
    wait(15s)
    expect asked(tab) == "More Homes."
  })
}

test "the quiz moves on, even if an earlier statement is removed while her answer is saved" {
  play(() => {
    town = Town()
    town.vera_says("Parks", agree)
    tab = open_quiz(town)
    tab.set_network(:late_request(5s))
    tab.click("Agree")
    town.remove_statement("Parks")
    wait(45s)
    expect asked(tab) == "More Homes."
  })
}

test "changing an answer on another device takes her to the next statement" {
  play(() => {
    (town, tab) = after_parks()
    expect asked(tab) == "More Buses."
    phone = town.vera.open_tab("/races/{town.race}/answers", browser: "phone")
    phone.click("Disagree: More Parks.")
    wait(15s)
    expect asked(tab) == "More Homes." and why(tab) == "Picked to tell Bo and Cy apart."
  })
}

test "counting an answer double on another device moves her on, where a candidate's edit didn't" {
  play(() => {
    (town, tab) = after_parks()
    town.ann.send(Server.positions.mark(town.race, town.statement("Buses"), :disagree))
    wait(15s)
    expect asked(tab) == "More Buses."
    town.vera_says("Parks", agree_double)
    expect becomes_true(15s, () => asked(tab) == "More Homes.")
  })
}

// ## While nobody has a point

const looking = "Asked to see whether anyone matches you"

test "with candidates who stand the same, she's asked the oldest until they have a point" {
  play(() => {
    tab = open_quiz(Town.small("+++", "+++"))
    expect asked(tab) == "More Parks." and why(tab) == looking
    tab.click("Disagree")
    expect asked(tab) == "More Buses." and why(tab) == looking
    tab.click("Agree")
    expect outcome(tab) == ["A tie", "Ann and Bo are tied"] and asked(tab) == ""
    expect points(tab) == ["1 point", "1 point"]
  })
}

test "skipping the only statement that separates them doesn't end the quiz" {
  play(() => {
    tab = open_quiz(Town.small("+++", "++-"))
    expect asked(tab) == "More Homes." and why(tab) == "Picked to tell Ann and Bo apart."
    tab.click("Skip")
    expect asked(tab) == "More Parks." and why(tab) == looking
    tab.click(double)
    tab.click("Agree")
    expect outcome(tab) == ["A tie", "Ann and Bo are tied"] and asked(tab) == ""
    expect points(tab) == ["2 points", "2 points"]
  })
}

test "with one candidate left, she's asked just what that one has a position on" {
  play(() => {
    town = Town.small(".+-", "+++")
    town.take_out("bo")
    tab = open_quiz(town)
    expect asked(tab) == "More Buses." and why(tab) == looking
    if each(false, true) {
      tab.click("Agree")
      expect outcome(tab) == ["Settled", "Ann is your closest match"] and points(tab) == ["1 point"]
    } else {
      tab.click("Disagree")
      expect asked(tab) == "More Homes."
      tab.click("Agree")
      expect outcome(tab) == ["No match", "Nobody matches you yet"] and points(tab) == ["0 points"]
    }

    expect responses(town.vera, town.race)[0] is :unasked
  })
}

test "if nobody has marked anything, there's no match and nothing to ask" {
  play(() => {
    expect outcome(open_quiz(Town.small("...", "..."))) == ["No match", "Nobody matches you yet"]
  })
}
