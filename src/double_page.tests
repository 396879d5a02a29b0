// The switch that counts an answer double, as a voter leaves the quiz and comes back. The race is
// `Town.usual`.
import test_tabs { BrowserTab, css }
import server/scenarios { wait }
import ./answers
import ./main { play }
import ./matching/score { Answer }
import ./positions
import ./quiz_tab { after_parks, asked, double, look, ranking, reply }
import ./town { Town, disagree, topics }

with scenarios, test_tabs

// Only Chromium can measure an element, so this moves the test there.
fn use_chromium(tab: BrowserTab) { _ = tab.bounding_box(css("body")) }

test "after Back, the switch is off if she's asked another statement" {
  set_time_limit(2m)
  play(() => {
    (_, tab) = after_parks()
    tab.click(double)
    use_chromium(tab)
    tab.click("Your answers")
    tab.click("Disagree: More Parks.")
    tab.back()
    expect asked(tab) == "More Homes." and not tab.is_checked(double)
    tab.click("Agree")
    expect ranking(tab) == ["Bo 2 points", "Ann 1 point", "Cy 1 point"]
  })
}

test "after a reload, the switch is off if she's asked another statement" {
  set_time_limit(2m)
  play(() => {
    (town, tab) = after_parks()
    tab.click(double)
    use_chromium(tab)
    town.ann.send(Server.positions.mark(town.race, town.statement("Buses"), :disagree))
    wait(15s)
    expect asked(tab) == "More Buses." and tab.is_checked(double)
    tab.reload()
    expect asked(tab) == "More Homes." and not tab.is_checked(double)
    tab.click("Agree")
    expect ranking(tab) == ["Ann 2 points", "Bo 1 point", "Cy 0 points"]
  })
}

test "after Back or a reload, the switch is still on if she's asked the same statement" {
  play(() => {
    (_, tab) = after_parks()
    tab.click(double)
    if each(false, true) {
      tab.reload()
    } else {
      tab.click("Your answers")
      tab.back()
    }

    expect tab.is_checked(double)
    reply(tab, "Buses", ["Agree"])
    expect ranking(tab)[0] == "Ann 3 points"
  })
}

// ## On drawn histories

type Way = staying | reloading | back | back_and_reloading | link | looking
type Change = nothing | her_own | a_position | a_removal

type Step =
  | switching(by_key: Bool)
  | returning(Way, meanwhile: Change)
  | answering(then_switches: Bool, by_key: Bool)  // She may switch while it's on its way.

fn switch(tab: BrowserTab, by_key: Bool) {
  if by_key {
    tab.press_in(css(".question"), "2")
  } else if tab.is_enabled(double) {
    tab.click(double)
  }
}

// Each change is one that's likely to give her another statement than `topic`.
fn make(town: Town, change: Change, topic: Str) {
  if town.written().all(it => it.wording.topic != topic) { return }

  match change {
    :nothing => {}
    :her_own => town.vera_says(topic, disagree)
    :a_removal => town.remove_statement(topic)
    :a_position => for candidate in [copy town.ann, copy town.bo, copy town.cy] {
      candidate.send(Server.positions.mark(town.race, town.statement(topic), :agree))
    }
  }
}

fn come_back(tab: BrowserTab, way: Way, meanwhile: fn()) {
  if way is :back | :back_and_reloading | :link { tab.click("Your answers") }
  if way is :looking and tab.is_visible(look) { tab.click(look) }
  meanwhile()
  wait(5s)
  if way is :back | :back_and_reloading { tab.back() }
  if way is :reloading | :back_and_reloading { tab.reload() }
  if way is :link { tab.click("Quiz") }
  if tab.is_visible("Keep going") { tab.click("Keep going") }
  wait(5s)
}

test "an answer is double just if the switch shows it, and she turned it on for that statement" (
  steps: [Step; 6],
) {
  set_time_limit(5m)
  play(() => {
    (town, tab) = after_parks()
    tab.click(double)
    var chosen_for: Text? = "More Buses."
    for step in steps {
      words = asked(tab)
      topic = topics.first_where(it => words.contains(it)) else return  // The quiz has stopped.
      match step {
        :switching(by_key) => {
          was_on = tab.is_checked(double)
          switch(tab, by_key)
          expect tab.is_checked(double) != was_on
          chosen_for = if was_on { none } else { words }
        }
        :returning(way, change) => come_back(tab, way, () => make(town, change, topic))
        :answering(then_switches, by_key) => {
          tab.set_network(:late_request(1500ms))
          tab.click("Disagree")
          if then_switches { switch(tab, by_key) }
          shown = Answer { stance: :disagree, is_double: tab.is_checked(double) }
          wait(5s)
          for own in town.vera.send(Server.answers.mine(town.race)) {
            if own.statement.wording.text == words { expect own.response == :answered(shown) }
          }

          chosen_for = none
        }
      }

      expect asked(tab).is_empty() or not tab.is_checked(double) or asked(tab) == chosen_for
    }
  })
}
