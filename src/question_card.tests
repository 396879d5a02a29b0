// A voter takes the quiz on the page, while the race changes around her in any way.
import test_tabs { BrowserTab, css }
import server/scenarios { wait }
import ./answers
import ./main { play }
import ./matching/score { Answer, Response, Stance }
import ./matching/seats { Seats }
import ./positions
import ./quiz_tab { asked, double, open_quiz }
import ./statements
import ./town { Town, agree, wording_on }

with scenarios, test_tabs

// Which statement, counting round those that the race still has.
type Which = Int where 0 <= it <= 5

type Edit = removal(Which) | addition | position(Which, Stance?) | seating(Seats)

type Step =
  | read_while(Edit)
  | answer_while(Edit)  // The edit is saved while her answer is on its way.
  | answer
  | answer_elsewhere(Which)
  | change_elsewhere(Which, Response)  // This counts round those that she has responded to.

type FewSteps = List<Step> where it.size <= 8

fn topic_at(town: Town, which: Which) -> Text? {
  written = town.written()
  if written.is_empty() { none } else { written[which % written.size].wording.topic }
}

fn make(town: Town, change: Edit, number: Int) {
  match change {
    :addition => town.moderator.send(Server.statements.add(town.race, wording_on("Topic {number}")))
    :seating(seats) => town.set_seats(seats)
    :removal(which) => if topic_at(town, which) is some(topic) { town.remove_statement(topic) }
    :position(which, stance) => if topic_at(town, which) is some(topic) {
      town.bo.send(Server.positions.mark(town.race, town.statement(topic), stance))
    }
  }
}

// Her answer is saved for the words that she read, and for no others. She's then asked whatever
// the server picks.
fn answer(town: Town, tab: BrowserTab, meanwhile: fn()) {
  (words, before) = (asked(tab), town.vera.send(Server.answers.mine(town.race)))
  given: Response = :answered(Answer { stance: :agree, is_double: tab.is_checked(double) })
  tab.set_network(:late_request(1s), only: "/_calls/answers/respond")
  tab.click("Agree")
  meanwhile()
  wait(5s)
  for own in town.vera.send(Server.answers.mine(town.race)) {
    was = before.first_where(it => it.statement.id == own.statement.id)?.response else :unasked
    expect own.response == if own.statement.wording.text == words { given } else { was }
  }

  expect asked(tab) == picked(town)
}

fn picked(town: Town) -> Text { town.veras_quiz().question?.statement.wording.text else "" }

test "a voter's statement changes when she responds, and at no other time" (steps: FewSteps) {
  set_time_limit(5m)
  play(() => {
    town = Town()
    town.vera_says("Parks", agree)
    tab = open_quiz(town)
    for number, step in steps {
      words = asked(tab)
      if words.is_empty() { return }  // The quiz has stopped.
      match step {
        :read_while(change) => {
          if not tab.is_checked(double) { tab.click(double) }
          make(town, change, number)
          wait(5s)
          expect asked(tab).is_empty() or (asked(tab) == words and tab.is_checked(double))
        }
        :answer_while(change) => answer(town, tab, () => make(town, change, number))
        :answer => answer(town, tab, () => {})
        :answer_elsewhere(which) => if topic_at(town, which) is some(topic) {
          town.vera_says(topic, :skipped)
          wait(5s)
          expect asked(tab) != town.written_on(topic).wording.text
        }
        :change_elsewhere(which, response) => {
          own = town.vera.send(Server.answers.mine(town.race))
          given = own.filter(it => it.response is not :unasked and it.response != response)
          if given.is_empty() { continue }
          town.vera_says(given[which % given.size].statement.wording.topic, response)
          wait(5s)
          expect asked(tab) == picked(town)
        }
      }
    }
  })
}
