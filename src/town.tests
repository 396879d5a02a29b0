// The races that scenes start from, and the calls that change them or read them back.
//
// A candidate's *marks* have a character for each statement, oldest first. That's + for agree, -
// for disagree and a dot for silence.
import calls { Edit, Seen }
import server/scenarios { TestClient }
import ./account { joined, signed_in }
import ./answers
import ./candidates
import ./matching/score { Answer, Response, Stance }
import ./matching/seats { Seats }
import ./people { id_of, invited }
import ./positions
import ./quiz { Quiz }
import ./races { RaceDetails }
import ./statements { ShownStatement, Wording }

pub const mayor = RaceDetails { title: "Mayor", summary: "" }
pub const topics: List<Text> = ["Parks", "Buses", "Homes", "Taxes", "Bikes", "Trees"]

// Marks for `Town.council`.
pub const usual_marks: List<Str> = ["++++", "--+-", "---+"]
pub const marks_with_di: List<Str> = ["++++", "++--", "--+-", "----"]

pub const agree: Response = :answered(Answer { stance: :agree })
pub const disagree: Response = :answered(Answer { stance: :disagree })
pub const agree_double: Response = :answered(Answer { stance: :agree, is_double: true })
pub const disagree_double: Response = :answered(Answer { stance: :disagree, is_double: true })

pub data Town {
  moderator: TestClient,
  ann: TestClient,
  bo: TestClient,
  cy: TestClient,
  vera: TestClient,  // She's a voter, and the three above may be candidates.
  race: Text,
}

pub fn wording_on(topic: Str) -> Wording {
  Wording { topic, text: "More {topic}.", background: "" }
}

// ## Setting up a race

// An open race with one seat, and these positions.
//
//          Parks  Buses  Homes  Taxes  Bikes  Trees
//     Ann    +      +      +      +      -      +
//     Bo     +      -      -      +      +      +
//     Cy     +      -      +      -
pub fn Town.new() -> Town {
  town = Town.preparing(topics, ["Cy", "Ann", "Bo"])
  town.mark(town.ann, "++++-+")
  town.mark(town.bo, "+--+++")
  town.mark(town.cy, "+-+-..")
  town.set_open(true)
  town
}

// A race between just Ann and Bo, on Parks, Buses and Homes.
pub fn Town.small(anns_marks: Str, bos_marks: Str, is_open: Bool = true) -> Town {
  town = Town.preparing(topics[..3], ["Ann", "Bo"])
  town.mark(town.ann, anns_marks)
  town.mark(town.bo, bos_marks)
  if is_open { town.set_open(true) }
  town
}

// A race on Parks, Buses, Homes and Taxes. The marks are Ann's, Bo's, Cy's and perhaps Di's.
pub fn Town.council(marks: [Str], seats: Seats = 2, is_open: Bool = true) -> Town {
  di = joined("di")
  town = Town.preparing(topics[..4], ["Ann", "Bo", "Cy", "Di"][..marks.size], seats: seats)
  for i, candidate in [copy town.ann, copy town.bo, copy town.cy, di][..marks.size] {
    town.mark(candidate, marks[i])
  }

  if is_open { town.set_open(true) }
  town
}

pub fn Town.usual(seats: Seats = 1, is_open: Bool = true) -> Town {
  Town.council(usual_marks, seats: seats, is_open: is_open)
}

fn Town.preparing(subjects: [Text], running: [Str], seats: Seats = 1) -> Town {
  (moderator, _) = invited("mo", :moderator)
  race = moderator.send(Server.races.add(RaceDetails { ..mayor, seats }))
  town = Town {
    moderator,
    race,
    ann: joined("ann"),
    bo: joined("bo"),
    cy: joined("cy"),
    vera: joined("vera"),
  }

  for topic in subjects {
    moderator.send(Server.statements.add(race, wording_on(topic)))
  }

  for name in running {
    moderator.send(Server.candidates.add(race, name, "{name}@example.com"))
  }

  town
}

fn Town.mark(self, candidate: TestClient, marks: Str) {
  for i, statement in @written() {
    if marks[i] == '.' { continue }
    stance = if marks[i] == '+' { Stance.agree } else { Stance.disagree }
    candidate.send(Server.positions.mark(@race, statement.id, stance))
  }
}

// ## Changing it

pub fn Town.set_open(self, is_open: Bool) { @moderator.send(Server.races.set_open(@race, is_open)) }

pub fn Town.set_seats(self, seats: Seats) {
  change = Edit.of(@details(), RaceDetails { ..@details(), seats })
  _ = signed_in("admin").send(Server.races.update(@race, change))
}

pub fn Town.take_out(self, name: Str) {
  @moderator.send(Server.candidates.remove(@race, id_of(@moderator, name)))
}

pub fn Town.remove_statement(self, topic: Str) {
  @moderator.send(Server.statements.remove(@race, Seen.of(@written_on(topic))))
}

pub fn Town.vera_says(self, topic: Str, response: Response) {
  @vera.send(Server.answers.respond(@race, @statement(topic), response))
}

// In the race of `Town.new`, this gives Ann 4 points, Cy 1 and Bo none. Cy could gain only 2 more,
// on Taxes.
pub fn Town.settle_on_ann(self) {
  @vera_says("Buses", agree_double)
  @vera_says("Homes", agree)
  @vera_says("Bikes", disagree)
}

// ## Reading it back

pub fn Town.details(self) -> RaceDetails { @moderator.send(Server.races.one(@race)).details }

// The race's statements, oldest first.
pub fn Town.written(self) -> List<ShownStatement> { @moderator.send(Server.statements.list(@race)) }

pub fn Town.written_on(self, topic: Str) -> ShownStatement {
  @written().first_where(it => it.wording.topic == topic) else panic("no such topic")
}

// The id of the statement on this topic.
pub fn Town.statement(self, topic: Str) -> Text { @written_on(topic).id }

pub fn Town.veras_quiz(self) -> Quiz { @vera.send(Server.quiz.current(@race)) }

pub fn responses(voter: TestClient, race: Str) -> List<Response> {
  voter.send(Server.answers.mine(race)).map(answer => answer.response)
}

pub fn marks_of(candidate: TestClient, race: Str) -> Text {
  own = candidate.send(Server.positions.mine(race)).positions
  own
    .map(it => match it.stance {
      some(:agree) => "+"
      some(:disagree) => "-"
      none => "."
    })
    .join("")
}
