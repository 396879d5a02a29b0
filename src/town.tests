// A small open race for the scenes to share.
import calls { Edit, Seen }
import server/scenarios { TestClient }
import ./account { joined, signed_in }
import ./answers
import ./candidates
import ./matching/score { Answer, Response, Stance }
import ./matching/seats { Seats }
import ./people { id_of, invited }
import ./positions
import ./races { RaceDetails, mayor }
import ./statements { Wording }

pub const topics: List<Text> = ["Parks", "Buses", "Homes", "Taxes", "Bikes", "Trees"]

pub const agree: Response = :answered(Answer { stance: :agree })
pub const disagree: Response = :answered(Answer { stance: :disagree })
pub const agree_double: Response = :answered(Answer { stance: :agree, is_double: true })
pub const disagree_double: Response = :answered(Answer { stance: :disagree, is_double: true })

pub data Town {
  moderator: TestClient,
  ann: TestClient,
  bo: TestClient,
  cy: TestClient,
  vera: TestClient,  // She's a voter, and the three above may be candidates.
  race: Text,
}

pub fn wording_on(topic: Str) -> Wording {
  Wording { topic, text: "More {topic}.", background: "" }
}

pub fn Town.new() -> Town {
  town = Town.preparing(topics, ["Cy", "Ann", "Bo"])
  town.mark(town.ann, "++++-+")
  town.mark(town.bo, "+--+++")
  town.mark(town.cy, "+-+-..")
  town.set_open(true)
  town
}

// A race between just Ann and Bo, on Parks, Buses and Homes.
pub fn Town.small(anns_marks: Str, bos_marks: Str, is_open: Bool = true) -> Town {
  town = Town.preparing(topics[..3], ["Ann", "Bo"])
  town.mark(town.ann, anns_marks)
  town.mark(town.bo, bos_marks)
  if is_open { town.set_open(true) }
  town
}

// A race on Parks, Buses, Homes and Taxes. The marks are Ann's, Bo's, Cy's and perhaps Di's.
pub fn Town.council(marks: [Str], seats: Seats = 2, is_open: Bool = true) -> Town {
  di = joined("di")
  town = Town.preparing(topics[..4], ["Ann", "Bo", "Cy", "Di"][..marks.size], seats: seats)
  for i, candidate in [copy town.ann, copy town.bo, copy town.cy, di][..marks.size] {
    town.mark(candidate, marks[i])
  }

  if is_open { town.set_open(true) }
  town
}

fn Town.preparing(subjects: [Text], running: [Str], seats: Seats = 1) -> Town {
  (moderator, _) = invited("mo", :moderator)
  race = moderator.send(Server.races.add(RaceDetails { ..mayor, seats }))
  town = Town {
    moderator,
    race,
    ann: joined("ann"),
    bo: joined("bo"),
    cy: joined("cy"),
    vera: joined("vera"),
  }

  for topic in subjects {
    moderator.send(Server.statements.add(race, wording_on(topic)))
  }

  for name in running {
    moderator.send(Server.candidates.add(race, name, "{name}@example.com"))
  }

  town
}

pub fn Town.set_open(self, is_open: Bool) { @moderator.send(Server.races.set_open(@race, is_open)) }

pub fn Town.details(self) -> RaceDetails { @moderator.send(Server.races.one(@race)).details }

pub fn Town.set_seats(self, seats: Seats) {
  change = Edit.of(@details(), RaceDetails { ..@details(), seats })
  _ = signed_in("admin").send(Server.races.update(@race, change))
}

pub fn Town.take_out(self, name: Str) {
  @moderator.send(Server.candidates.remove(@race, id_of(@moderator, name)))
}

// Marks a candidate's stance on each of the topics. A dot is silence.
fn Town.mark(self, candidate: TestClient, marks: Str) {
  for i, statement in @moderator.send(Server.statements.list(@race)) {
    if marks[i] == '.' { continue }
    stance = if marks[i] == '+' { Stance.agree } else { Stance.disagree }
    candidate.send(Server.positions.mark(@race, statement.id, stance))
  }
}

// The id of the statement on this topic.
pub fn Town.statement(self, topic: Str) -> Text {
  written = @moderator.send(Server.statements.list(@race))
  written.first_where(it => it.wording.topic == topic)?.id else panic("no such topic")
}

pub fn Town.vera_says(self, topic: Str, response: Response) {
  @vera.send(Server.answers.respond(@race, @statement(topic), response))
}

pub fn Town.remove_statement(self, topic: Str) {
  written = @moderator.send(Server.statements.list(@race))
  shown = written.first_where(it => it.wording.topic == topic) else panic("no such topic")
  @moderator.send(Server.statements.remove(@race, Seen.of(shown)))
}
