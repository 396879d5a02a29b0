// Who holds a race's seats, as a voter's answers stand.
import ./score { Issue, score }

pub type Seats = Int where 1 <= it <= 10, "Enter a number from 1 to 10."

// What a candidate is to the voter. Her *result* is every candidate's lot.
pub type Lot = matched | tied | neither

// Their place is within the seats. Those who are level share a place, so there may be more leaders
// than seats.
pub spec fn is_leader(issues: [Issue], candidates: [Text], seats: Seats, id: Str) -> Bool {
  candidates.count(other => score(issues, other) > score(issues, id)) < seats
}

// They have a point, and there's a seat for everyone who has as many or more.
pub spec fn is_match(issues: [Issue], candidates: [Text], seats: Seats, id: Str) -> Bool {
  score(issues, id) > 0
    and candidates.count(other => score(issues, other) >= score(issues, id)) <= seats
}

pub spec fn lot_of(issues: [Issue], candidates: [Text], seats: Seats, id: Str) -> Lot {
  if is_match(issues, candidates, seats, id) { return :matched }
  if score(issues, id) > 0 and is_leader(issues, candidates, seats, id) { :tied } else { :neither }
}

// Each candidate's points are worked out once here, since every answer has the race judged again.
pub data Lead { leaders: List<Text>, matches: List<Text>, tied: List<Text> }

pub fn Lead.new(issues: [Issue], candidates: [Text], seats: Seats) -> Lead {
  claim result.leaders == candidates.filter(id => is_leader(issues, candidates, seats, id))
  claim every id: Text {
    result.matches.has(id) == (candidates.has(id) and is_match(issues, candidates, seats, id))
  }

  claim every id: Text {
    result.tied.has(id) == (candidates.has(id) and lot_of(issues, candidates, seats, id) is :tied)
  }

  scores = candidates.map(id => score(issues, id))
  leaders = candidates.filter(id => {
    points = score(issues, id)
    scores.count(other => other > points) < seats
  })

  with_points = leaders.filter(id => score(issues, id) > 0)
  matches = with_points.filter(id => {
    points = score(issues, id)
    scores.count(other => other >= points) <= seats
  })

  Lead { leaders, matches, tied: with_points.filter(id => not matches.has(id)) }
}

pub fn Lead.lot(self, id: Text) -> Lot {
  if @matches.has(id) { :matched } else if @tied.has(id) { :tied } else { :neither }
}
