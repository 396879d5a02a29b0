// Who holds a race's seats, as a voter's answers stand.
import ./score { Issue, score }

pub type Seats = Int where 1 <= it <= 10, "Enter a number from 1 to 10."

// What a candidate is to the voter. Her *result* is every candidate's lot.
pub type Lot = matched | tied | neither

// Their place is within the seats. Those who are level share a place, so there may be more leaders
// than seats.
pub spec fn is_leader(issues: [Issue], candidates: [Text], seats: Seats, id: Str) -> Bool {
  opaque

  candidates.count(other => score(issues, other) > score(issues, id)) < seats
}

// They have a point, and there's a seat for everyone who has as many or more.
pub spec fn is_match(issues: [Issue], candidates: [Text], seats: Seats, id: Str) -> Bool {
  opaque

  score(issues, id) > 0
    and candidates.count(other => score(issues, other) >= score(issues, id)) <= seats
}

pub spec fn lot_of(issues: [Issue], candidates: [Text], seats: Seats, id: Str) -> Lot {
  if is_match(issues, candidates, seats, id) { return :matched }
  if score(issues, id) > 0 and is_leader(issues, candidates, seats, id) { :tied } else { :neither }
}

// Each candidate's points are worked out once here, since every answer has the race judged again.
pub data Lead { leaders: List<Text>, matches: List<Text>, tied: List<Text> }

pub fn Lead.new(issues: [Issue], candidates: [Text], seats: Seats) -> Lead {
  claim result.leaders == candidates.filter(id => is_leader(issues, candidates, seats, id))
  claim every id: Text {
    result.matches.has(id) == (candidates.has(id) and is_match(issues, candidates, seats, id))
  }

  claim every id: Text {
    result.tied.has(id) == (candidates.has(id) and lot_of(issues, candidates, seats, id) is :tied)
  }

  scores = candidates.map(id => score(issues, id))
  leaders = candidates.filter(id => {
    points = score(issues, id)
    scores.count(other => other > points) < seats
  })

  with_points = leaders.filter(id => score(issues, id) > 0)
  matches = with_points.filter(id => {
    points = score(issues, id)
    scores.count(other => other >= points) <= seats
  })

  prove every id in candidates {
    if is_match(issues, candidates, seats, id) { is_leader(issues, candidates, seats, id) }
  } by {
    a_match_leads(issues, candidates, seats, id)
  }

  prove every id: Text {
    leaders.has(id) == (candidates.has(id) and is_leader(issues, candidates, seats, id))
  }

  prove every id: Text {
    matches.has(id) == (with_points.has(id) and is_match(issues, candidates, seats, id))
  }

  Lead { leaders, matches, tied: with_points.filter(id => not matches.has(id)) }
}

pub fn Lead.lot(self, id: Text) -> Lot {
  if @matches.has(id) { :matched } else if @tied.has(id) { :tied } else { :neither }
}

// ## For the proofs

pub proof fn counts_no_more(ids: [Text], narrow: fn(Text) -> Bool, wide: fn(Text) -> Bool) {
  require every id in ids { not narrow(id) or wide(id) }
  claim ids.count(narrow) <= ids.count(wide)
  claim if any id in ids { wide(id) and not narrow(id) } { ids.count(narrow) < ids.count(wide) }

  if ids.size > 0 { counts_no_more(ids[1..], narrow, wide) }
}

pub proof fn a_match_leads(issues: [Issue], candidates: [Text], seats: Seats, id: Text) {
  require candidates.has(id)
  claim if is_match(issues, candidates, seats, id) {
    is_leader(issues, candidates, seats, id) and score(issues, id) > 0
  }

  counts_no_more(
    candidates,
    it => score(issues, it) > score(issues, id),
    it => score(issues, it) >= score(issues, id),
  )
}

// Only points win a seat, so a name's spelling never does.
pub proof fn seats_follow_points(
  issues: [Issue],
  candidates: [Text],
  seats: Seats,
  high: Text,
  low: Text,
) {
  require score(issues, high) >= score(issues, low)
  claim if is_leader(issues, candidates, seats, low) { is_leader(issues, candidates, seats, high) }
  claim if is_match(issues, candidates, seats, low) { is_match(issues, candidates, seats, high) }
  claim if is_leader(issues, candidates, seats, low) and score(issues, high) > score(issues, low) {
    is_match(issues, candidates, seats, high)
  }

  spec (more, less) = (score(issues, high), score(issues, low))
  counts_no_more(candidates, it => score(issues, it) > more, it => score(issues, it) > less)
  counts_no_more(candidates, it => score(issues, it) >= more, it => score(issues, it) >= less)
  if more > less {
    counts_no_more(candidates, it => score(issues, it) >= more, it => score(issues, it) > less)
  }
}

pub proof fn matches_fit_the_seats(issues: [Issue], candidates: [Text], seats: Seats) {
  claim candidates.count(id => is_match(issues, candidates, seats, id)) <= seats

  spec matches = candidates.filter(id => is_match(issues, candidates, seats, id))
  if matches.min_by(id => score(issues, id)) is some(last) {
    prove is_match(issues, candidates, seats, last)
    counts_no_more(
      candidates,
      it => is_match(issues, candidates, seats, it),
      it => score(issues, it) >= score(issues, last),
    )
  }
}

// If anyone isn't a leader, there's a leader for every seat.
pub proof fn leaders_fill_the_seats(issues: [Issue], candidates: [Text], seats: Seats, id: Text) {
  require candidates.has(id) and not is_leader(issues, candidates, seats, id)
  claim candidates.count(it => is_leader(issues, candidates, seats, it)) >= seats

  spec others = candidates.filter(it => not is_leader(issues, candidates, seats, it))
  prove others.has(id)
  if others.max_by(it => score(issues, it)) is some(next) {
    prove not is_leader(issues, candidates, seats, next)
    counts_no_more(
      candidates,
      it => score(issues, it) > score(issues, next),
      it => is_leader(issues, candidates, seats, it),
    )
  }
}

pub proof fn the_first_leads(issues: [Issue], candidates: [Text], seats: Seats) {
  claim every id in candidates {
    any first in candidates {
      is_leader(issues, candidates, seats, first) and score(issues, first) >= score(issues, id)
    }
  }

  if candidates.max_by(id => score(issues, id)) is some(first) {
    prove is_leader(issues, candidates, seats, first)
  }
}
