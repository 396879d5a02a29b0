// Steps toward the proofs in promises.stet and exactness.stet. None of this runs.
import ./score { Issue, Remaining, possible_gain, score }
import ./seats { Seats, is_leader, is_match }
import ./terms { continues, siding_with, skips_the_rest }
import ./verdict { can_catch, could_change, could_fill_a_seat, is_challenger }

// ## How far going on can move the scores

pub proof fn points_are_kept(now: [Issue], remaining: Remaining, later: [Issue], id: Text) {
  require continues(now, remaining, later)
  claim score(later, id) >= score(now, id)

  if now.size > 0 { points_are_kept(now[1..], remaining, later[1..], id) }
}

pub proof fn silence_earns_nothing(now: [Issue], remaining: Remaining, later: [Issue], id: Text) {
  require continues(now, remaining, later)
  require every issue in now {
    not issue.response.is_among(remaining) or not issue.stances.has(id)
  }

  claim score(later, id) == score(now, id)

  if now.size > 0 { silence_earns_nothing(now[1..], remaining, later[1..], id) }
}

// No answers gain a rival more than `possible_gain`.
pub proof fn gain_is_limited(
  now: [Issue],
  remaining: Remaining,
  later: [Issue],
  rival: Str,
  leader: Str,
) {
  require continues(now, remaining, later)
  claim score(later, rival) - score(later, leader)
    <= score(now, rival) - score(now, leader) + possible_gain(now, remaining, rival, leader)

  if now.size > 0 {
    gain_is_limited(now[1..], remaining, later[1..], rival, leader)
  }
}

// And siding with the rival gains them just that much.
pub proof fn gain_is_reached(now: [Issue], remaining: Remaining, rival: Str, leader: Str) {
  spec later = siding_with(now, remaining, rival)
  claim score(later, rival) - score(later, leader)
    == score(now, rival) - score(now, leader) + possible_gain(now, remaining, rival, leader)

  if now.size > 0 { gain_is_reached(now[1..], remaining, rival, leader) }
}

// ## Skipping the rest

pub proof fn skipping_moves_nobody(now: [Issue], later: [Issue], rival: Text, leader: Text) {
  require skips_the_rest(now, later)
  claim score(later, rival) == score(now, rival)
  claim possible_gain(later, :unanswered, rival, leader)
    >= possible_gain(now, :unasked, rival, leader)

  if now.size > 0 { skipping_moves_nobody(now[1..], later[1..], rival, leader) }
}

// What kept the quiz going is still there to go back to.
pub proof fn skipping_settles_nothing(
  now: [Issue],
  later: [Issue],
  candidates: [Text],
  seats: Seats,
) {
  require skips_the_rest(now, later) and could_change(now, candidates, seats, :unasked)
  require every id in candidates {
    score(later, id) == score(now, id)
      and is_leader(later, candidates, seats, id) == is_leader(now, candidates, seats, id)
      and is_match(later, candidates, seats, id) == is_match(now, candidates, seats, id)
  }

  claim could_change(later, candidates, seats, :unanswered)

  prove every rival in candidates {
    every leader in candidates {
      can_catch(later, :unanswered, rival, leader) or not can_catch(now, :unasked, rival, leader)
    }
  } by {
    skipping_moves_nobody(now, later, rival, leader)
  }

  prove every id in candidates {
    if is_challenger(now, candidates, seats, :unasked, id) {
      is_challenger(later, candidates, seats, :unanswered, id)
    }
  }

  prove every id in candidates {
    if could_fill_a_seat(now, candidates, seats, :unasked, id) {
      could_fill_a_seat(later, candidates, seats, :unanswered, id)
    }
  }
}
