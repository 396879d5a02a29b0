// What the quiz promises a voter, proved for every race and every way that she could go on. None of
// this runs.
import ./exactness
import ./labels { is_out, is_safe }
import ./picking { Contest, divides, is_chased, is_nearest, next_pick }
import ./score { Answer, Issue, Remaining, best_score, possible_gain, score }
import ./seats { Seats, counts_no_more, is_leader, is_match, lot_of }
import ./verdict { can_catch, could_change, could_fill_a_seat, is_challenger, judge, judge_so_far }

// `later` is the same quiz after the voter has done anything at all with the remaining statements.
pub spec fn continues(now: [Issue], remaining: Remaining, later: [Issue]) -> Bool {
  now.size == later.size and every i in 0..now.size {
    (every id: Text { later[i].stances.get(id) == now[i].stances.get(id) })
      and (later[i].response == now[i].response
        or now[i].response is :unasked
        or (now[i].response is :skipped and remaining is :unanswered))
  }
}

pub proof fn ends_between_worst_and_best(now: [Issue], later: [Issue], candidate: Str) {
  require continues(now, :unanswered, later)
  claim score(now, candidate) <= score(later, candidate) <= best_score(now, candidate)

  if now.size > 0 { ends_between_worst_and_best(now[1..], later[1..], candidate) }
}

// The same candidates match, and the same are tied.
pub spec fn has_same_result(
  now: [Issue],
  later: [Issue],
  candidates: [Text],
  seats: Seats,
) -> Bool {
  every id in candidates {
    lot_of(later, candidates, seats, id) == lot_of(now, candidates, seats, id)
  }
}

// However the voter answers what's unasked or skipped, no settled match is added, dropped or tied.
pub proof fn settled_is_never_overturned(
  now: [Issue],
  later: [Issue],
  candidates: [Text],
  seats: Seats,
) {
  require judge(now, candidates, seats) is :settled and continues(now, :unanswered, later)
  claim has_same_result(now, later, candidates, seats)

  exactness.result_stays(now, :unanswered, later, candidates, seats)
}

// Once the quiz has stopped, what it didn't ask couldn't have changed her result.
pub proof fn never_stops_early(now: [Issue], later: [Issue], candidates: [Text], seats: Seats) {
  require judge(now, candidates, seats) is not :undecided and continues(now, :unasked, later)
  claim has_same_result(now, later, candidates, seats)

  exactness.result_stays(now, :unasked, later, candidates, seats)
}

// She's told "No match" only if no answers to what she hasn't been asked could earn anyone a point.
pub proof fn no_match_is_never_early(
  now: [Issue],
  later: [Issue],
  candidates: [Text],
  seats: Seats,
  id: Text,
) {
  require judge(now, candidates, seats) is :no_match and continues(now, :unasked, later)
  require candidates.has(id)
  claim score(later, id) == 0

  prove is_leader(now, candidates, seats, id)

  exactness.silence_earns_nothing(now, :unasked, later, id)
}

// `later` is the same quiz after the voter has skipped all that she hadn't been asked.
pub spec fn skips_the_rest(now: [Issue], later: [Issue]) -> Bool {
  now.size == later.size and every i in 0..now.size {
    (every id: Text { later[i].stances.get(id) == now[i].stances.get(id) })
      and later[i].response == if now[i].response is :unasked { :skipped } else { now[i].response }
  }
}

// Her result so far is the one that skipping the rest would give. It's called the same too, unless
// that's "No match".
pub proof fn so_far_is_as_if_she_skipped(
  now: [Issue],
  later: [Issue],
  candidates: [Text],
  seats: Seats,
) {
  require judge(now, candidates, seats) is :undecided and skips_the_rest(now, later)

  spec stopped = judge(later, candidates, seats)
  claim every id in candidates { score(later, id) == score(now, id) }
  claim has_same_result(now, later, candidates, seats) and stopped is not :undecided
  claim judge_so_far(now, candidates, seats)
    == if stopped is :no_match { :undecided } else { stopped }

  prove every id in candidates { score(later, id) == score(now, id) } by {
    skipping_moves_nobody(now, later, id, id)
  }

  prove every id in candidates {
    is_leader(later, candidates, seats, id) == is_leader(now, candidates, seats, id)
      and is_match(later, candidates, seats, id) == is_match(now, candidates, seats, id)
  }

  prove has_same_result(now, later, candidates, seats)
  skipping_settles_nothing(now, later, candidates, seats)
  prove stopped is not :undecided and stopped is not :settled
}

// What kept the quiz going is still there to go back to.
proof fn skipping_settles_nothing(now: [Issue], later: [Issue], candidates: [Text], seats: Seats) {
  require skips_the_rest(now, later) and could_change(now, candidates, seats, :unasked)
  require every id in candidates {
    score(later, id) == score(now, id)
      and is_leader(later, candidates, seats, id) == is_leader(now, candidates, seats, id)
      and is_match(later, candidates, seats, id) == is_match(now, candidates, seats, id)
  }

  claim could_change(later, candidates, seats, :unanswered)

  prove every rival in candidates {
    every leader in candidates {
      can_catch(later, :unanswered, rival, leader) or not can_catch(now, :unasked, rival, leader)
    }
  } by {
    skipping_moves_nobody(now, later, rival, leader)
  }

  prove every id in candidates {
    if is_challenger(now, candidates, seats, :unasked, id) {
      is_challenger(later, candidates, seats, :unanswered, id)
    }
  }

  prove every id in candidates {
    if could_fill_a_seat(now, candidates, seats, :unasked, id) {
      could_fill_a_seat(later, candidates, seats, :unanswered, id)
    }
  }
}

proof fn skipping_moves_nobody(now: [Issue], later: [Issue], rival: Text, leader: Text) {
  require skips_the_rest(now, later)
  claim score(later, rival) == score(now, rival)
  claim possible_gain(later, :unanswered, rival, leader)
    >= possible_gain(now, :unasked, rival, leader)

  if now.size > 0 { skipping_moves_nobody(now[1..], later[1..], rival, leader) }
}

// Challengers and both labels go by who `can_catch` whom. This shows that they really can: if the
// voter sides with them from here on, they gain ground, and end level or in front.
pub proof fn can_really_catch(now: [Issue], remaining: Remaining, leader: Text, rival: Text) {
  require can_catch(now, remaining, rival, leader)

  spec later = siding_with(now, remaining, rival)
  claim continues(now, remaining, later)
  claim score(later, rival) >= score(later, leader)
  claim score(later, rival) - score(later, leader) > score(now, rival) - score(now, leader)

  gain_is_reached(now, remaining, rival, leader)
}

// There's a candidate such that siding with them on all that remains would change her result.
pub spec fn would_change(
  now: [Issue],
  candidates: [Text],
  seats: Seats,
  remaining: Remaining,
) -> Bool {
  any rival in candidates {
    later = siding_with(now, remaining, rival)
    continues(now, remaining, later) and not has_same_result(now, later, candidates, seats)
  }
}

// The quiz goes on, or says "Not settled", only while some answers really would change her result.
pub proof fn never_doubts_for_nothing(now: [Issue], candidates: [Text], seats: Seats) {
  claim if judge(now, candidates, seats) is :undecided {
    would_change(now, candidates, seats, :unasked)
  }

  claim if judge(now, candidates, seats) is :unsettled {
    would_change(now, candidates, seats, :unanswered)
  }

  exactness.result_can_change(now, :unasked, candidates, seats)
  exactness.result_can_change(now, :unanswered, candidates, seats)
}

// No question is wasted: while there's a challenger, she's asked one on which two front-runners
// differ.
pub proof fn question_tells_front_runners_apart(now: [Issue], candidates: [Text], seats: Seats) {
  require any id in candidates { is_challenger(now, candidates, seats, :unasked, id) }

  spec contest = Contest(now, candidates, seats)
  claim next_pick(now, candidates, seats) is some(pick)
    and contest.next_issue(now) == pick.index
    and pick.separates == contest.front_runners
    and divides(now[pick.index], pick.separates)

  spec challengers = candidates.filter(id => is_challenger(now, candidates, seats, :unasked, id))
  prove not challengers.is_empty()
  if challengers.max_by(id => score(now, id)) is some(one) {
    prove candidates.has(one) and is_nearest(now, candidates, seats, one)
    prove any id in candidates { is_chased(now, candidates, seats, id) }
  }

  spec chased = candidates.filter(id => is_chased(now, candidates, seats, id))
  prove not chased.is_empty()
  if chased.min_by(id => score(now, id)) is some(lowest) {
    prove candidates.has(lowest) and is_chased(now, candidates, seats, lowest)
    prove contest.front_runners.has(lowest)
    prove any rival in contest.front_runners { can_catch(now, :unasked, rival, lowest) }
    prove any issue in now {
      issue.response is :unasked and divides(issue, contest.front_runners)
    }
  }
}

// If the quiz goes on otherwise, she's asked the first unasked one on which someone without a point
// has a position.
pub proof fn question_could_earn_a_first_point(now: [Issue], candidates: [Text], seats: Seats) {
  require judge(now, candidates, seats) is :undecided
  require every id in candidates { not is_challenger(now, candidates, seats, :unasked, id) }

  spec without_points = candidates.filter(id => score(now, id) == 0)
  claim next_pick(now, candidates, seats) is some(pick)
    and pick.separates.is_empty()
    and now[pick.index].could_score(:unasked, without_points)
    and every i in 0..pick.index { not now[i].could_score(:unasked, without_points) }

  prove every id in candidates { not is_nearest(now, candidates, seats, id) }
  prove every id in candidates { not is_chased(now, candidates, seats, id) }
  spec contest = Contest(now, candidates, seats)
  prove every id: Text { not contest.front_runners.has(id) }
  prove contest.front_runners.is_empty()
  prove any id in candidates { could_fill_a_seat(now, candidates, seats, :unasked, id) }
  prove any issue in now { issue.could_score(:unasked, without_points) }
}

pub proof fn undecided_has_a_question(now: [Issue], candidates: [Text], seats: Seats) {
  claim if judge(now, candidates, seats) is :undecided {
    next_pick(now, candidates, seats) is not none
  }

  if any id in candidates { is_challenger(now, candidates, seats, :unasked, id) } {
    question_tells_front_runners_apart(now, candidates, seats)
  } else if judge(now, candidates, seats) is :undecided {
    question_could_earn_a_first_point(now, candidates, seats)
  }
}

// However she answers what's unasked or skipped, someone who is "Safe" ends as a match.
pub proof fn safe_ends_as_a_match(
  now: [Issue],
  later: [Issue],
  candidates: [Text],
  seats: Seats,
  id: Text,
) {
  require continues(now, :unanswered, later)
  claim if is_safe(now, candidates, seats, id) { is_match(later, candidates, seats, id) }

  ends_between_worst_and_best(now, later, id)
  prove every it in candidates {
    score(later, it) < score(later, id)
      or score(now, it) >= score(now, id)
      or can_catch(now, :unanswered, it, id)
  } by {
    gain_is_limited(now, :unanswered, later, it, id)
  }

  counts_no_more(
    candidates,
    it => score(later, it) >= score(later, id),
    it => {
      score(now, it) >= score(now, id) or can_catch(now, :unanswered, it, id)
    },
  )
}

// And someone who "can't catch up" ends outside the seats, so neither a match nor tied.
pub proof fn out_never_leads(
  now: [Issue],
  later: [Issue],
  candidates: [Text],
  seats: Seats,
  id: Text,
) {
  require continues(now, :unanswered, later)
  claim if is_out(now, candidates, seats, id) { not is_leader(later, candidates, seats, id) }

  prove every it in candidates {
    score(later, it) > score(later, id)
      or score(now, it) <= score(now, id)
      or can_catch(now, :unanswered, id, it)
  } by {
    gain_is_limited(now, :unanswered, later, id, it)
  }

  counts_no_more(
    candidates,
    it => {
      is_leader(now, candidates, seats, it)
        and score(now, it) > score(now, id)
        and not can_catch(now, :unanswered, id, it)
    },
    it => score(later, it) > score(later, id),
  )
}

// Anyone else would reach all but fewer than N of today's leaders, if she sided with them from here
// on.
pub proof fn others_can_catch_up(now: [Issue], candidates: [Text], seats: Seats, id: Text) {
  require not is_out(now, candidates, seats, id)

  spec later = siding_with(now, :unanswered, id)
  claim candidates.count(
    leader => is_leader(now, candidates, seats, leader) and score(later, leader) > score(later, id)
  ) < seats

  prove every it in candidates {
    score(later, it) <= score(later, id)
      or (score(now, it) > score(now, id) and not can_catch(now, :unanswered, id, it))
  } by {
    gain_is_reached(now, :unanswered, id, it)
  }

  counts_no_more(
    candidates,
    it => is_leader(now, candidates, seats, it) and score(later, it) > score(later, id),
    it => {
      is_leader(now, candidates, seats, it)
        and score(now, it) > score(now, id)
        and not can_catch(now, :unanswered, id, it)
    },
  )
}

// The best score that she's shown is one that the candidate can really get.
pub proof fn best_score_is_reached(now: [Issue], candidate: Str) {
  spec later = siding_with(now, :unanswered, candidate)
  claim continues(now, :unanswered, later)
  claim score(later, candidate) == best_score(now, candidate)
}

// The same quiz after the voter has taken `rival`'s side, double, on every remaining statement.
pub spec fn siding_with(now: [Issue], remaining: Remaining, rival: Str) -> [Issue] {
  now.map(issue => {
    is_open =
      issue.response is :unasked or (issue.response is :skipped and remaining is :unanswered)
    if is_open and issue.stances.get(rival) is some(stance) {
      Issue { ..issue, response: :answered(Answer { stance, is_double: true }) }
    } else {
      issue
    }
  })
}

pub proof fn gain_is_reached(now: [Issue], remaining: Remaining, rival: Str, leader: Str) {
  spec later = siding_with(now, remaining, rival)
  claim score(later, rival) - score(later, leader)
    == score(now, rival) - score(now, leader) + possible_gain(now, remaining, rival, leader)

  if now.size > 0 { gain_is_reached(now[1..], remaining, rival, leader) }
}

// No answers gain a rival more than `possible_gain`.
pub proof fn gain_is_limited(
  now: [Issue],
  remaining: Remaining,
  later: [Issue],
  rival: Str,
  leader: Str,
) {
  require continues(now, remaining, later)
  claim score(later, rival) - score(later, leader)
    <= score(now, rival) - score(now, leader) + possible_gain(now, remaining, rival, leader)

  if now.size > 0 {
    gain_is_limited(now[1..], remaining, later[1..], rival, leader)
  }
}
