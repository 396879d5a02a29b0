// What the quiz promises a voter, proved for every race and every way that she could go on. Each
// function here is a promise, which is its `require` and `claim` lines, and the rest is its proof.
// terms.stet defines the words, and the lemmas are in lemmas.stet and exactness.stet. None of this
// runs.
import ./exactness
import ./labels { is_out, is_safe }
import ./lemmas {
  gain_is_limited, gain_is_reached, silence_earns_nothing, skipping_moves_nobody,
  skipping_settles_nothing,
}
import ./picking { Contest, divides, is_chased, is_nearest, next_pick }
import ./score { Issue, Remaining, best_score, score }
import ./seats { Seats, counts_no_more, is_leader, is_match }
import ./terms { continues, has_same_result, siding_with, skips_the_rest, would_change }
import ./verdict { can_catch, could_fill_a_seat, is_challenger, judge, judge_so_far }

// ## When the quiz stops

// However the voter answers what's unasked or skipped, no settled match is added, dropped or tied.
pub proof fn settled_is_never_overturned(
  now: [Issue],
  later: [Issue],
  candidates: [Text],
  seats: Seats,
) {
  require judge(now, candidates, seats) is :settled and continues(now, :unanswered, later)
  claim has_same_result(now, later, candidates, seats)

  exactness.result_stays(now, :unanswered, later, candidates, seats)
}

// Once the quiz has stopped, what it didn't ask couldn't have changed her result.
pub proof fn never_stops_early(now: [Issue], later: [Issue], candidates: [Text], seats: Seats) {
  require judge(now, candidates, seats) is not :undecided and continues(now, :unasked, later)
  claim has_same_result(now, later, candidates, seats)

  exactness.result_stays(now, :unasked, later, candidates, seats)
}

// She's told "No match" only if no answers to what she hasn't been asked could earn anyone a point.
pub proof fn no_match_is_never_early(
  now: [Issue],
  later: [Issue],
  candidates: [Text],
  seats: Seats,
  id: Text,
) {
  require judge(now, candidates, seats) is :no_match and continues(now, :unasked, later)
  require candidates.has(id)
  claim score(later, id) == 0

  prove is_leader(now, candidates, seats, id)

  silence_earns_nothing(now, :unasked, later, id)
}

// The quiz goes on, or says "Not settled", only while some answers really would change her result.
pub proof fn never_doubts_for_nothing(now: [Issue], candidates: [Text], seats: Seats) {
  claim if judge(now, candidates, seats) is :undecided {
    would_change(now, candidates, seats, :unasked)
  }

  claim if judge(now, candidates, seats) is :unsettled {
    would_change(now, candidates, seats, :unanswered)
  }

  exactness.result_can_change(now, :unasked, candidates, seats)
  exactness.result_can_change(now, :unanswered, candidates, seats)
}

// ## What she's asked

// While the quiz goes on, there is always something to ask her.
pub proof fn undecided_has_a_question(now: [Issue], candidates: [Text], seats: Seats) {
  claim if judge(now, candidates, seats) is :undecided {
    next_pick(now, candidates, seats) is not none
  }

  if any id in candidates { is_challenger(now, candidates, seats, :unasked, id) } {
    question_tells_front_runners_apart(now, candidates, seats)
  } else if judge(now, candidates, seats) is :undecided {
    question_could_earn_a_first_point(now, candidates, seats)
  }
}

// No question is wasted: while there's a challenger, she's asked one on which two front-runners
// differ.
pub proof fn question_tells_front_runners_apart(now: [Issue], candidates: [Text], seats: Seats) {
  require any id in candidates { is_challenger(now, candidates, seats, :unasked, id) }

  spec contest = Contest(now, candidates, seats)
  claim next_pick(now, candidates, seats) is some(pick)
    and contest.next_issue(now) == pick.index
    and pick.separates == contest.front_runners
    and divides(now[pick.index], pick.separates)

  spec challengers = candidates.filter(id => is_challenger(now, candidates, seats, :unasked, id))
  prove not challengers.is_empty()
  if challengers.max_by(id => score(now, id)) is some(one) {
    prove candidates.has(one) and is_nearest(now, candidates, seats, one)
    prove any id in candidates { is_chased(now, candidates, seats, id) }
  }

  spec chased = candidates.filter(id => is_chased(now, candidates, seats, id))
  prove not chased.is_empty()
  if chased.min_by(id => score(now, id)) is some(lowest) {
    prove candidates.has(lowest) and is_chased(now, candidates, seats, lowest)
    prove contest.front_runners.has(lowest)
    prove any rival in contest.front_runners { can_catch(now, :unasked, rival, lowest) }
    prove any issue in now {
      issue.response is :unasked and divides(issue, contest.front_runners)
    }
  }
}

// If the quiz goes on otherwise, she's asked the first unasked one on which someone without a point
// has a position.
pub proof fn question_could_earn_a_first_point(now: [Issue], candidates: [Text], seats: Seats) {
  require judge(now, candidates, seats) is :undecided
  require every id in candidates { not is_challenger(now, candidates, seats, :unasked, id) }

  spec without_points = candidates.filter(id => score(now, id) == 0)
  claim next_pick(now, candidates, seats) is some(pick)
    and pick.separates.is_empty()
    and now[pick.index].could_score(:unasked, without_points)
    and every i in 0..pick.index { not now[i].could_score(:unasked, without_points) }

  prove every id in candidates { not is_nearest(now, candidates, seats, id) }
  prove every id in candidates { not is_chased(now, candidates, seats, id) }
  spec contest = Contest(now, candidates, seats)
  prove every id: Text { not contest.front_runners.has(id) }
  prove contest.front_runners.is_empty()
  prove any id in candidates { could_fill_a_seat(now, candidates, seats, :unasked, id) }
  prove any issue in now { issue.could_score(:unasked, without_points) }
}

// ## The scores and labels in the ranking

// However she answers the rest, each candidate ends between their worst and best scores.
pub proof fn ends_between_worst_and_best(now: [Issue], later: [Issue], candidate: Str) {
  require continues(now, :unanswered, later)
  claim score(now, candidate) <= score(later, candidate) <= best_score(now, candidate)

  if now.size > 0 { ends_between_worst_and_best(now[1..], later[1..], candidate) }
}

// The best score that she's shown is one that the candidate can really get.
pub proof fn best_score_is_reached(now: [Issue], candidate: Str) {
  spec later = siding_with(now, :unanswered, candidate)
  claim continues(now, :unanswered, later)
  claim score(later, candidate) == best_score(now, candidate)
}

// Challengers and both labels go by who `can_catch` whom. This shows that they really can: if the
// voter sides with them from here on, they gain ground, and end level or in front.
pub proof fn can_really_catch(now: [Issue], remaining: Remaining, leader: Text, rival: Text) {
  require can_catch(now, remaining, rival, leader)

  spec later = siding_with(now, remaining, rival)
  claim continues(now, remaining, later)
  claim score(later, rival) >= score(later, leader)
  claim score(later, rival) - score(later, leader) > score(now, rival) - score(now, leader)

  gain_is_reached(now, remaining, rival, leader)
}

// However she answers what's unasked or skipped, someone who is "Safe" ends as a match.
pub proof fn safe_ends_as_a_match(
  now: [Issue],
  later: [Issue],
  candidates: [Text],
  seats: Seats,
  id: Text,
) {
  require continues(now, :unanswered, later)
  claim if is_safe(now, candidates, seats, id) { is_match(later, candidates, seats, id) }

  ends_between_worst_and_best(now, later, id)
  prove every it in candidates {
    score(later, it) < score(later, id)
      or score(now, it) >= score(now, id)
      or can_catch(now, :unanswered, it, id)
  } by {
    gain_is_limited(now, :unanswered, later, it, id)
  }

  counts_no_more(
    candidates,
    it => score(later, it) >= score(later, id),
    it => {
      score(now, it) >= score(now, id) or can_catch(now, :unanswered, it, id)
    },
  )
}

// And someone who "can't catch up" ends outside the seats, so neither a match nor tied.
pub proof fn out_never_leads(
  now: [Issue],
  later: [Issue],
  candidates: [Text],
  seats: Seats,
  id: Text,
) {
  require continues(now, :unanswered, later)
  claim if is_out(now, candidates, seats, id) { not is_leader(later, candidates, seats, id) }

  prove every it in candidates {
    score(later, it) > score(later, id)
      or score(now, it) <= score(now, id)
      or can_catch(now, :unanswered, id, it)
  } by {
    gain_is_limited(now, :unanswered, later, id, it)
  }

  counts_no_more(
    candidates,
    it => {
      is_leader(now, candidates, seats, it)
        and score(now, it) > score(now, id)
        and not can_catch(now, :unanswered, id, it)
    },
    it => score(later, it) > score(later, id),
  )
}

// Anyone else would reach all but fewer than N of today's leaders, if she sided with them from here
// on.
pub proof fn others_can_catch_up(now: [Issue], candidates: [Text], seats: Seats, id: Text) {
  require not is_out(now, candidates, seats, id)

  spec later = siding_with(now, :unanswered, id)
  claim candidates.count(
    leader => is_leader(now, candidates, seats, leader) and score(later, leader) > score(later, id)
  ) < seats

  prove every it in candidates {
    score(later, it) <= score(later, id)
      or (score(now, it) > score(now, id) and not can_catch(now, :unanswered, id, it))
  } by {
    gain_is_reached(now, :unanswered, id, it)
  }

  counts_no_more(
    candidates,
    it => is_leader(now, candidates, seats, it) and score(later, it) > score(later, id),
    it => {
      is_leader(now, candidates, seats, it)
        and score(now, it) > score(now, id)
        and not can_catch(now, :unanswered, id, it)
    },
  )
}

// ## Her result so far

// Her result so far is the one that skipping the rest would give. It's called the same too, unless
// that's "No match".
pub proof fn so_far_is_as_if_she_skipped(
  now: [Issue],
  later: [Issue],
  candidates: [Text],
  seats: Seats,
) {
  require judge(now, candidates, seats) is :undecided and skips_the_rest(now, later)

  spec stopped = judge(later, candidates, seats)
  claim every id in candidates { score(later, id) == score(now, id) }
  claim has_same_result(now, later, candidates, seats) and stopped is not :undecided
  claim judge_so_far(now, candidates, seats)
    == if stopped is :no_match { :undecided } else { stopped }

  prove every id in candidates { score(later, id) == score(now, id) } by {
    skipping_moves_nobody(now, later, id, id)
  }

  prove every id in candidates {
    is_leader(later, candidates, seats, id) == is_leader(now, candidates, seats, id)
      and is_match(later, candidates, seats, id) == is_match(now, candidates, seats, id)
  }

  prove has_same_result(now, later, candidates, seats)
  skipping_settles_nothing(now, later, candidates, seats)
  prove stopped is not :undecided and stopped is not :settled
}
