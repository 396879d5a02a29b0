// What the quiz promises a voter, proved for every race and every way that she could go on. None of
// this runs.
import ./labels { is_out, is_safe }
import ./picking { Contest, divides, is_challenger, next_pick }
import ./score { Answer, Issue, Remaining, best_score, possible_gain, score }
import ./seats { Seats, is_leader, is_match }
import ./verdict { can_catch, is_contested, judge, leads_alone }

// `later` is the same quiz after the voter has done anything at all with the remaining statements.
pub spec fn continues(now: [Issue], remaining: Remaining, later: [Issue]) -> Bool {
  now.size == later.size and every i in 0..now.size {
    (every id: Text { later[i].stances.get(id) == now[i].stances.get(id) })
      and (later[i].response == now[i].response
        or now[i].response is :unasked
        or (now[i].response is :skipped and remaining is :unanswered))
  }
}

pub proof fn ends_between_worst_and_best(now: [Issue], later: [Issue], candidate: Str) {
  require continues(now, :unanswered, later)
  claim score(now, candidate) <= score(later, candidate) <= best_score(now, candidate)

  if now.size > 0 { ends_between_worst_and_best(now[1..], later[1..], candidate) }
}

// However the voter answers what's unasked or skipped, a settled leader stays ahead of everyone.
pub proof fn settled_is_never_overturned(
  now: [Issue],
  later: [Issue],
  candidates: [Text],
  leader: Text,
  rival: Text,
) {
  require judge(now, candidates) == :settled(leader) and continues(now, :unanswered, later)
  require candidates.has(rival) and rival != leader
  claim score(later, rival) < score(later, leader)

  gain_is_limited(now, :unanswered, later, rival, leader)
}

// Once the quiz has stopped, what it didn't ask couldn't have let anyone pass or join a leader.
pub proof fn never_stops_early(
  now: [Issue],
  later: [Issue],
  candidates: [Text],
  leader: Text,
  rival: Text,
) {
  require judge(now, candidates) is not :undecided and continues(now, :unasked, later)
  require candidates.has(leader) and candidates.has(rival)
  require every other in candidates { score(now, other) <= score(now, leader) }
  claim score(later, rival) <= score(later, leader)
  claim if score(now, rival) < score(now, leader) { score(later, rival) < score(later, leader) }

  gain_is_limited(now, :unasked, later, rival, leader)
}

// She's told "No match" only if no answers to what she hasn't been asked could earn anyone a point.
pub proof fn no_match_is_never_early(now: [Issue], later: [Issue], candidates: [Text], id: Text) {
  require judge(now, candidates) is :no_match and continues(now, :unasked, later)
  require candidates.has(id)
  claim score(later, id) == 0
}

// Once someone has a point, `judge` claims to go on, or to say just "ahead", only while someone
// `can_catch` a leader. This shows that they really can: if the voter sides with them from here on,
// they gain ground, and end level or in front.
pub proof fn can_really_catch(now: [Issue], remaining: Remaining, leader: Text, rival: Text) {
  require can_catch(now, remaining, rival, leader)

  spec later = siding_with(now, remaining, rival)
  claim continues(now, remaining, later)
  claim score(later, rival) >= score(later, leader)
  claim score(later, rival) - score(later, leader) > score(now, rival) - score(now, leader)

  gain_is_reached(now, remaining, rival, leader)
}

// No question is wasted: while the lead could change, she's asked one on which two front-runners
// differ.
pub proof fn question_tells_front_runners_apart(now: [Issue], candidates: [Text]) {
  require is_contested(now, candidates)

  spec contest = Contest(now, candidates)
  claim next_pick(now, candidates) is some(pick)
    and contest.next_issue(now) == pick.index
    and pick.separates == contest.front_runners
    and divides(now[pick.index], pick.separates)

  spec challengers = candidates.filter(id => is_challenger(now, candidates, id))
  prove any id in candidates { is_challenger(now, candidates, id) }
  prove not challengers.is_empty()
  if challengers.max_by(id => score(now, id)) is some(nearest) {
    prove is_challenger(now, candidates, nearest)
    prove contest.front_runners.has(nearest)
    prove any leader in contest.front_runners { can_catch(now, :unasked, nearest, leader) }
    prove any issue in now {
      issue.response is :unasked and divides(issue, contest.front_runners)
    }
  }
}

// If the quiz goes on otherwise, she's asked the first unasked one on which anyone has a position.
pub proof fn question_could_earn_the_first_point(now: [Issue], candidates: [Text]) {
  require judge(now, candidates) is :undecided and not is_contested(now, candidates)

  claim next_pick(now, candidates) is some(pick)
    and pick.separates.is_empty()
    and now[pick.index].could_score(candidates)
    and every i in 0..pick.index { not now[i].could_score(candidates) }
}

// A lead that would survive even her siding with any one rival on all the rest is called settled.
pub proof fn safe_lead_is_settled(now: [Issue], candidates: [Text], leader: Text) {
  require leads_alone(now, candidates, leader)
  require every rival in candidates {
    later = siding_with(now, :unanswered, rival)
    rival == leader or score(later, rival) < score(later, leader)
  }

  claim judge(now, candidates) == :settled(leader)

  prove every rival in candidates { not can_catch(now, :unanswered, rival, leader) } by {
    gain_is_reached(now, :unanswered, rival, leader)
  }

  prove every rival in candidates { not can_catch(now, :unasked, rival, leader) } by {
    skips_only_add_gain(now, rival, leader)
  }
}

// However she answers what's unasked or skipped, someone who is "Safe" ends as a match.
pub proof fn safe_ends_as_a_match(now: [Issue], later: [Issue], candidates: [Text], seats: Seats, id: Text) {
  require continues(now, :unanswered, later)
  claim if is_safe(now, candidates, seats, id) { is_match(later, candidates, seats, id) }
}

// And someone who "can't catch up" ends outside the seats, so neither a match nor tied.
pub proof fn out_never_leads(now: [Issue], later: [Issue], candidates: [Text], seats: Seats, id: Text) {
  require continues(now, :unanswered, later)
  claim if is_out(now, candidates, seats, id) { not is_leader(later, candidates, seats, id) }
}

// Anyone else would reach all but fewer than N of today's leaders, if she sided with them from here on.
pub proof fn others_can_catch_up(now: [Issue], candidates: [Text], seats: Seats, id: Text) {
  require not is_out(now, candidates, seats, id)

  spec later = siding_with(now, :unanswered, id)
  claim candidates.count(leader => is_leader(now, candidates, seats, leader) and score(later, leader) > score(later, id)) < seats
}

// The best score that she's shown is one that the candidate can really get.
pub proof fn best_score_is_reached(now: [Issue], candidate: Str) {
  spec later = siding_with(now, :unanswered, candidate)
  claim continues(now, :unanswered, later)
  claim score(later, candidate) == best_score(now, candidate)
}

// The same quiz after the voter has taken `rival`'s side, double, on every remaining statement.
pub spec fn siding_with(now: [Issue], remaining: Remaining, rival: Str) -> [Issue] {
  now.map(issue => {
    is_open =
      issue.response is :unasked or (issue.response is :skipped and remaining is :unanswered)
    if is_open and issue.stances.get(rival) is some(stance) {
      Issue { ..issue, response: :answered(Answer { stance, is_double: true }) }
    } else {
      issue
    }
  })
}

pub proof fn gain_is_reached(now: [Issue], remaining: Remaining, rival: Str, leader: Str) {
  spec later = siding_with(now, remaining, rival)
  claim score(later, rival) - score(later, leader)
    == score(now, rival) - score(now, leader) + possible_gain(now, remaining, rival, leader)

  if now.size > 0 { gain_is_reached(now[1..], remaining, rival, leader) }
}

proof fn skips_only_add_gain(now: [Issue], rival: Str, leader: Str) {
  claim possible_gain(now, :unasked, rival, leader)
    <= possible_gain(now, :unanswered, rival, leader)
}

// No answers gain a rival more than `possible_gain`.
pub proof fn gain_is_limited(
  now: [Issue],
  remaining: Remaining,
  later: [Issue],
  rival: Str,
  leader: Str,
) {
  require continues(now, remaining, later)
  claim score(later, rival) - score(later, leader)
    <= score(now, rival) - score(now, leader) + possible_gain(now, remaining, rival, leader)

  if now.size > 0 {
    gain_is_limited(now[1..], remaining, later[1..], rival, leader)
  }
}
