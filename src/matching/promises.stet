// What the quiz promises a voter, proved for every race and every way that she could go on. None of
// this runs.
import ./score { Answer, Issue, Remaining, best_score, possible_gain, score }
import ./verdict { can_catch, judge, leads }

// `later` is the same quiz after the voter has done anything at all with the remaining statements.
spec fn continues(now: [Issue], remaining: Remaining, later: [Issue]) -> Bool {
  now.size == later.size and every i in 0..now.size {
    identical(later[i].stances, now[i].stances)
      and (later[i].response == now[i].response
        or now[i].response is :unasked
        or (now[i].response is :skipped and remaining is :unanswered))
  }
}

pub proof fn ends_between_worst_and_best(now: [Issue], later: [Issue], candidate: Str) {
  require continues(now, :unanswered, later)
  claim score(now, candidate) <= score(later, candidate) <= best_score(now, candidate)

  if now.size > 0 { ends_between_worst_and_best(now[1..], later[1..], candidate) }
}

// However the voter answers what's unasked or skipped, a settled leader stays ahead of everyone.
pub proof fn settled_is_never_overturned(
  now: [Issue],
  later: [Issue],
  candidates: [Text],
  leader: Text,
  rival: Text,
) {
  require judge(now, candidates) == :settled(leader) and continues(now, :unanswered, later)
  require candidates.has(rival) and rival != leader
  claim score(later, rival) < score(later, leader)

  gain_is_limited(now, :unanswered, later, rival, leader)
}

// Once the quiz has stopped, what it didn't ask couldn't have let anyone pass or join a leader.
pub proof fn never_stops_early(
  now: [Issue],
  later: [Issue],
  candidates: [Text],
  leader: Text,
  rival: Text,
) {
  require judge(now, candidates) is not :undecided and continues(now, :unasked, later)
  require candidates.has(leader) and candidates.has(rival)
  require every other in candidates { score(now, other) <= score(now, leader) }
  claim score(later, rival) <= score(later, leader)
  claim if score(now, rival) < score(now, leader) { score(later, rival) < score(later, leader) }

  gain_is_limited(now, :unasked, later, rival, leader)
}

// `judge` claims to go on only while someone `can_catch` a leader. This shows that they really can:
// if the voter sides with them from here on, they gain ground, and end level or in front.
pub proof fn never_asks_in_vain(now: [Issue], later: [Issue], leader: Text, rival: Text) {
  require can_catch(now, :unasked, rival, leader) and sides_with(now, later, rival)
  claim continues(now, :unasked, later)
  claim score(later, rival) >= score(later, leader)
  claim score(later, rival) - score(later, leader) > score(now, rival) - score(now, leader)

  gain_is_reached(now, later, rival, leader)
}

// `later` is the same quiz after the voter has taken `rival`'s side, double, wherever she could.
spec fn sides_with(now: [Issue], later: [Issue], rival: Str) -> Bool {
  now.size == later.size and every i in 0..now.size {
    identical(later[i].stances, now[i].stances)
      and if now[i].response is :unasked and now[i].stances.get(rival) is some(stance) {
        later[i].response == :answered(Answer { stance, is_double: true })
      } else {
        later[i].response == now[i].response
      }
  }
}

proof fn gain_is_reached(now: [Issue], later: [Issue], rival: Str, leader: Str) {
  require sides_with(now, later, rival)
  claim score(later, rival) - score(later, leader)
    == score(now, rival) - score(now, leader) + possible_gain(now, :unasked, rival, leader)

  if now.size > 0 { gain_is_reached(now[1..], later[1..], rival, leader) }
}

// No answers gain a rival more than `possible_gain`.
proof fn gain_is_limited(
  now: [Issue],
  remaining: Remaining,
  later: [Issue],
  rival: Str,
  leader: Str,
) {
  require continues(now, remaining, later)
  claim score(later, rival) - score(later, leader)
    <= score(now, rival) - score(now, leader) + possible_gain(now, remaining, rival, leader)

  if now.size > 0 {
    gain_is_limited(now[1..], remaining, later[1..], rival, leader)
  }
}
