// What the quiz promises a voter, proved for every race and every way that she could go on. None of
// this runs.
import ./score { Issue, Remaining, best_score, possible_gain, score }

// `later` is the same quiz after the voter has done anything at all with the remaining statements.
spec fn continues(now: [Issue], remaining: Remaining, later: [Issue]) -> Bool {
  now.size == later.size and every i in 0..now.size {
    identical(later[i].stances, now[i].stances)
      and (later[i].response == now[i].response
        or now[i].response is :unasked
        or (now[i].response is :skipped and remaining is :unanswered))
  }
}

pub proof fn ends_between_worst_and_best(now: [Issue], later: [Issue], candidate: Str) {
  require continues(now, :unanswered, later)
  claim score(now, candidate) <= score(later, candidate) <= best_score(now, candidate)

  if now.size > 0 { ends_between_worst_and_best(now[1..], later[1..], candidate) }
}

// No answers gain a rival more than `possible_gain`.
pub proof fn gain_is_limited(
  now: [Issue],
  remaining: Remaining,
  later: [Issue],
  rival: Str,
  leader: Str,
) {
  require continues(now, remaining, later)
  claim score(later, rival) - score(later, leader)
    <= score(now, rival) - score(now, leader) + possible_gain(now, remaining, rival, leader)

  if now.size > 0 {
    gain_is_limited(now[1..], remaining, later[1..], rival, leader)
  }
}
