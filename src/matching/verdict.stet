// Decides whether a quiz is over, and what its result may be called.
import ./score { Issue, Remaining, possible_gain, score }
import ./seats { Lead, Seats, is_leader, is_match, lot_of, the_first_leads }

// `judge` says what a quiz has come to, and the cases' comments are about that. `judge_so_far` says
// what her result is called if she stops early, and there `:undecided` means that nobody has a
// point.
pub type Verdict =
  // The statements that haven't been asked could still change her result.
  | undecided
  | settled
  // She has a match and no tie, and that can change only if she goes back to what she skipped.
  | unsettled
  | tied
  | no_match  // Nobody has a point, and nothing that's unasked could earn one.

// Whether `rival` could still draw level with `leader`, or pass them if the two are level now.
pub fn can_catch(issues: [Issue], remaining: Remaining, rival: Str, leader: Str) -> Bool {
  gain = possible_gain(issues, remaining, rival, leader)
  gain > 0 and score(issues, rival) + gain >= score(issues, leader)
}

// They aren't a match, and the remaining statements could let them catch a leader.
pub spec fn is_challenger(
  issues: [Issue],
  candidates: [Text],
  seats: Seats,
  remaining: Remaining,
  id: Str,
) -> Bool {
  not is_match(issues, candidates, seats, id) and any leader in candidates {
    is_leader(issues, candidates, seats, leader) and can_catch(issues, remaining, id, leader)
  }
}

pub fn challenges(issues: [Issue], lead: Lead, remaining: Remaining, id: Text) -> Bool {
  claim result
    == (not lead.matches.has(id)
      and any leader in lead.leaders { can_catch(issues, remaining, id, leader) })

  not lead.matches.has(id) and lead.leaders.any(leader => can_catch(issues, remaining, id, leader))
}

// A leader without a point is one for whom a seat is empty.
pub spec fn could_fill_a_seat(
  issues: [Issue],
  candidates: [Text],
  seats: Seats,
  remaining: Remaining,
  id: Str,
) -> Bool {
  is_leader(issues, candidates, seats, id)
    and score(issues, id) == 0
    and any issue in issues { issue.response.is_among(remaining) and issue.stances.has(id) }
}

// Whether some answers to the remaining statements would change her result. This looks at just two
// candidates at a time, and promises.stet proves that it's exact all the same.
pub fn could_change(
  issues: [Issue],
  candidates: [Text],
  seats: Seats,
  remaining: Remaining,
) -> Bool {
  claim result == any id in candidates {
    is_challenger(issues, candidates, seats, remaining, id)
      or could_fill_a_seat(issues, candidates, seats, remaining, id)
  }

  lead = Lead(issues, candidates, seats)
  without_points = lead.leaders.filter(id => score(issues, id) == 0)
  issues.any(issue => issue.could_score(remaining, without_points))
    or candidates.any(id => challenges(issues, lead, remaining, id))
}

pub fn judge(issues: [Issue], candidates: [Text], seats: Seats) -> Verdict {
  spec has_tie = any id in candidates { lot_of(issues, candidates, seats, id) is :tied }
  spec has_match = any id in candidates { is_match(issues, candidates, seats, id) }
  claim (result is :undecided) == could_change(issues, candidates, seats, :unasked)
  claim match result {
    :undecided => any issue in issues { issue.response is :unasked }
    :settled =>
      has_match and not has_tie and not could_change(issues, candidates, seats, :unanswered)
    :unsettled => has_match and not has_tie and could_change(issues, candidates, seats, :unanswered)
    :tied => has_tie
    :no_match => (every id in candidates { score(issues, id) == 0 })
      and every issue in issues { not issue.could_score(:unasked, candidates) }
  }

  if could_change(issues, candidates, seats, :unasked) { return :undecided }

  lead = Lead(issues, candidates, seats)
  prove lead.tied.is_empty() or lead.tied.has(lead.tied[0])
  if not lead.tied.is_empty() { return :tied }
  proof the_first_leads(issues, candidates, seats)
  if lead.matches.is_empty() { return :no_match }
  prove lead.matches.has(lead.matches[0])
  if could_change(issues, candidates, seats, :unanswered) { :unsettled } else { :settled }
}

// What her result is called if she looks while the verdict is undecided. That's what skipping the
// rest would give, except that it stays undecided while nobody has a point. She's never told "No
// match" while an unasked statement could give her one.
pub fn judge_so_far(issues: [Issue], candidates: [Text], seats: Seats) -> Verdict {
  spec has_tie = any id in candidates { lot_of(issues, candidates, seats, id) is :tied }
  spec has_match = any id in candidates { is_match(issues, candidates, seats, id) }
  claim result == if has_tie { Verdict.tied } else if has_match { :unsettled } else { :undecided }

  lead = Lead(issues, candidates, seats)
  prove lead.tied.is_empty() or lead.tied.has(lead.tied[0])
  if not lead.tied.is_empty() { return :tied }
  prove lead.matches.is_empty() or lead.matches.has(lead.matches[0])
  if lead.matches.is_empty() { :undecided } else { :unsettled }
}
