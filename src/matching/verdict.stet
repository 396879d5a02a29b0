// Decides whether a quiz is over, and what its result may be called.
import ./score { Issue, Remaining, possible_gain, score }

pub type Verdict =
  | undecided  // The statements that haven't been asked could still change who leads.
  | settled(leader: Text)
  // The leader can be caught only if the voter goes back to what she skipped.
  | ahead(leader: Text)
  | tied
  | no_match  // Nobody has a point.

pub fn leads(issues: [Issue], candidates: [Text], candidate: Str) -> Bool {
  points = score(issues, candidate)
  candidates.all(other => score(issues, other) <= points)
}

// Whether `rival` could still draw level with `leader`, or pass them if the two are level now.
pub fn can_catch(issues: [Issue], remaining: Remaining, rival: Str, leader: Str) -> Bool {
  gain = possible_gain(issues, remaining, rival, leader)
  gain > 0 and score(issues, rival) + gain >= score(issues, leader)
}

fn is_safe(issues: [Issue], candidates: [Text], remaining: Remaining, leader: Str) -> Bool {
  not candidates.any(rival => can_catch(issues, remaining, rival, leader))
}

pub fn judge(issues: [Issue], candidates: [Text]) -> Verdict {
  claim (result is :undecided) == any first in candidates {
    (every other in candidates { score(issues, other) <= score(issues, first) })
      and any rival in candidates { can_catch(issues, :unasked, rival, first) }
  }

  is_contested = candidates.any(
    id => leads(issues, candidates, id) and not is_safe(issues, candidates, :unasked, id)
  )
  if is_contested { return :undecided }

  leader = candidates.first_where(id => leads(issues, candidates, id)) else return :no_match
  top = score(issues, leader)
  if top == 0 { return :no_match }
  if candidates.any(id => id != leader and score(issues, id) == top) { return :tied }
  if is_safe(issues, candidates, :unanswered, leader) { :settled(leader) } else { :ahead(leader) }
}
