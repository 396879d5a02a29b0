// Decides whether a quiz is over, and what its result may be called.
import ./score { Issue, Remaining, possible_gain, score }

pub type Verdict =
  // The statements that haven't been asked could still change who leads, or earn the first point.
  | undecided
  | settled(leader: Text)
  // The leader can be caught only if the voter goes back to what she skipped.
  | ahead(leader: Text)
  | tied
  | no_match  // Nobody has a point, and nothing that's unasked could earn one.

// Nobody has more points.
pub spec fn is_first(issues: [Issue], candidates: [Text], id: Str) -> Bool {
  every other in candidates { score(issues, other) <= score(issues, id) }
}

// They have a point, and more than anyone else.
pub spec fn leads_alone(issues: [Issue], candidates: [Text], id: Text) -> Bool {
  candidates.has(id)
    and score(issues, id) > 0
    and every other in candidates { other == id or score(issues, other) < score(issues, id) }
}

pub fn leads(issues: [Issue], candidates: [Text], candidate: Str) -> Bool {
  points = score(issues, candidate)
  candidates.all(other => score(issues, other) <= points)
}

// Whether `rival` could still draw level with `leader`, or pass them if the two are level now.
pub fn can_catch(issues: [Issue], remaining: Remaining, rival: Str, leader: Str) -> Bool {
  gain = possible_gain(issues, remaining, rival, leader)
  gain > 0 and score(issues, rival) + gain >= score(issues, leader)
}

fn is_safe(issues: [Issue], candidates: [Text], remaining: Remaining, leader: Str) -> Bool {
  not candidates.any(rival => can_catch(issues, remaining, rival, leader))
}

// Whether the statements that haven't been asked could change who leads.
pub fn is_contested(issues: [Issue], candidates: [Text]) -> Bool {
  claim result == any first in candidates {
    (every other in candidates { score(issues, other) <= score(issues, first) })
      and any rival in candidates { can_catch(issues, :unasked, rival, first) }
  }

  candidates.any(
    id => leads(issues, candidates, id) and not is_safe(issues, candidates, :unasked, id)
  )
}

pub fn judge(issues: [Issue], candidates: [Text]) -> Verdict {
  spec awaits_first_point = (every id in candidates { score(issues, id) == 0 })
    and any issue in issues { issue.could_score(candidates) }
  claim (result is :undecided) == (is_contested(issues, candidates) or awaits_first_point)

  claim match result {
    :undecided => any issue in issues { issue.response is :unasked }
    :settled(leader) => leads_alone(issues, candidates, leader)
      and every rival in candidates { not can_catch(issues, :unanswered, rival, leader) }
    :ahead(leader) => leads_alone(issues, candidates, leader)
      and any rival in candidates { can_catch(issues, :unanswered, rival, leader) }
    :tied => any first in candidates {
      is_first(issues, candidates, first)
        and score(issues, first) > 0
        and any other in candidates { other != first and is_first(issues, candidates, other) }
    }
    :no_match => every id in candidates { score(issues, id) == 0 }
  }

  if is_contested(issues, candidates) { return :undecided }

  proof someone_is_first(issues, candidates)
  leader = candidates.first_where(id => leads(issues, candidates, id)) else return :no_match
  top = score(issues, leader)
  if top == 0 {
    return if issues.any(issue => issue.could_score(candidates)) { :undecided } else { :no_match }
  }

  if candidates.any(id => id != leader and score(issues, id) == top) { return :tied }
  if is_safe(issues, candidates, :unanswered, leader) { :settled(leader) } else { :ahead(leader) }
}

proof fn someone_is_first(issues: [Issue], candidates: [Text]) {
  claim candidates.is_empty() or any id in candidates { is_first(issues, candidates, id) }

  if candidates.max_by(id => score(issues, id)) is some(top) {
    prove is_first(issues, candidates, top)
  }
}
