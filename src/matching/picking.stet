// Picks the statement to ask next.
import ./score { Issue, score }
import ./verdict { can_catch, leads }

// The candidates whom the quiz still has to tell apart. `in_reach` has the leaders and all who
// could catch one, and `front_runners` has the leaders and just the nearest of those.
pub data Contest { front_runners: List<Text>, in_reach: List<Text> }

pub fn Contest.new(issues: [Issue], candidates: [Text]) -> Contest {
  leaders = candidates.filter(id => leads(issues, candidates, id))
  challengers =
    candidates.filter(id => leaders.any(leader => can_catch(issues, :unasked, id, leader)))
  nearest_score = challengers.map(id => score(issues, id)).max()
  in_reach = candidates.filter(id => leaders.has(id) or challengers.has(id))
  front_runners = in_reach.filter(id => leaders.has(id) or nearest_score == score(issues, id))
  Contest { front_runners, in_reach }
}

// Returns the position of the unasked issue that best separates the front-runners. Of several that
// do so equally well, it's the one that best separates all who are in reach, and then the first.
pub fn Contest.next_issue(self, issues: [Issue]) -> Int? {
  claim if result is some(picked) {
    0 <= picked < issues.size and issues[picked].response is :unasked and every other in issues {
      other.response is not :unasked
        or separation(other, @front_runners) <= separation(issues[picked], @front_runners)
    }
  } else {
    every other in issues { other.response is not :unasked }
  }

  unasked = issues.filter(issue => issue.response is :unasked)
  best = try unasked.map(issue => @merit(issue)).max()
  issues.find_where(issue => issue.response is :unasked and @merit(issue) == best)
}

fn Contest.merit(self, issue: Issue) -> (Int, Int) {
  (separation(issue, @front_runners), separation(issue, @in_reach))
}

// Each pair on opposite sides counts 2, since either answer parts them. A pair with one of them
// silent counts 1, since only one answer does.
fn separation(issue: Issue, group: [Text]) -> Int {
  agreeing = group.count(id => issue.stances.get(id) == :agree)
  disagreeing = group.count(id => issue.stances.get(id) == :disagree)
  silent = group.count(id => not issue.stances.has(id))
  2 * agreeing * disagreeing + silent * (agreeing + disagreeing)
}
