// Picks the statement to ask next.
import ./score { Issue, Stance, score }
import ./verdict { can_catch, is_contested, is_first, leads }

// `index` is the issue's position, and `separates` has the front-runners that it was picked for.
// That's empty if it's only asked to see whether anyone matches her.
pub data Pick { index: Int, separates: List<Text> }

// Call this only while the verdict is undecided. promises.stet proves what it picks.
pub fn next_pick(issues: [Issue], candidates: [Text]) -> Pick? {
  if not is_contested(issues, candidates) {
    return Pick { index: try issues.find_where(it => it.could_score(candidates)), separates: [] }
  }

  contest = Contest(issues, candidates)
  Pick { index: try contest.next_issue(issues), separates: contest.front_runners }
}

// The candidates whom the quiz still has to tell apart. `in_reach` has the leaders and all who
// could catch one, and `front_runners` has the leaders and just the nearest of those.
pub data Contest { front_runners: List<Text>, in_reach: List<Text> }

// The statements that haven't been asked could let them catch a leader.
pub spec fn is_challenger(issues: [Issue], candidates: [Text], id: Str) -> Bool {
  any leader in candidates {
    is_first(issues, candidates, leader) and can_catch(issues, :unasked, id, leader)
  }
}

pub fn Contest.new(issues: [Issue], candidates: [Text]) -> Contest {
  claim every id: Text {
    result.in_reach.has(id)
      == (candidates.has(id)
        and (is_first(issues, candidates, id) or is_challenger(issues, candidates, id)))
  }

  claim every id: Text {
    is_nearest = is_challenger(issues, candidates, id) and every other in candidates {
      not is_challenger(issues, candidates, other) or score(issues, other) <= score(issues, id)
    }

    result.front_runners.has(id)
      == (candidates.has(id) and (is_first(issues, candidates, id) or is_nearest))
  }

  leaders = candidates.filter(id => leads(issues, candidates, id))
  challengers =
    candidates.filter(id => leaders.any(leader => can_catch(issues, :unasked, id, leader)))
  prove every id: Text {
    leaders.has(id) == (candidates.has(id) and is_first(issues, candidates, id))
  }

  prove every id: Text {
    challengers.has(id) == (candidates.has(id) and is_challenger(issues, candidates, id))
  }

  nearest_score = challengers.map(id => score(issues, id)).max()
  in_reach = candidates.filter(id => leaders.has(id) or challengers.has(id))
  front_runners = in_reach.filter(id => leaders.has(id) or nearest_score == score(issues, id))
  Contest { front_runners, in_reach }
}

// Returns the position of the unasked issue that best separates the front-runners. Of several that
// do so equally well, it's the one that best separates all who are in reach, and then the first.
pub fn Contest.next_issue(self, issues: [Issue]) -> Int? {
  claim if result is some(picked) {
    0 <= picked < issues.size and issues[picked].response is :unasked and every other in issues {
      other.response is not :unasked
        or separation(other, @front_runners) <= separation(issues[picked], @front_runners)
    }
  } else {
    every other in issues { other.response is not :unasked }
  }

  claim if any issue in issues {
    issue.response is :unasked and divides(issue, @front_runners)
  } {
    result is some(picked) and divides(issues[picked], @front_runners)
  }

  unasked = issues.filter(issue => issue.response is :unasked)
  best = try unasked.map(issue => @merit(issue)).max()
  issues.find_where(issue => issue.response is :unasked and @merit(issue) == best)
}

fn Contest.merit(self, issue: Issue) -> (Int, Int) {
  claim result.0 >= 0 and (result.0 > 0) == divides(issue, @front_runners)

  (separation(issue, @front_runners), separation(issue, @in_reach))
}

// Each pair on opposite sides counts 2, since either answer parts them. A pair with one of them
// silent counts 1, since only one answer does.
fn separation(issue: Issue, group: [Text]) -> Int {
  claim 2 * result == group.sum(one => group.sum(other => distance(issue, one, other)))
  claim result >= 0 and (result > 0) == divides(issue, group)

  agreeing = group.count(id => issue.stances.get(id) == :agree)
  disagreeing = group.count(id => issue.stances.get(id) == :disagree)
  silent = group.count(id => not issue.stances.has(id))
  prove agreeing == count_taking(issue, group, :agree)
  prove disagreeing == count_taking(issue, group, :disagree)
  prove silent == count_taking(issue, group, none)
  proof distances_add_up(issue, group, group)
  prove divides(issue, group)
    or (agreeing == 0 and disagreeing == 0)
    or (silent == 0 and (agreeing == 0 or disagreeing == 0))
  2 * agreeing * disagreeing + silent * (agreeing + disagreeing)
}

// ## For the proofs

// Two of the group stand differently on it.
pub spec fn divides(issue: Issue, group: [Text]) -> Bool {
  any one in group {
    any other in group { issue.stances.get(one) != issue.stances.get(other) }
  }
}

// How many of the two possible answers would earn one of them points, and not the other.
spec fn distance(issue: Issue, one: Str, other: Str) -> Int {
  (first, second) = (issue.stances.get(one), issue.stances.get(other))
  if first == second { 0 } else if first is none or second is none { 1 } else { 2 }
}

spec fn count_taking(issue: Issue, group: [Text], stance: Stance?) -> Int {
  group.count(id => issue.stances.get(id) == stance)
}

// The sum of the distances from someone with this stance to each of the group.
spec fn distance_to(issue: Issue, group: [Text], stance: Stance?) -> Int {
  match stance {
    some(:agree) => 2 * count_taking(issue, group, :disagree) + count_taking(issue, group, none)
    some(:disagree) => 2 * count_taking(issue, group, :agree) + count_taking(issue, group, none)
    none => count_taking(issue, group, :agree) + count_taking(issue, group, :disagree)
  }
}

proof fn distances_add_up(issue: Issue, few: [Text], group: [Text]) {
  claim few.sum(one => group.sum(other => distance(issue, one, other)))
    == count_taking(issue, few, :agree) * distance_to(issue, group, :agree)
      + count_taking(issue, few, :disagree) * distance_to(issue, group, :disagree)
      + count_taking(issue, few, none) * distance_to(issue, group, none)

  if few.size > 0 {
    one_distance_adds_up(issue, few[0], group)
    distances_add_up(issue, few[1..], group)
  }
}

proof fn one_distance_adds_up(issue: Issue, one: Text, group: [Text]) {
  claim group.sum(other => distance(issue, one, other))
    == distance_to(issue, group, issue.stances.get(one))

  if group.size > 0 { one_distance_adds_up(issue, one, group[1..]) }
}
