// Picks the statement to ask next.
import ./score { Issue, Stance, score }
import ./seats { Lead, Seats, is_leader }
import ./verdict { can_catch, challenges, is_challenger }

// `index` is the issue's position, and `separates` has the front-runners that it was picked for.
// That's empty if it's only asked to see whether anyone, or anyone else, matches her.
pub data Pick { index: Int, separates: List<Text> }

// Call this only while the verdict is undecided. promises.stet proves what it picks.
pub fn next_pick(issues: [Issue], candidates: [Text], seats: Seats) -> Pick? {
  contest = Contest(issues, candidates, seats)
  if contest.front_runners.is_empty() {
    without_points = candidates.filter(id => score(issues, id) == 0)
    index = try issues.find_where(it => it.could_score(:unasked, without_points))
    return Pick { index, separates: [] }
  }

  Pick { index: try contest.next_issue(issues), separates: contest.front_runners }
}

// The candidates whom the quiz still has to tell apart. `in_reach` has the leaders and the
// challengers, and `front_runners` has just those of them who are closest to changing her result.
// That's nobody if there's no challenger.
pub data Contest { front_runners: List<Text>, in_reach: List<Text> }

// They're a challenger, and no challenger has more points.
pub spec fn is_nearest(issues: [Issue], candidates: [Text], seats: Seats, id: Str) -> Bool {
  opaque

  is_challenger(issues, candidates, seats, :unasked, id) and every other in candidates {
    not is_challenger(issues, candidates, seats, :unasked, other)
      or score(issues, other) <= score(issues, id)
  }
}

// They're a leader whom one of the nearest challengers could catch.
pub spec fn is_chased(issues: [Issue], candidates: [Text], seats: Seats, id: Str) -> Bool {
  opaque

  is_leader(issues, candidates, seats, id) and any rival in candidates {
    is_nearest(issues, candidates, seats, rival) and can_catch(issues, :unasked, rival, id)
  }
}

pub fn Contest.new(issues: [Issue], candidates: [Text], seats: Seats) -> Contest {
  claim every id: Text {
    result.in_reach.has(id)
      == (candidates.has(id)
        and (is_leader(issues, candidates, seats, id)
          or is_challenger(issues, candidates, seats, :unasked, id)))
  }

  claim every id: Text {
    is_level_with_lowest = (any one in candidates {
      is_chased(issues, candidates, seats, one) and score(issues, one) == score(issues, id)
    })
      and every other in candidates {
        not is_chased(issues, candidates, seats, other) or score(issues, other) >= score(issues, id)
      }

    result.front_runners.has(id)
      == (candidates.has(id)
        and (is_nearest(issues, candidates, seats, id) or is_level_with_lowest))
  }

  lead = Lead(issues, candidates, seats)
  challengers = candidates.filter(id => challenges(issues, lead, :unasked, id))
  prove every id: Text {
    lead.leaders.has(id) == (candidates.has(id) and is_leader(issues, candidates, seats, id))
  }

  prove every id in candidates {
    challenges(issues, lead, :unasked, id) == is_challenger(issues, candidates, seats, :unasked, id)
  }

  prove every id: Text {
    challengers.has(id)
      == (candidates.has(id) and is_challenger(issues, candidates, seats, :unasked, id))
  }

  nearest = with_most_points(issues, challengers)
  prove every id: Text {
    nearest.has(id) == (candidates.has(id) and is_nearest(issues, candidates, seats, id))
  }

  chased = lead.leaders.filter(leader => nearest.any(id => can_catch(issues, :unasked, id, leader)))
  prove every id: Text {
    chased.has(id) == (candidates.has(id) and is_chased(issues, candidates, seats, id))
  }

  lowest = level_with_lowest(issues, candidates, chased)
  Contest {
    front_runners: candidates.filter(id => nearest.has(id) or lowest.has(id)),
    in_reach: candidates.filter(id => lead.leaders.has(id) or challengers.has(id)),
  }
}

fn with_most_points(issues: [Issue], group: [Text]) -> List<Text> {
  claim every id: Text {
    result.has(id)
      == (group.has(id) and every other in group { score(issues, other) <= score(issues, id) })
  }

  most = group.map(id => score(issues, id)).max()
  group.filter(id => most == score(issues, id))
}

// The candidates who have as many points as the lowest of the group.
fn level_with_lowest(issues: [Issue], candidates: [Text], group: [Text]) -> List<Text> {
  claim every id: Text {
    result.has(id)
      == (candidates.has(id)
        and (any one in group { score(issues, one) == score(issues, id) })
        and every other in group { score(issues, other) >= score(issues, id) })
  }

  fewest = group.map(id => score(issues, id)).min()
  candidates.filter(id => fewest == score(issues, id))
}

// Returns the position of the unasked issue that best separates the front-runners. Of several that
// do so equally well, it's the one that best separates all who are in reach, and then the first.
pub fn Contest.next_issue(self, issues: [Issue]) -> Int? {
  claim if result is some(picked) {
    0 <= picked < issues.size and issues[picked].response is :unasked and every other in issues {
      other.response is not :unasked
        or separation(other, @front_runners) <= separation(issues[picked], @front_runners)
    }
  } else {
    every other in issues { other.response is not :unasked }
  }

  claim if any issue in issues {
    issue.response is :unasked and divides(issue, @front_runners)
  } {
    result is some(picked) and divides(issues[picked], @front_runners)
  }

  unasked = issues.filter(issue => issue.response is :unasked)
  best = try unasked.map(issue => @merit(issue)).max()
  issues.find_where(issue => issue.response is :unasked and @merit(issue) == best)
}

fn Contest.merit(self, issue: Issue) -> (Int, Int) {
  claim result.0 >= 0 and (result.0 > 0) == divides(issue, @front_runners)

  (separation(issue, @front_runners), separation(issue, @in_reach))
}

// Each pair on opposite sides counts 2, since either answer parts them. A pair with one of them
// silent counts 1, since only one answer does.
fn separation(issue: Issue, group: [Text]) -> Int {
  claim 2 * result == group.sum(one => group.sum(other => distance(issue, one, other)))
  claim result >= 0 and (result > 0) == divides(issue, group)

  agreeing = group.count(id => issue.stances.get(id) == :agree)
  disagreeing = group.count(id => issue.stances.get(id) == :disagree)
  silent = group.count(id => not issue.stances.has(id))
  prove agreeing == count_taking(issue, group, :agree)
  prove disagreeing == count_taking(issue, group, :disagree)
  prove silent == count_taking(issue, group, none)
  proof distances_add_up(issue, group, group)
  prove divides(issue, group)
    or (agreeing == 0 and disagreeing == 0)
    or (silent == 0 and (agreeing == 0 or disagreeing == 0))
  2 * agreeing * disagreeing + silent * (agreeing + disagreeing)
}

// ## For the proofs

// Two of the group stand differently on it.
pub spec fn divides(issue: Issue, group: [Text]) -> Bool {
  any one in group {
    any other in group { issue.stances.get(one) != issue.stances.get(other) }
  }
}

// How many of the two possible answers would earn one of them points, and not the other.
spec fn distance(issue: Issue, one: Str, other: Str) -> Int {
  (first, second) = (issue.stances.get(one), issue.stances.get(other))
  if first == second { 0 } else if first is none or second is none { 1 } else { 2 }
}

spec fn count_taking(issue: Issue, group: [Text], stance: Stance?) -> Int {
  group.count(id => issue.stances.get(id) == stance)
}

// The sum of the distances from someone with this stance to each of the group.
spec fn distance_to(issue: Issue, group: [Text], stance: Stance?) -> Int {
  match stance {
    some(:agree) => 2 * count_taking(issue, group, :disagree) + count_taking(issue, group, none)
    some(:disagree) => 2 * count_taking(issue, group, :agree) + count_taking(issue, group, none)
    none => count_taking(issue, group, :agree) + count_taking(issue, group, :disagree)
  }
}

proof fn distances_add_up(issue: Issue, few: [Text], group: [Text]) {
  claim few.sum(one => group.sum(other => distance(issue, one, other)))
    == count_taking(issue, few, :agree) * distance_to(issue, group, :agree)
      + count_taking(issue, few, :disagree) * distance_to(issue, group, :disagree)
      + count_taking(issue, few, none) * distance_to(issue, group, none)

  if few.size > 0 {
    one_distance_adds_up(issue, few[0], group)
    distances_add_up(issue, few[1..], group)
  }
}

proof fn one_distance_adds_up(issue: Issue, one: Text, group: [Text]) {
  claim group.sum(other => distance(issue, one, other))
    == distance_to(issue, group, issue.stances.get(one))

  if group.size > 0 { one_distance_adds_up(issue, one, group[1..]) }
}
