import ./score { four_candidates, issues_of }
import ./verdict { FewRows, judge, three }

fn pick(rows: [Str]) -> Int? {
  issues = issues_of(rows)
  Contest(issues, four_candidates).next_issue(issues)
}

test "the first statement is the one that splits the field most evenly" {
  expect pick(["? ++++", "? +++-", "? ++--", "? +-+-"]) == 2
}

test "opposite sides separate candidates better than silence does" {
  expect pick(["? ++..", "? ++--"]) == 1
}

test "separating the leaders comes before splitting the field" {
  expect pick(["a ++--", "? ++--", "? +---"]) == 2
}

test "a lone leader is set against the nearest challenger" {
  expect pick(["a ++--", "a +---", "? ++--", "? -+--"]) == 3
}

test "a runner-up who can't catch the leader gives way to someone who can" {
  issues = issues_of(["a ++--", "a +---", "? ++-.", "? +.++"])
  expect Contest(issues, four_candidates).front_runners == ["ann", "cy"]
}

test "of two that separate the leaders, the one that also splits the rest is asked" {
  expect pick(["a ++--", "? +-++", "? +-+-"]) == 2
}

test "an undecided quiz always has a statement that parts a leader from someone in reach" (
  rows: FewRows,
) {
  issues = rows.map(row => row.issue())
  if judge(issues, three) is not :undecided { return }
  contest = Contest(issues, three)
  stances = issues[contest.next_issue(issues) else panic("nothing to ask")].stances
  expect three.any(id => {
    leads(issues, three, id)
      and contest.in_reach.any(other => stances.get(other) != stances.get(id))
  })
}
