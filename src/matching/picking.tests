import ./rows { FewRows, four_candidates, issues_of, three_candidates }
import ./verdict { judge }

fn pick(rows: [Str], seats: Seats = 1) -> Int? {
  next_pick(issues_of(rows), four_candidates, seats)?.index
}

test "the first statement is the one that splits the field most evenly" {
  expect pick(["? ++++", "? +++-", "? ++--", "? +-+-"]) == 2
}

test "opposite sides separate candidates better than silence does" {
  expect pick(["? ++..", "? ++--"]) == 1
}

test "separating the leaders comes before splitting the field" {
  expect pick(["a ++--", "? ++--", "? +---"]) == 2
}

test "a lone leader is set against the nearest challenger" {
  expect pick(["a ++--", "a +---", "? ++--", "? -+--"]) == 3
}

test "a runner-up who can't catch the leader gives way to someone who can" {
  issues = issues_of(["a ++--", "a +---", "? ++-.", "? +.++"])
  expect Contest(issues, four_candidates, 1).front_runners == ["ann", "cy"]
}

test "of two that separate the leaders, the one that also splits the rest is asked" {
  expect pick(["a ++--", "? +-++", "? +-+-"]) == 2
}

test "if nobody can be separated, the oldest that's unasked and has a position is asked" {
  expect pick(["s +-+-", "d ++++", "? ....", "? ----", "? ++++"]) == 3
  expect pick(["? ++++", "? +++."]) == 1
}

test "with several seats, the last one is fought over before the first" {
  rows = ["A ++--", "A +---", "? -+++", "? -+++", "? ++--"]
  expect pick(rows, seats: 1) == 2 and pick(rows, seats: 2) == 4
}

test "a challenger who can't catch the last leader is set against a higher one" {
  issues = issues_of(["a ++--", "a +---", "? -++."])
  expect Contest(issues, four_candidates, 2)
    == Contest { front_runners: ["ann", "cy"], in_reach: ["ann", "bo", "cy"] }
}

test "with a seat empty and no challenger, a match's own positions aren't asked about" {
  expect pick(["a +---", "? +...", "? ++++"], seats: 2) == 2
}

test "an undecided quiz parts a leader from someone in reach, or else looks for a first point" (
  rows: FewRows,
) {
  issues = rows.map(row => row.issue())
  if judge(issues, three_candidates, 1) is not :undecided { return }
  picked = next_pick(issues, three_candidates, 1) else panic("nothing to ask")
  if picked.separates.is_empty() {
    expect three_candidates.all(id => score(issues, id) == 0)
    expect rows.all(row => row.response is not :unasked or row.ann == row.bo == row.cy)
    expect rows.find_where(row => row.response is :unasked and row.ann is not none) == picked.index
    return
  }

  (contest, stances) = (Contest(issues, three_candidates, 1), issues[picked.index].stances)
  expect three_candidates.any(id => {
    three_candidates.all(other => score(issues, other) <= score(issues, id))
      and contest.in_reach.any(other => stances.get(other) != stances.get(id))
  })
}
