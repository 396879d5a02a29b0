import ./rows { FewRows, Row, issues_of, three_candidates, two_candidates }
import ./score { Answer, Response, Stance }

// The verdict in a race with one seat, and whom she matches.
fn verdict_on(issues: [Issue], candidates: [Text]) -> (Verdict, List<Text>) {
  (judge(issues, candidates, 1), Lead(issues, candidates, 1).matches)
}

test "a lead is settled only once a doubled answer couldn't even level it" {
  expect judge(issues_of(["A +-", "? +-"]), two_candidates, 1) is :undecided
  expect verdict_on(issues_of(["A +-", "a +-", "? +-"]), two_candidates) == (:settled, ["ann"])
}

test "statements on which the candidates agree don't keep the quiz going" {
  expect verdict_on(issues_of(["d +-", "? ++", "? --", "? .+"]), two_candidates)
    == (:settled, ["bo"])
}

test "a candidate in last place can keep the quiz going" {
  expect judge(issues_of(["a ++-", "a +--", "? ++-"]), three_candidates, 1) is :undecided
}

test "a leader's silence is a gap that a rival can use" {
  expect judge(issues_of(["a +-", "? .+"]), two_candidates, 1) is :undecided
}

test "a leader is only ahead while a skipped statement could overturn them" {
  expect verdict_on(issues_of(["a +-", "s +-"]), two_candidates) == (:unsettled, ["ann"])
  expect verdict_on(issues_of(["a +-", "A +-", "s +-", "? +-"]), two_candidates)
    == (:unsettled, ["ann"])
  expect verdict_on(issues_of(["a +-", "A +-", "s +-"]), two_candidates) == (:settled, ["ann"])
}

test "leaders whom nothing left can separate are tied" {
  expect judge(issues_of(["A ++-", "a ++-", "? ++-"]), three_candidates, 1) is :tied
}

test "nobody is a match without a point" {
  expect judge(issues_of([each("s +-", "a -.", "? ..")]), two_candidates, 1) is :no_match
  expect judge([], two_candidates, 1) is :no_match
    and judge(issues_of(["? +-"]), [], 1) is :no_match
}

test "while nobody has a point, only a running candidate's unasked position keeps the quiz going" {
  expect judge(issues_of(["d ++", "s +-", "? --"]), two_candidates, 1) is :undecided
  expect judge(issues_of(["? +"]), ["ann"], 1) is :undecided
  expect judge(issues_of([each("s ++", "? ..+")]), two_candidates, 1) is :no_match
}

// ## With several seats

test "matches that could only swap places are settled" {
  issues = issues_of(["A ++-", "A ++-", "? +-+"])
  expect judge(issues, three_candidates, 1) is :undecided
    and judge(issues, three_candidates, 2) is :settled
}

test "a tie for the last seat keeps the quiz going if it could break, or reach a match" {
  expect judge(issues_of(["a +++", "a +--", "? ++-"]), three_candidates, 2) is :undecided
  expect judge(issues_of(["a +++", "a +--", "? -++"]), three_candidates, 2) is :undecided
  expect judge(issues_of(["a +++", "A +--", "a +--", "? -++"]), three_candidates, 2) is :tied
}

test "an empty seat keeps the quiz going just while someone could fill it" {
  expect judge(issues_of(["a +-", "? ++"]), two_candidates, each(2, 10)) is :undecided
  expect judge(issues_of(["a +-", "s ++"]), two_candidates, each(2, 10)) is :unsettled
  expect judge(issues_of(["a +-", "? +."]), two_candidates, each(2, 10)) is :settled
}

// ## Against a model for one seat
//
// model.tests covers any number of seats. This adds two things. It knows nothing of seats or
// places, so it shows that with one seat, her match is simply whoever alone has the most points.
// And it leaves up to five statements open, where model.tests leaves four.

// Those with the most points. Nobody wins without one.
fn model_winners(rows: [Row]) -> List<Text> {
  var totals = [0, 0, 0]
  for row in rows {
    :answered(answer) = row.response else continue
    for i, side in [row.ann, row.bo, row.cy] {
      if side == answer.stance {
        totals[i] += if answer.is_double { 2 } else { 1 }
      }
    }
  }

  [0, 1, 2].filter(i => totals[i] > 0 and totals.max() == totals[i]).map(i => three_candidates[i])
}

fn model_always_ends_in(winners: List<Text>, rows: [Row], open: [Response]) -> Bool {
  at = rows.find_where(row => open.has(row.response)) else return model_winners(rows) == winners
  others = rows[..at] + rows[at + 1..]
  for stance in Stance.all {
    for is_double in [false, true] {
      answered = Row { ..rows[at], response: :answered(Answer { stance, is_double }) }
      if not model_always_ends_in(winners, others + [answered], open) { return false }
    }
  }

  model_always_ends_in(winners, others, open)
}

test "the verdict agrees with trying every way of going on" (rows: FewRows) {
  verdict = verdict_on(rows.map(row => row.issue()), three_candidates)
  winners = model_winners(rows)
  if not model_always_ends_in(winners, rows, [:unasked]) {
    expect verdict.0 is :undecided
  } else if winners.is_empty() {
    expect verdict.0 is :no_match
  } else if winners.size > 1 {
    expect verdict.0 is :tied
  } else if model_always_ends_in(winners, rows, [:unasked, :skipped]) {
    expect verdict == (:settled, winners)
  } else {
    expect verdict == (:unsettled, winners)
  }
}
