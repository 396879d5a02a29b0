import ./rows { issues_of }

test "a candidate earns a point for taking the voter's side, and two if she counts it double" {
  issues = issues_of(["a +-+", "D -++", "d --+"])
  expect ["ann", "bo", "cy"].map(id => score(issues, id)) == [4, 1, 1]
}

test "silence earns nothing, now or later, whatever the voter does" {
  issues = issues_of(["a .", "A .", "d .", "D .", "s .", "? ."])
  expect score(issues, "ann") == 0 and best_score(issues, "ann") == 0
}

test "the best score counts every unanswered position double, even a skipped one" {
  issues = issues_of(["a +-", "s -.", "? ++"])
  expect best_score(issues, "ann") == 5 and best_score(issues, "bo") == 2
}

test "a rival can gain only where they've spoken, and the leader hasn't said the same" {
  issues = issues_of(["? ++", "? +-", "? .-", "? +.", "s -+", "a -+"])
  expect possible_gain(issues, :unasked, "bo", "ann") == 4
  expect possible_gain(issues, :unanswered, "bo", "ann") == 6
}
