// Reads rows such as "A +-.". First comes the voter's response: a or d for her side, in capitals if
// it counts double, s for a skip, or ? if she hasn't been asked. Then come the stances of ann, bo,
// cy and di, where a dot is silence.
pub fn issues_of(rows: [Str]) -> List<Issue> {
  rows.map(row => Issue { response: response_of(row[0]), stances: stances_of(row[2..]) })
}

pub const four_candidates: List<Text> = ["ann", "bo", "cy", "di"]

table response_of(mark: u8) -> Response {
  'a'  => :answered(Answer { stance: :agree })
  'A'  => :answered(Answer { stance: :agree, is_double: true })
  'd'  => :answered(Answer { stance: :disagree })
  'D'  => :answered(Answer { stance: :disagree, is_double: true })
  's'  => :skipped
  else => :unasked
}

fn stances_of(marks: Str) -> Map<Text, Stance> {
  var stances = Map<Text, Stance>()
  for i, mark in marks.bytes {
    if mark != '.' {
      stances[four_candidates[i]] = if mark == '+' { :agree } else { :disagree }
    }
  }

  stances
}

test "a candidate earns a point for taking the voter's side, and two if she counts it double" {
  issues = issues_of(["a +-+", "D -++", "d --+"])
  expect ["ann", "bo", "cy"].map(id => score(issues, id)) == [4, 1, 1]
}

test "silence earns nothing, now or later, whatever the voter does" {
  issues = issues_of(["a .", "A .", "d .", "D .", "s .", "? ."])
  expect score(issues, "ann") == 0 and best_score(issues, "ann") == 0
}

test "the best score counts every unanswered position double, even a skipped one" {
  issues = issues_of(["a +-", "s -.", "? ++"])
  expect best_score(issues, "ann") == 5 and best_score(issues, "bo") == 2
}

test "a rival can gain only where they've spoken, and the leader hasn't said the same" {
  issues = issues_of(["? ++", "? +-", "? .-", "? +.", "s -+", "a -+"])
  expect possible_gain(issues, :unasked, "bo", "ann") == 4
  expect possible_gain(issues, :unanswered, "bo", "ann") == 6
}
