// How the tests in this folder write a quiz, or draw one. model.tests keeps its own.
import ./score { Answer, Issue, Response, Stance }

pub const two_candidates: List<Text> = ["ann", "bo"]
pub const three_candidates: List<Text> = ["ann", "bo", "cy"]
pub const four_candidates: List<Text> = ["ann", "bo", "cy", "di"]

// Reads rows such as "A +-.". First comes the voter's response: a or d for her side, in capitals if
// it counts double, s for a skip, or ? if she hasn't been asked. Then come the stances of ann, bo,
// cy and di, where a dot is silence.
pub fn issues_of(rows: [Str]) -> List<Issue> {
  rows.map(row => Issue { response: response_of(row[0]), stances: stances_of(row[2..]) })
}

table response_of(mark: u8) -> Response {
  'a'  => :answered(Answer { stance: :agree })
  'A'  => :answered(Answer { stance: :agree, is_double: true })
  'd'  => :answered(Answer { stance: :disagree })
  'D'  => :answered(Answer { stance: :disagree, is_double: true })
  's'  => :skipped
  else => :unasked
}

fn stances_of(marks: Str) -> Map<Text, Stance> {
  var stances = Map<Text, Stance>()
  for i, mark in marks.bytes {
    if mark != '.' {
      stances[four_candidates[i]] = if mark == '+' { :agree } else { :disagree }
    }
  }

  stances
}

// A drawn statement, in a race between three candidates.
pub data Row { response: Response, ann: Stance?, bo: Stance?, cy: Stance? }
pub type FewRows = List<Row> where it.size <= 5

pub fn Row.issue(self) -> Issue {
  var stances = Map<Text, Stance>()
  for i, side in [@ann, @bo, @cy] {
    if side is some(stance) { stances[three_candidates[i]] = stance }
  }

  Issue { response: @response, stances }
}
