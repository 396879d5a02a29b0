// A slow model of the quiz, written from the rules in NOTES.md, which tries every way of going on.
// Keep it apart from the code that it checks. A candidate is known here by their index.
import ./labels
import ./picking { next_pick }
import ./score { Answer, Issue, Response, Stance }
import ./seats { Lead }
import ./verdict { Verdict, judge, judge_so_far }

const everyone: List<Text> = ["ann", "bo", "cy", "di", "ed"]

data Row { response: Response, stances: [Stance?; 5] }
type FewRows = List<Row> where it.size <= 4
data Given { answer: Answer, stances: [Stance?; 5] }
type FewGiven = List<Given> where it.size <= 4
type Count = Int where 1 <= it <= 5

// Everyone's points.
type Totals = List<Int>

fn totals_after(totals: Totals, row: Row, answer: Answer) -> Totals {
  List.filled_by(totals.size, i => {
    totals[i] + if row.stances[i] != answer.stance { 0 } else if answer.is_double { 2 } else { 1 }
  })
}

// The totals that she could end with, by answering or leaving each row whose response is `open`.
fn endings(rows: [Row], running: Count, open: [Response]) -> List<Totals> {
  var found: List<Totals> = [List.filled(running, 0)]
  for row in rows {
    if row.response is :answered(answer) {
      found = found.map(totals => totals_after(totals, row, answer))
    } else if open.has(row.response) {
      before = copy found
      for stance in Stance.all {
        for is_double in [false, true] {
          found += before.map(totals => totals_after(totals, row, Answer { stance, is_double }))
        }
      }
    }
  }

  found
}

fn those(totals: Totals, is_wanted: fn(Int) -> Bool) -> List<Int> {
  List.filled_by(totals.size, i => i).filter(is_wanted)
}

fn named(group: [Int]) -> List<Text> { group.map(i => everyone[i]) }

// Fills the seats from the top, a whole level at a time. Gives the matches, and those who are tied.
fn result_of(totals: Totals, seats: Count) -> (List<Int>, List<Int>) {
  var matches = List<Int>()
  for points in reverse 1..=(totals.max() else 0) {
    if matches.size == seats { break }
    level = those(totals, i => totals[i] == points)
    if matches.size + level.size > seats { return (matches.sorted(), level) }
    matches += level
  }

  (matches.sorted(), [])
}

fn leaders_of(totals: Totals, seats: Count) -> List<Int> {
  last_seat = totals.sorted().reversed()[min(seats, totals.size) - 1]
  those(totals, i => totals[i] >= last_seat)
}

fn could_catch(now: Totals, later: [Totals], one: Int, other: Int) -> Bool {
  (now[one] < now[other] and later.any(it => it[one] >= it[other]))
    or (now[one] == now[other] and later.any(it => it[one] > it[other]))
}

fn split(row: Row, group: [Int]) -> Int {
  group.sum(one => group.sum(other => {
    (first, second) = (row.stances[one], row.stances[other])
    if one >= other or first == second {
      0
    } else if first is none or second is none {
      1
    } else {
      2
    }
  }))
}

fn verdict_of(rows: [Row], running: Count, seats: Count) -> Verdict {
  result = result_of(endings(rows, running, [])[0], seats)
  if endings(rows, running, [:unasked]).any(it => result_of(it, seats) != result) {
    return :undecided
  }

  if result.0.is_empty() and result.1.is_empty() { return :no_match }
  if not result.1.is_empty() { return :tied }
  is_sure = endings(rows, running, [:unasked, :skipped]).all(it => result_of(it, seats) == result)
  if is_sure { :settled } else { :unsettled }
}

// The row that's asked next, and the front-runners.
fn pick_of(rows: [Row], running: Count, seats: Count) -> (Int?, List<Int>) {
  (now, later) = (copy endings(rows, running, [])[0], endings(rows, running, [:unasked]))
  (leaders, matches) = (leaders_of(now, seats), result_of(now, seats).0)
  unasked = List.filled_by(rows.size, i => i).filter(i => rows[i].response is :unasked)
  challengers =
    those(now, i => not matches.has(i) and leaders.any(it => could_catch(now, later, i, it)))
  if challengers.is_empty() {
    without_points = those(now, i => now[i] == 0)
    return (unasked.first_where(at => without_points.any(i => rows[at].stances[i] is not none)), [])
  }

  nearest = challengers.filter(i => challengers.all(other => now[other] <= now[i]))
  lowest =
    leaders.filter(it => nearest.any(i => could_catch(now, later, i, it))).map(it => now[it]).min()
  front = those(now, i => nearest.has(i) or lowest == now[i])
  in_reach = those(now, i => leaders.has(i) or challengers.has(i))
  (unasked.min_by(at => (-split(rows[at], front), -split(rows[at], in_reach), at)), front)
}

fn issue_of(row: Row) -> Issue {
  var stances = Map<Text, Stance>()
  for i, side in row.stances {
    if side is some(stance) { stances[everyone[i]] = stance }
  }

  Issue { response: row.response, stances }
}

fn joined(given: [Given], more: [Row]) -> List<Row> {
  given.map(it => Row { response: :answered(it.answer), stances: it.stances }) + more
}

test "the result, the verdict and the next statement are the model's" (
  given: FewGiven,
  more: FewRows,
) {
  set_time_limit(2m)
  rows = joined(given, more)
  issues = rows.map(issue_of)
  for running in 1..=5 {
    for seats in 1..=5 {
      ids = everyone[..running]
      (matches, tied) = result_of(endings(rows, running, [])[0], seats)
      lead = Lead(issues, ids, seats)
      expect lead.matches == named(matches) and lead.tied == named(tied)

      verdict = judge(issues, ids, seats)
      expect verdict == verdict_of(rows, running, seats)
      if verdict is :undecided {
        picked = next_pick(issues, ids, seats) else panic("nothing to ask")
        (index, front) = pick_of(rows, running, seats)
        expect index == picked.index and picked.separates == named(front)
      }
    }
  }
}

test "her result so far is the one that skipping the rest gives, but is never \"No match\"" (
  given: FewGiven,
  more: FewRows,
) {
  set_time_limit(2m)
  rows = joined(given, more)
  skipping =
    rows.map(it => if it.response is :unasked { Row { ..it, response: :skipped } } else { it })
  for running in 1..=5 {
    for seats in 1..=5 {
      if verdict_of(rows, running, seats) is not :undecided { continue }
      stopped = verdict_of(skipping, running, seats)
      expect judge_so_far(rows.map(issue_of), everyone[..running], seats)
        == if stopped is :no_match { :undecided } else { stopped }

      // Whenever skipping would leave a seat empty, some answers wouldn't. So the page is right
      // never to call one empty while the quiz is asking.
      (matches, tied) = result_of(endings(rows, running, [])[0], seats)
      if tied.is_empty() and matches.size < seats {
        later = endings(rows, running, [:unasked]).map(it => result_of(it, seats))
        expect later.any(it => it.0.size + it.1.size > matches.size)
      }
    }
  }
}

test "the labels are the model's, and every ending bears them out" (
  given: FewGiven,
  more: FewRows,
  seats: Count,
) {
  set_time_limit(2m)
  rows = joined(given, more)
  (now, later) = (copy endings(rows, 5, [])[0], endings(rows, 5, [:unasked, :skipped]))
  safe = those(now, i => {
    threats = those(now, it => it != i and (now[it] >= now[i] or could_catch(now, later, it, i)))
    now[i] > 0 and threats.size < seats
  })

  out = those(now, i => {
    seats
      <= leaders_of(now, seats).count(it => now[it] > now[i] and not could_catch(now, later, i, it))
  })

  expect labels.safe(rows.map(issue_of), everyone, seats) == named(safe)
  expect labels.out(rows.map(issue_of), everyone, seats) == named(out)
  for (matches, tied) in later.map(it => result_of(it, seats)) {
    expect safe.all(i => matches.has(i)) and not out.any(i => matches.has(i) or tied.has(i))
  }
}
