// A voter's quiz as it stands. Only her responses are saved, so the rest can't fall behind the
// race.
part quiz_spec

import server/backend { User }
import ./access
import ./answers
import ./candidates { Nominee }
import ./matching/picking { next_pick }
import ./matching/promises
import ./matching/score { Issue, Response, Stance }
import ./matching/seats { Seats }
import ./matching/verdict { Verdict, judge, judge_so_far }
import ./ranking { Standing, are_earned, is_ranking, rank }
import ./state { Platform, Sheet, State }
import ./statements { ShownStatement }

// `separates` has the names of the front-runners that the statement was picked for. It's empty if
// she's only asked to see whether anyone, or anyone else, matches her.
pub data Question { statement: ShownStatement, separates: List<Text> }

pub data Quiz {
  seats: Seats,
  verdict: Verdict,
  question: Question?,  // There's one for as long as the verdict is undecided.
  // What her result is called if she stops now. There's one while there's a question, once she has
  // an answer. It's `:tied`, `:unsettled`, or else `:undecided` if nobody has a point.
  so_far: Verdict?,
  standings: List<Standing>,  // Those with the most points are first.
  full_marks: Int,            // What someone who agreed with every answer would have.
  answered: Int,
  skipped: Int,
  unasked: Int,
  latest_id: Text?,  // The statement that she last answered or skipped.
  // Her answers and skips with their statements' ids, even those that have since gone. This is sent
  // just to be the key of her card (site/src/voter/question_card.stet). It changes whenever she
  // changes one, and unlike the counts above, at no other time.
  responses: List<(Text, Response)>,
}

export query current(user: User, db: State, race_id: Text) -> Quiz {
  claim succeeds == access.is_let_in(db, user, race_id)
  claim if succeeds { db.races.row(race_id)?.seats == result.seats }
  claim if succeeds { result.latest_id == db.saved_latest_id(user, race_id) }
  claim if succeeds { are_earned(result.standings, result.seats) }
  claim if succeeds {
    written = statements.in_race(db, race_id)
    any issues: List<Issue> {
      are_as_saved(issues, written, db, user, race_id)
        and result.follows_from(issues, written, candidates.in_race(db, race_id))
    }
  }

  seats = access.race(db, user, race_id).seats
  sheet = access.own_sheet(db, user, race_id)
  written = statements.in_race(db, race_id)
  nominees = candidates.in_race(db, race_id)
  issues = issues_for(written, sheet, access.platforms(db, race_id, nominees.map(it => it.id)))
  prove are_as_saved(issues, written, db, user, race_id)
  Quiz(issues, written, nominees, seats, sheet, answers.latest_id(db, race_id, sheet))
}

fn issues_for(
  written: [ShownStatement],
  sheet: Sheet,
  platforms: Map<Text, Platform>,
) -> List<Issue> {
  claim result.size == written.size and every i, statement in written {
    result[i].response == (sheet.responses.get(statement.id) else :unasked) and every id: Text {
      result[i].stances.get(id) == platforms.get(id)?.positions.get(statement.id)?.stance
    }
  }

  written.map(statement => issue_for(statement.id, sheet, platforms))
}

fn issue_for(statement_id: Str, sheet: Sheet, platforms: Map<Text, Platform>) -> Issue {
  claim result.response == (sheet.responses.get(statement_id) else :unasked)
  claim every id: Text {
    result.stances.get(id) == platforms.get(id)?.positions.get(statement_id)?.stance
  }

  var stances = Map<Text, Stance>()
  for candidate_id, platform in platforms {
    if platform.positions.get(statement_id) is some(position) {
      stances[candidate_id] = position.stance
    }
  }

  Issue { response: sheet.responses.get(statement_id) else :unasked, stances }
}

fn Quiz.new(
  issues: [Issue],
  written: [ShownStatement],
  nominees: [Nominee],
  seats: Seats,
  sheet: Sheet,
  take latest_id: Text?,
) -> Quiz {
  require issues.size == written.size
  claim result.seats == seats and result.follows_from(issues, written, nominees)
  claim are_earned(result.standings, seats)

  verdict = judge(issues, nominees.map(it => it.id), seats)
  proof promises.undecided_has_a_question(issues, nominees.map(it => it.id), seats)
  answered = issues.count(issue => issue.response is :answered(_))
  Quiz {
    seats,
    verdict,
    question: if verdict is :undecided {
      next_question(written, issues, nominees, seats)
    } else {
      none
    },
    so_far: if verdict is :undecided and answered > 0 {
      judge_so_far(issues, nominees.map(it => it.id), seats)
    } else {
      none
    },
    standings: rank(issues, nominees, seats),
    full_marks: issues.sum(issue => issue.response.weight()),
    answered,
    skipped: issues.count(issue => issue.response is :skipped),
    unasked: issues.count(issue => issue.response is :unasked),
    latest_id,
    responses: sheet.responses.map((id, response) => (id, response)),
  }
}

fn next_question(
  written: [ShownStatement],
  issues: [Issue],
  nominees: [Nominee],
  seats: Seats,
) -> Question? {
  pick = try next_pick(issues, nominees.map(it => it.id), seats)
  Question {
    statement: written[pick.index],
    separates: nominees.filter(it => pick.separates.has(it.id)).map(it => it.name),
  }
}
