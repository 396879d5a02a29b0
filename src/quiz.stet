// A voter's quiz as it stands. Only her responses are saved, so the rest can't fall behind the
// race.
import server/backend { User }
import ./access
import ./candidates { Nominee }
import ./matching/labels
import ./matching/picking { next_pick }
import ./matching/promises
import ./matching/score { Issue, Response, Stance, best_score, score }
import ./matching/seats { Lead, Lot, Seats, is_match, lot_of, matches_fit_the_seats }
import ./matching/verdict { Verdict, judge, judge_so_far }
import ./state { Platform, Sheet, State }
import ./statements { ShownStatement }

pub data Standing {
  key id: Text,
  name: Text,
  place: Int,
  points: Int,
  best: Int,
  lot: Lot,
  is_safe: Bool,  // They'll end as a match. It's never said in a race with one seat.
  is_out: Bool,   // They'll end neither a match nor tied.
}

// `separates` has the names of the front-runners that the statement was picked for. It's empty if
// she's only asked to see whether anyone, or anyone else, matches her.
pub data Question { statement: ShownStatement, separates: List<Text> }

pub data Quiz {
  seats: Seats,
  verdict: Verdict,
  question: Question?,  // There's one for as long as the verdict is undecided.
  // What her result is called if she stops now. There's one while there's a question, once she has
  // an answer. It's `:tied`, `:unsettled`, or else `:undecided` if nobody has a point.
  so_far: Verdict?,
  standings: List<Standing>,  // Those with the most points are first.
  full_marks: Int,            // What someone who agreed with every answer would have.
  answered: Int,
  skipped: Int,
  unasked: Int,
  latest_id: Text?,  // The statement that she last answered or skipped.
  // Her answers and skips with their statements' ids, even those that have since gone. This is sent
  // just to be the key of her card (site/src/voter/question_card.stet). It changes whenever she
  // changes one, and unlike the counts above, at no other time.
  responses: List<(Text, Response)>,
}

export query current(user: User, db: State, race_id: Text) -> Quiz {
  claim succeeds == access.is_let_in(db, user, race_id)
  claim if succeeds { db.races.row(race_id)?.seats == result.seats }
  claim if succeeds { are_earned(result.standings, result.seats) }
  claim if succeeds {
    written = statements.in_race(db, race_id)
    any issues: List<Issue> {
      are_as_saved(issues, written, db, user, race_id)
        and result.follows_from(issues, written, candidates.in_race(db, race_id))
    }
  }

  seats = access.race(db, user, race_id).seats
  sheet = access.own_sheet(db, user, race_id)
  written = statements.in_race(db, race_id)
  nominees = candidates.in_race(db, race_id)
  issues = issues_for(written, sheet, access.platforms(db, race_id, nominees.map(it => it.id)))
  prove are_as_saved(issues, written, db, user, race_id)
  Quiz(issues, written, nominees, seats, sheet)
}

// Each statement has the response that this voter saved for it, and the stance of each candidate
// who saved one.
pub spec fn are_as_saved(
  issues: [Issue],
  written: [ShownStatement],
  db: State,
  user: User,
  race_id: Str,
) -> Bool {
  issues.size == written.size and every i, statement in written {
    issues[i].response == db.saved_response(user, race_id, statement.id) and every id: Text {
      issues[i].stances.get(id) == db.saved_stance(race_id, id, statement.id)
    }
  }
}

fn issues_for(
  written: [ShownStatement],
  sheet: Sheet,
  platforms: Map<Text, Platform>,
) -> List<Issue> {
  claim result.size == written.size and every i, statement in written {
    result[i].response == (sheet.responses.get(statement.id) else :unasked) and every id: Text {
      result[i].stances.get(id) == platforms.get(id)?.positions.get(statement.id)?.stance
    }
  }

  written.map(statement => issue_for(statement.id, sheet, platforms))
}

fn issue_for(statement_id: Str, sheet: Sheet, platforms: Map<Text, Platform>) -> Issue {
  claim result.response == (sheet.responses.get(statement_id) else :unasked)
  claim every id: Text {
    result.stances.get(id) == platforms.get(id)?.positions.get(statement_id)?.stance
  }

  var stances = Map<Text, Stance>()
  for candidate_id, platform in platforms {
    if platform.positions.get(statement_id) is some(position) {
      stances[candidate_id] = position.stance
    }
  }

  Issue { response: sheet.responses.get(statement_id) else :unasked, stances }
}

// The verdict and the figures are those of these issues, and she's asked the statement that was
// picked, for just as long as the verdict is undecided.
pub spec fn Quiz.follows_from(
  self,
  issues: [Issue],
  written: [ShownStatement],
  nominees: [Nominee],
) -> Bool {
  opaque

  ids = nominees.map(it => it.id)
  @verdict == judge(issues, ids, @seats)
    and is_ranking(@standings, issues, nominees, @seats)
    and @full_marks == issues.sum(issue => issue.response.weight())
    and @answered == issues.count(issue => issue.response is :answered(_))
    and @skipped == issues.count(issue => issue.response is :skipped)
    and @unasked == issues.count(issue => issue.response is :unasked)
    and (@question is not none) == (@verdict is :undecided)
    and (@so_far is not none) == (@verdict is :undecided and @answered > 0)
    and (@so_far is none or @so_far == judge_so_far(issues, ids, @seats))
    and if @question is some(question) {
      next_pick(issues, ids, @seats) is some(pick)
        and pick.index < written.size
        and question.statement == written[pick.index]
    }
}

fn Quiz.new(
  issues: [Issue],
  written: [ShownStatement],
  nominees: [Nominee],
  seats: Seats,
  sheet: Sheet,
) -> Quiz {
  require issues.size == written.size
  claim result.seats == seats and result.follows_from(issues, written, nominees)
  claim are_earned(result.standings, seats)

  verdict = judge(issues, nominees.map(it => it.id), seats)
  proof promises.undecided_has_a_question(issues, nominees.map(it => it.id), seats)
  answered = issues.count(issue => issue.response is :answered(_))
  Quiz {
    seats,
    verdict,
    question: if verdict is :undecided {
      next_question(written, issues, nominees, seats)
    } else {
      none
    },
    so_far: if verdict is :undecided and answered > 0 {
      judge_so_far(issues, nominees.map(it => it.id), seats)
    } else {
      none
    },
    standings: rank(issues, nominees, seats),
    full_marks: issues.sum(issue => issue.response.weight()),
    answered,
    skipped: issues.count(issue => issue.response is :skipped),
    unasked: issues.count(issue => issue.response is :unasked),
    latest_id: sheet.responses.keys().last_where(id => written.any(it => it.id == id)),
    responses: sheet.responses.map((id, response) => (id, response)),
  }
}

fn next_question(
  written: [ShownStatement],
  issues: [Issue],
  nominees: [Nominee],
  seats: Seats,
) -> Question? {
  pick = try next_pick(issues, nominees.map(it => it.id), seats)
  Question {
    statement: written[pick.index],
    separates: nominees.filter(it => pick.separates.has(it.id)).map(it => it.name),
  }
}

// Each candidate is listed once, with their own figures, and nobody is below someone with fewer
// points.
pub spec fn is_ranking(
  standings: [Standing],
  issues: [Issue],
  nominees: [Nominee],
  seats: Seats,
) -> Bool {
  ids = nominees.map(it => it.id)
  is_permutation(standings.map(it => Nominee { id: it.id, name: it.name }), nominees)
    and (every standing in standings { standing.is_true_of(issues, ids, seats) })
    and every i in 0..standings.size {
      every j in i..standings.size { standings[i].points >= standings[j].points }
    }
}

pub spec fn Standing.is_true_of(self, issues: [Issue], ids: [Text], seats: Seats) -> Bool {
  opaque

  @points == score(issues, @id)
    and @best == best_score(issues, @id)
    and @place == 1 + ids.count(other => score(issues, other) > @points)
    and @lot == lot_of(issues, ids, seats, @id)
    and @is_safe == (seats > 1 and labels.is_safe(issues, ids, seats, @id))
    and @is_out == labels.is_out(issues, ids, seats, @id)
}

// There are no more matches than seats, and nobody matches or ties without a point. Two who are
// level fare alike, so a name's spelling never wins a seat.
spec fn are_earned(standings: [Standing], seats: Seats) -> Bool {
  opaque

  standings.count(it => it.lot is :matched) <= seats and every one in standings {
    (one.points > 0 or one.lot is :neither)
      and every other in standings { one.points != other.points or one.lot == other.lot }
  }
}

fn rank(issues: [Issue], nominees: [Nominee], seats: Seats) -> List<Standing> {
  claim is_ranking(result, issues, nominees, seats)
  claim are_earned(result, seats)

  ids = nominees.map(it => it.id)
  scores = ids.map(id => score(issues, id))
  lead = Lead(issues, ids, seats)
  safe: List<Text> = if seats > 1 { labels.safe(issues, ids, seats) } else { [] }
  out = labels.out(issues, ids, seats)
  standings = nominees.map((Nominee { id, name }) => {
    points = score(issues, id)
    standing = Standing {
      id,
      name,
      place: 1 + scores.count(other => other > points),
      points,
      best: best_score(issues, id),
      lot: lead.lot(id),
      is_safe: safe.has(id),
      is_out: out.has(id),
    }

    prove standing.is_true_of(issues, ids, seats)
    standing
  })

  spec unsorted = standings
  ranked = standings.sorted_by(standing => -standing.points)
  proof permutation_map(ranked, unsorted, it => Nominee { id: it.id, name: it.name })
  prove identical(unsorted.map(it => Nominee { id: it.id, name: it.name }), nominees)
  proof matches_fit_the_seats(issues, ids, seats)
  prove nominees.count(it => is_match(issues, ids, seats, it.id)) <= seats
  prove unsorted.count(it => it.lot is :matched)
    == nominees.count(it => is_match(issues, ids, seats, it.id))
  prove ranked.count(it => it.lot is :matched) <= seats
  prove every one in ranked { one.is_true_of(issues, ids, seats) }
  proof matches_are_earned(ranked, issues, ids, seats)
  ranked
}

proof fn matches_are_earned(standings: [Standing], issues: [Issue], ids: [Text], seats: Seats) {
  require every one in standings { one.is_true_of(issues, ids, seats) }
  require standings.count(it => it.lot is :matched) <= seats
  claim are_earned(standings, seats)

  prove every one in standings {
    one.points == score(issues, one.id) and one.lot == lot_of(issues, ids, seats, one.id)
  }
}
