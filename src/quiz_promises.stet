// What the figures on a voter's screen promise her. Each `pub proof fn` is a promise, and their
// lemmas are at the end. None of this runs.
import server/backend { User }
import ./candidates { Nominee }
import ./head_to_head
import ./matching/promises
import ./matching/score { Issue, score }
import ./matching/seats { Seats, a_match_leads, is_leader, is_match }
import ./matching/terms { continues, skips_the_rest }
import ./quiz { Quiz, are_as_saved }
import ./ranking { Standing }
import ./state { State }
import ./statements { ShownStatement }

// The points that she's sent are earned just where the candidate's saved stance is her saved
// answer. So silence earns nothing.
pub proof fn points_are_as_saved(db: State, user: User, race_id: Text, standing: Standing) {
  require quiz.current(user, db, race_id) returns shown and shown.standings.has(standing)

  spec written = statements.in_race(db, race_id)
  claim standing.points == written.sum(it => db.saved_points(user, race_id, standing.id, it.id))

  prove any issues: List<Issue> {
    are_as_saved(issues, written, db, user, race_id)
      and standing.points == score(issues, standing.id)
  }

  prove every issues: List<Issue> {
    if are_as_saved(issues, written, db, user, race_id) {
      score(issues, standing.id)
        == written.sum(it => db.saved_points(user, race_id, standing.id, it.id))
    }
  } by {
    score_is_as_saved(issues, written, db, user, race_id, standing.id)
  }
}

// When she's sent "No match", nobody who is running has a position on a statement that she hasn't
// been asked.
pub proof fn no_match_leaves_nothing_to_ask(
  db: State,
  user: User,
  race_id: Text,
  statement_id: Text,
  candidate_id: Text,
) {
  require quiz.current(user, db, race_id) returns shown and shown.verdict is :no_match
  require db.statements.row((race_id, statement_id)) is not none
  require db.saved_response(user, race_id, statement_id) is :unasked

  claim db.saved_stance(race_id, candidate_id, statement_id) is none
}

// "What decided it" adds up to the points that the two candidates have in the ranking.
pub proof fn reasons_add_up(
  db: State,
  user: User,
  race_id: Text,
  leader: Standing,
  rival: Standing,
) {
  require quiz.current(user, db, race_id) returns shown
    and shown.standings.has(leader)
    and shown.standings.has(rival)
  require head_to_head.rounds(user, db, race_id, leader.id, rival.id) returns _

  spec rounds = head_to_head.rounds(user, db, race_id, leader.id, rival.id)
  claim rounds.sum(it => it.leader.points) == leader.points
  claim rounds.sum(it => it.rival.points) == rival.points

  points_are_as_saved(db, user, race_id, leader)
  points_are_as_saved(db, user, race_id, rival)
}

// `later` is what's saved once the voter has done anything at all with the statements that she
// hadn't answered, and other voters anything with theirs.
spec fn goes_on(db: State, later: State, user: User, race_id: Str) -> Bool {
  db.differs_only_in_answers(later) and every id: Text {
    was = db.saved_response(user, race_id, id)
    was is not :answered(_) or later.saved_response(user, race_id, id) == was
  }
}

// What one reply promises about a later one, in the words of the screen.
spec fn is_borne_out(earlier: Quiz, later: Quiz) -> Bool {
  every shown in earlier.standings {
    every final in later.standings {
      if final.id == shown.id {
        shown.points <= final.points <= shown.best
          and (not shown.is_safe or final.lot is :matched)
          and (not shown.is_out or (final.place > later.seats and final.lot is :neither))
          and (earlier.verdict is not :settled or final.lot == shown.lot)
      }
    }
  }
}

// This goes from the saved rows to the replies, and names none of the code in between.
pub proof fn later_replies_bear_it_out(db: State, later: State, user: User, race_id: Text) {
  require goes_on(db, later, user, race_id)
  require quiz.current(user, db, race_id) returns _ and quiz.current(user, later, race_id) returns _

  spec shown = quiz.current(user, db, race_id)
  spec final = quiz.current(user, later, race_id)
  claim is_borne_out(shown, final)

  spec written = statements.in_race(db, race_id)
  spec nominees = candidates.in_race(db, race_id)
  prove identical(statements.in_race(later, race_id), written)
  prove identical(candidates.in_race(later, race_id), nominees)
  prove every now: List<Issue> {
    every then: List<Issue> {
      if are_as_saved(now, written, db, user, race_id)
          and shown.follows_from(now, written, nominees)
          and are_as_saved(then, written, later, user, race_id)
          and final.follows_from(then, written, nominees) {
        is_borne_out(shown, final)
      }
    }
  } by {
    prove continues(now, :unanswered, then)
    later_issues_bear_it_out(shown, final, now, then, written, nominees)
  }
}

// A result so far never sounds final: it's neither "Settled" nor "No match". She has one just while
// she's being asked, and has saved an answer to one of the race's statements.
pub proof fn so_far_is_never_final(db: State, user: User, race_id: Text) {
  require quiz.current(user, db, race_id) returns _

  spec shown = quiz.current(user, db, race_id)
  claim shown.so_far != :settled and shown.so_far != :no_match
  claim (shown.so_far is not none)
    == (shown.question is not none and any statement in statements.in_race(db, race_id) {
      db.saved_response(user, race_id, statement.id) is :answered(_)
    })

  spec written = statements.in_race(db, race_id)
  prove any issues: List<Issue> {
    are_as_saved(issues, written, db, user, race_id)
      and (shown.answered > 0) == any issue in issues { issue.response is :answered(_) }
  }

  prove (shown.answered > 0) == any statement in written {
    db.saved_response(user, race_id, statement.id) is :answered(_)
  }
}

// `later` is what's saved once the voter has skipped every statement that was left.
spec fn gives_up(db: State, later: State, user: User, race_id: Str) -> Bool {
  db.differs_only_in_answers(later) and every statement in statements.in_race(db, race_id) {
    was = db.saved_response(user, race_id, statement.id)
    later.saved_response(user, race_id, statement.id)
      == if was is :unasked { :skipped } else { was }
  }
}

// The two have the same matches, ties and points, and the same verdict unless that's "No match".
spec fn reads_as(early: Quiz, final: Quiz) -> Bool {
  final.question is none
    and early.so_far == (if final.verdict is :no_match { :undecided } else { final.verdict })
    and every shown in early.standings {
      every last in final.standings {
        last.id != shown.id or (last.lot == shown.lot and last.points == shown.points)
      }
    }
}

pub proof fn so_far_is_what_skipping_gives(db: State, later: State, user: User, race_id: Text) {
  require gives_up(db, later, user, race_id)
  require quiz.current(user, db, race_id) returns early and early.so_far is not none
  require quiz.current(user, later, race_id) returns _

  spec shown = quiz.current(user, db, race_id)
  spec final = quiz.current(user, later, race_id)
  claim reads_as(shown, final)

  spec written = statements.in_race(db, race_id)
  spec nominees = candidates.in_race(db, race_id)
  prove identical(statements.in_race(later, race_id), written)
  prove identical(candidates.in_race(later, race_id), nominees)
  prove every now: List<Issue> {
    every then: List<Issue> {
      if are_as_saved(now, written, db, user, race_id)
          and shown.follows_from(now, written, nominees)
          and are_as_saved(then, written, later, user, race_id)
          and final.follows_from(then, written, nominees) {
        reads_as(shown, final)
      }
    }
  } by {
    prove skips_the_rest(now, then)
    skipped_issues_read_the_same(shown, final, now, then, written, nominees)
  }
}

// More points always mean a better place, and equal points the same one.
pub proof fn places_follow_points(
  one: Standing,
  other: Standing,
  now: [Issue],
  ids: [Text],
  seats: Seats,
) {
  require one.is_true_of(now, ids, seats) and other.is_true_of(now, ids, seats) and ids.has(one.id)

  claim (one.place <= seats) == is_leader(now, ids, seats, one.id)
  claim if one.points == other.points { one.place == other.place }
  claim if one.points > other.points { one.place < other.place }
}

// ## Lemmas

proof fn score_is_as_saved(
  issues: [Issue],
  written: [ShownStatement],
  db: State,
  user: User,
  race_id: Str,
  id: Text,
) {
  require are_as_saved(issues, written, db, user, race_id)

  claim score(issues, id) == written.sum(it => db.saved_points(user, race_id, id, it.id))

  if issues.size > 0 {
    score_is_as_saved(issues[1..], written[1..], db, user, race_id, id)
  }
}

proof fn later_issues_bear_it_out(
  shown: Quiz,
  final: Quiz,
  now: [Issue],
  later: [Issue],
  written: [ShownStatement],
  nominees: [Nominee],
) {
  require shown.follows_from(now, written, nominees)
    and final.follows_from(later, written, nominees)
  require continues(now, :unanswered, later) and shown.seats == final.seats

  claim is_borne_out(shown, final)

  spec ids = nominees.map(it => it.id)
  spec seats = shown.seats
  prove every one in shown.standings { ids.has(one.id) and one.is_true_of(now, ids, seats) }
  prove every one in final.standings { ids.has(one.id) and one.is_true_of(later, ids, seats) }
  prove every one in shown.standings { one.points <= score(later, one.id) <= one.best } by {
    promises.ends_between_worst_and_best(now, later, one.id)
  }

  prove every one in shown.standings {
    if one.is_safe { is_match(later, ids, seats, one.id) }
  } by {
    promises.safe_ends_as_a_match(now, later, ids, seats, one.id)
  }

  prove every one in shown.standings {
    if one.is_out { not is_leader(later, ids, seats, one.id) }
  } by {
    promises.out_never_leads(now, later, ids, seats, one.id)
  }

  prove every one in final.standings {
    (one.place <= seats) == is_leader(later, ids, seats, one.id)
      and (one.place <= seats or one.lot is :neither)
  } by {
    places_follow_points(one, one, later, ids, seats)
    a_match_leads(later, ids, seats, one.id)
  }

  if shown.verdict is :settled { promises.settled_is_never_overturned(now, later, ids, seats) }
}

proof fn skipped_issues_read_the_same(
  shown: Quiz,
  final: Quiz,
  now: [Issue],
  later: [Issue],
  written: [ShownStatement],
  nominees: [Nominee],
) {
  require shown.follows_from(now, written, nominees)
    and final.follows_from(later, written, nominees)
  require skips_the_rest(now, later) and shown.seats == final.seats and shown.so_far is not none

  claim reads_as(shown, final)

  spec ids = nominees.map(it => it.id)
  spec seats = shown.seats
  prove every one in shown.standings { ids.has(one.id) and one.is_true_of(now, ids, seats) }
  prove every one in final.standings { ids.has(one.id) and one.is_true_of(later, ids, seats) }
  promises.so_far_is_as_if_she_skipped(now, later, ids, seats)
}
