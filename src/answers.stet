// A voter's own answers.
import calls
import server/backend { User }
import ./access
import ./matching/score { Response }
import ./state { Sheet, State }
import ./statements { ShownStatement }

pub data OwnAnswer { statement: ShownStatement, response: Response }

export query mine(user: User, db: State, race_id: Text) -> List<OwnAnswer> {
  claim succeeds == access.is_let_in(db, user, race_id)
  claim if succeeds {
    result.map(own => own.statement) == statements.in_race(db, race_id) and every own in result {
      own.response == db.saved_response(user, race_id, own.statement.id)
    }
  }

  sheet = access.own_sheet(db, user, race_id)
  statements.in_race(db, race_id).map(statement => {
    OwnAnswer { statement, response: sheet.responses.get(statement.id) else :unasked }
  })
}

// A response of `:unasked` takes back an answer or a skip.
export mutation respond(
  user: User,
  edit db: State,
  race_id: Text,
  statement_id: Text,
  response: Response,
) {
  claim succeeds
    == (access.is_let_in(old db, user, race_id)
      and (old db).statements.row((race_id, statement_id)) is not none)
  claim if succeeds {
    saves_just(old db, db, user, race_id, statement_id, response)
  }

  claim if succeeds and response is not :unasked {
    db.saved_latest_id(user, race_id) == statement_id
  }

  claim leaves_the_rest(old db, db, user, race_id)

  var sheet = access.own_sheet(db, user, race_id)
  _ = access.statement(db, race_id, statement_id)
  sheet.responses.retain((id, _) => id != statement_id and db.statements.has((race_id, id)))
  if response is not :unasked { sheet.responses[statement_id] = response }
  prove every id: Text {
    id == statement_id
      or db.statements.row((race_id, id)) is none
      or sheet.responses.get(id) == db.saved_sheet(user, race_id).responses.get(id)
  }

  db.save_sheet(user, race_id, sheet)
}

// The statement that she last answered or skipped, of those that the race still has.
pub fn latest_id(db: State, race_id: Str, sheet: Sheet) -> Text? {
  sheet.responses.keys().last_where(id => db.statements.has((race_id, id)))
}

// Takes back her last answer or skip. Her screen says which that is, and may be out of date.
export mutation undo(user: User, edit db: State, race_id: Text, statement_id: Text) {
  claim succeeds
    == (access.is_let_in(old db, user, race_id)
      and (old db).saved_latest_id(user, race_id) == statement_id)
  claim if succeeds {
    saves_just(old db, db, user, race_id, statement_id, :unasked)
  }

  claim leaves_the_rest(old db, db, user, race_id)

  sheet = access.own_sheet(db, user, race_id)
  _ = access.statement(db, race_id, statement_id)
  if latest_id(db, race_id, sheet) != statement_id {
    fail calls.invalid("That's no longer your last answer, so nothing was undone.")
  }

  respond(user, edit db, race_id, statement_id, :unasked)
}

export mutation erase(user: User, edit db: State, race_id: Text) {
  claim db.saved_sheet(user, race_id).responses.is_empty()
  claim leaves_the_rest(old db, db, user, race_id)

  db.erase_sheet(user, race_id)
}

// This includes the races that have closed, which she can no longer see.
export mutation erase_all(user: User, edit db: State) {
  claim every race_id: Text {
    db.races.row(race_id) is none or db.saved_sheet(user, race_id).responses.is_empty()
  }

  claim (old db).differs_only_in_answers(db)

  for race_id in db.races.all().keys() { db.erase_sheet(user, race_id) }
}

// ## For the claims

// The statement now has this response, and the race's other statements have those that they had.
spec fn saves_just(
  before: State,
  after: State,
  user: User,
  race_id: Str,
  statement_id: Str,
  response: Response,
) -> Bool {
  after.saved_response(user, race_id, statement_id) == response and every id: Text {
    id == statement_id
      or after.statements.row((race_id, id)) is none
      or after.saved_response(user, race_id, id) == before.saved_response(user, race_id, id)
  }
}

// Her answers in other races are as they were, and so is every table but the one of answers.
spec fn leaves_the_rest(before: State, after: State, user: User, race_id: Str) -> Bool {
  before.differs_only_in_answers(after) and every other: Text {
    other == race_id or identical(after.saved_sheet(user, other), before.saved_sheet(user, other))
  }
}
