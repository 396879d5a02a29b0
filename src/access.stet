// Who may see and do what. Queries and mutations get their rows from these functions, and don't
// test the user themselves.
import calls
import server/backend { Staff }
import ./state { Race, State, Statement }

// A moderator may change any race, and only the server can supply a `Staff`.
pub fn moderated_race(db: State, _moderator: Staff, race_id: Str) -> Race {
  db.races.get(race_id) else fail calls.not_found("That race has been deleted.")
}

// Call this only once the user has been let into the race.
pub fn statement(db: State, race_id: Str, statement_id: Str) -> Statement {
  db.statements.get((race_id, statement_id))
    else fail calls.not_found("That statement has been reworded or removed.")
}
