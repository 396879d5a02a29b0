// Who may see and do what. Queries and mutations get their rows from these functions, and don't
// test the user themselves.
import calls
import server/backend { Staff, User }
import ./roles { Role }
import ./state { Platform, Race, Sheet, State, Statement }

pub fn is_running(db: State, user: User, race_id: Str) -> Bool {
  db.candidates.has((race_id, user.id))
}

// While a race is closed, only those who are preparing it can see it.
fn may_see(db: State, user: User, race_id: Str, saved: Race) -> Bool {
  saved.is_open or user.role >= Role.moderator.rank() or is_running(db, user, race_id)
}

// This is `may_see` again, for claims. Keep the two apart, so that a slip in one is noticed.
pub spec fn is_let_in(db: State, user: User, race_id: Str) -> Bool {
  db.races.row(race_id) is some(saved)
    and (saved.is_open
      or user.role >= Role.moderator.rank()
      or db.candidates.row((race_id, user.id)) is not none)
}

pub fn race(db: State, user: User, race_id: Str) -> Race {
  claim succeeds == is_let_in(db, user, race_id)

  if db.races.get(race_id) is some(saved) and may_see(db, user, race_id, saved) { return saved }
  fail calls.not_found("That race isn't open.")
}

// The races that the user may see, with their ids.
pub fn visible_races(db: State, user: User) -> List<(Text, Race)> {
  every_race = db.races.all().map(row => (row.key(), row.value()))
  every_race.filter(((id, saved)) => may_see(db, user, id, saved))
}

// A moderator may change any race, and only the server can supply a `Staff`.
pub fn moderated_race(db: State, _moderator: Staff, race_id: Str) -> Race {
  db.races.get(race_id) else fail calls.not_found("That race has been deleted.")
}

// Whether someone of this rank has to leave it to an admin to edit the race's details, to name a
// candidate in it, or to edit a statement that keeps its positions.
pub fn needs_admin(rank: Int, saved: Race) -> Bool {
  saved.has_opened() and rank < Role.admin.rank()
}

// The ids of the candidates whom someone of this rank could take out of a race, but not put back.
pub fn only_admin_may_put_back(db: State, rank: Int) -> Set<Text> {
  guarded = db.races.all().to_list().filter(((_, saved)) => needs_admin(rank, saved))
  Set.of(guarded.flat_map(((id, _)) => db.candidates.all().under(id).keys().map(key => key.1)))
}

// The ids of those whom someone of this rank may not disable, since they're running in a race.
pub fn only_admin_may_disable(db: State, rank: Int) -> Set<Text> {
  if rank >= Role.admin.rank() { return Set<Text>() }
  Set.of(db.candidates.all().keys().map(key => key.1))
}

pub fn outranks(moderator: Staff, rank: Int) -> Bool { moderator.role > rank }

// Call this only once the user has been let into the race.
pub fn statement(db: State, race_id: Str, statement_id: Str) -> Statement {
  db.statements.get((race_id, statement_id))
    else fail calls.not_found("That statement has been reworded or removed.")
}

// Call this only once the user has been let into the race.
pub fn platform(db: State, race_id: Str, candidate_id: Str) -> Platform {
  if not db.candidates.has((race_id, candidate_id)) {
    fail calls.not_found("That candidate has left the race.")
  }

  db.platforms.get((race_id, candidate_id)) else Platform {}
}

// The platforms of these candidates, by their ids. Call this only once the user has been let into
// the race.
pub fn platforms(db: State, race_id: Str, ids: [Text]) -> Map<Text, Platform> {
  claim every id: Text {
    identical(result.get(id), if ids.has(id) { db.platforms.row((race_id, id)) } else { none })
  }

  var found = Map<Text, Platform>()
  for id in ids {
    if db.platforms.get((race_id, id)) is some(saved) { found[id] = saved }
  }

  found
}

pub fn own_platform(db: State, user: User, race_id: Str) -> Platform {
  if not is_running(db, user, race_id) {
    fail calls.forbidden("You aren't a candidate in this race.")
  }

  platform(db, race_id, user.id)
}

pub fn own_sheet(db: State, user: User, race_id: Str) -> Sheet {
  _ = race(db, user, race_id)
  db.sheet(user, race_id)
}
