// How a moderator sets up the races.
import calls { Edit, Seen }
import server/backend { Staff, Tx }
import /share/admin_needed
import ./access
import ./matching/seats { Seats }
import ./state { Paragraph, Race, State, Title }
import ./statements

pub data RaceDetails { title: Title, summary: Paragraph, seats: Seats = 1 }
pub data ManagedRace { key id: Text, details: RaceDetails, is_open: Bool, needs_admin: Bool }

fn shown(moderator: Staff, id: Str, race: Race) -> ManagedRace {
  details = RaceDetails { title: race.title, summary: race.summary, seats: race.seats }
  ManagedRace {
    id,
    details,
    is_open: race.is_open,
    needs_admin: access.needs_admin(moderator.role, race),
  }
}

export query list(moderator: Staff, db: State) -> List<ManagedRace> {
  db.races.all().map(row => shown(moderator, row.key(), row.value()))
}

export query one(moderator: Staff, db: State, race_id: Text) -> ManagedRace {
  shown(moderator, race_id, access.moderated_race(db, moderator, race_id))
}

export mutation add(_: Staff, edit db: State, edit tx: Tx, details: RaceDetails) -> Text {
  id = tx.new_id()
  RaceDetails { title, summary, seats } = details
  db.races.insert(id, Race { title, summary, seats })
  id
}

export mutation update(
  moderator: Staff,
  edit db: State,
  edit tx: Tx,
  race_id: Text,
  change: Edit<RaceDetails>,
) -> RaceDetails {
  // Every position and answer is kept.
  claim db.differs_only_in_races(old db)

  race = access.moderated_race(db, moderator, race_id)
  saved = shown(moderator, race_id, race).details
  details = change.over(saved)
  if details != saved and access.needs_admin(tx.role, race) {
    fail calls.forbidden(admin_needed.to_edit_details)
  }

  RaceDetails { title, summary, seats } = details
  db.races.put(race_id, Race { ..race, title, summary, seats })
  details
}

export mutation set_open(moderator: Staff, edit db: State, race_id: Text, is_open: Bool) {
  claim if succeeds and is_open {
    db.races.row(race_id) is some(opened) and db.candidates.count_under(race_id) > opened.seats
  }

  race = access.moderated_race(db, moderator, race_id)
  is_ready =
    db.statements.count_under(race_id) >= 1 and db.candidates.count_under(race_id) > race.seats
  if is_open and not is_ready { fail calls.invalid(what_it_needs(race.seats)) }

  db.races.put(race_id, Race { ..race, is_open, was_open: race.has_opened() })
}

table what_it_needs(seats: Seats) -> Text {
  1    => "A race needs a statement and two candidates before it opens."
  else => "A race with {seats} seats needs a statement and {seats + 1} candidates before it opens."
}

export mutation delete(moderator: Staff, edit db: State, seen: Seen<ManagedRace>) {
  id = seen.value.id
  race = access.moderated_race(db, moderator, id)
  seen.check_unchanged(shown(moderator, id, race))
  if race.is_open { fail calls.invalid("Close the race before you delete it.") }
  remove_with_its_rows(edit db, id)
}

fn remove_with_its_rows(edit db: State, id: Str) {
  db.races.remove(id)
  for key in db.statements.all().under(id).keys() { statements.retire(edit db, key) }
  for key in db.candidates.all().under(id).keys() { db.candidates.remove(key) }
  for key in db.platforms.all().under(id).keys() { db.platforms.remove(key) }
  db.erase_every_sheet(id)
}
