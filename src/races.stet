// How a moderator sets up the races.
import calls { Edit, Seen }
import server/backend { Staff, Tx }
import ./access
import ./state { Paragraph, Race, State, Title }
import ./statements

pub data RaceDetails { title: Title, summary: Paragraph }
pub data ManagedRace { key id: Text, details: RaceDetails, is_open: Bool, needs_admin: Bool }

fn shown(moderator: Staff, id: Str, race: Race) -> ManagedRace {
  details = RaceDetails { title: race.title, summary: race.summary }
  ManagedRace {
    id,
    details,
    is_open: race.is_open,
    needs_admin: access.needs_admin(moderator.role, race),
  }
}

export query list(moderator: Staff, db: State) -> List<ManagedRace> {
  db.races.all().map(row => shown(moderator, row.key(), row.value()))
}

export query one(moderator: Staff, db: State, race_id: Text) -> ManagedRace {
  shown(moderator, race_id, access.moderated_race(db, moderator, race_id))
}

export mutation add(_: Staff, edit db: State, edit tx: Tx, details: RaceDetails) -> Text {
  id = tx.new_id()
  db.races.insert(id, Race { title: details.title, summary: details.summary })
  id
}

export mutation update(
  moderator: Staff,
  edit db: State,
  edit tx: Tx,
  race_id: Text,
  change: Edit<RaceDetails>,
) -> RaceDetails {
  race = access.moderated_race(db, moderator, race_id)
  saved = shown(moderator, race_id, race).details
  details = change.over(saved)
  if details != saved and access.needs_admin(tx.role, race) {
    fail calls.forbidden(
      "This race has opened, so an admin is needed to change its title or summary."
    )
  }

  db.races.put(race_id, Race { ..race, title: details.title, summary: details.summary })
  details
}

export mutation set_open(moderator: Staff, edit db: State, race_id: Text, is_open: Bool) {
  race = access.moderated_race(db, moderator, race_id)
  is_ready = db.statements.count_under(race_id) >= 1 and db.candidates.count_under(race_id) >= 2
  if is_open and not is_ready {
    fail calls.invalid("A race needs a statement and two candidates before it opens.")
  }

  db.races.put(race_id, Race { ..race, is_open, was_open: race.has_opened() })
}

export mutation delete(moderator: Staff, edit db: State, seen: Seen<ManagedRace>) {
  id = seen.value.id
  race = access.moderated_race(db, moderator, id)
  seen.check_unchanged(shown(moderator, id, race))
  if race.is_open { fail calls.invalid("Close the race before you delete it.") }
  remove_with_its_rows(edit db, id)
}

fn remove_with_its_rows(edit db: State, id: Str) {
  db.races.remove(id)
  for key in db.statements.all().under(id).keys() { statements.retire(edit db, key) }
  for key in db.candidates.all().under(id).keys() { db.candidates.remove(key) }
  for key in db.platforms.all().under(id).keys() { db.platforms.remove(key) }
  db.erase_every_sheet(id)
}
