// How a moderator sets up the races.
import calls { Edit }
import server/backend { Staff, Tx }
import ./access
import ./state { Paragraph, Race, State, Title }

pub data RaceDetails { title: Title, summary: Paragraph }
pub data ManagedRace { key id: Text, details: RaceDetails, is_open: Bool }

fn shown(id: Str, race: Race) -> ManagedRace {
  details = RaceDetails { title: race.title, summary: race.summary }
  ManagedRace { id, details, is_open: race.is_open }
}

export query list(_: Staff, db: State) -> List<ManagedRace> {
  db.races.all().map(row => shown(row.key(), row.value()))
}

export query one(moderator: Staff, db: State, race_id: Text) -> ManagedRace {
  shown(race_id, access.moderated_race(db, moderator, race_id))
}

export mutation add(_: Staff, edit db: State, edit tx: Tx, details: RaceDetails) -> Text {
  id = tx.new_id()
  db.races.insert(id, Race { title: details.title, summary: details.summary })
  id
}

export mutation update(
  moderator: Staff,
  edit db: State,
  race_id: Text,
  change: Edit<RaceDetails>,
) -> RaceDetails {
  race = access.moderated_race(db, moderator, race_id)
  details = change.over(shown(race_id, race).details)
  db.races.put(race_id, Race { ..race, title: details.title, summary: details.summary })
  details
}
