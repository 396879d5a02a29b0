// How a moderator sets up the races.
import server/backend { Staff, Tx }
import ./state { Paragraph, Race, State, Title }

pub data RaceDetails { title: Title, summary: Paragraph }
pub data ManagedRace { key id: Text, details: RaceDetails, is_open: Bool }

fn shown(id: Str, race: Race) -> ManagedRace {
  details = RaceDetails { title: race.title, summary: race.summary }
  ManagedRace { id, details, is_open: race.is_open }
}

export query list(_: Staff, db: State) -> List<ManagedRace> {
  db.races.all().map(row => shown(row.key(), row.value()))
}

export mutation add(_: Staff, edit db: State, edit tx: Tx, details: RaceDetails) -> Text {
  id = tx.new_id()
  db.races.insert(id, Race { title: details.title, summary: details.summary })
  id
}
