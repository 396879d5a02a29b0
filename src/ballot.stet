// The races as everyone who may see them does.
import server/backend { User }
import ./access
import ./candidates { Nominee }
import ./state { Race, State }

pub data BallotRace {
  key id: Text,
  title: Text,
  summary: Text,
  seats: Int,
  is_open: Bool,
  nominees: List<Nominee>,
  is_running: Bool,  // Whether the user is one of them.
}

fn shown(db: State, user: User, id: Str, saved: Race) -> BallotRace {
  BallotRace {
    id,
    title: saved.title,
    summary: saved.summary,
    seats: saved.seats,
    is_open: saved.is_open,
    nominees: candidates.in_race(db, id),
    is_running: access.is_running(db, user, id),
  }
}

export query list(user: User, db: State) -> List<BallotRace> {
  access.visible_races(db, user).map(((id, saved)) => shown(db, user, id, saved))
}

export query race(user: User, db: State, race_id: Text) -> BallotRace {
  shown(db, user, race_id, access.race(db, user, race_id))
}
