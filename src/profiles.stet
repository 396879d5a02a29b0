// What the candidates have said, for anyone who may see their race.
import server/backend { User }
import ./access
import ./candidates { Nominee }
import ./matching/score { Stance }
import ./state { State }
import ./statements { ShownStatement }

pub data Stand { statement_id: Text, stance: Stance, reason: Text }
pub data Profile { key id: Text, name: Text, introduction: Text, stands: List<Stand> }
pub data Comparison { written: List<ShownStatement>, profiles: List<Profile> }

export query compare(user: User, db: State, race_id: Text) -> Comparison {
  claim succeeds == access.is_let_in(db, user, race_id)

  // Each stance that's sent is that candidate's own, and so silence is sent as silence.
  claim if succeeds {
    every profile in result.profiles {
      db.candidates.row((race_id, profile.id))?.name == profile.name
        and every stand in profile.stands {
          db.saved_stance(race_id, profile.id, stand.statement_id) == stand.stance
        }
    }
  }

  _ = access.race(db, user, race_id)
  written = statements.in_race(db, race_id)
  profiles = candidates.in_race(db, race_id).map((Nominee { id, name }) => {
    platform = access.platform(db, race_id, id)
    stands = written.filter_map(statement => {
      position = try platform.positions.get(statement.id)
      some(Stand { statement_id: statement.id, stance: position.stance, reason: position.reason })
    })

    Profile { id, name, introduction: platform.introduction, stands }
  })

  Comparison { written, profiles }
}
