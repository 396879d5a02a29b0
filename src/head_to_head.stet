// The agreements and disagreements that put one candidate ahead of another, for one voter.
import server/backend { User }
import ./access
import ./matching/score { Answer, Response }
import ./state { Position, State }
import ./statements { ShownStatement }

pub type Relation = agrees | disagrees | silent

// Where a candidate stands with the voter on one statement.
pub data Side { relation: Relation, points: Int = 0, reason: Text = "" }

pub data Round { statement: ShownStatement, answer: Answer, leader: Side, rival: Side }

// Gives each statement that the voter has answered, starting with those that she counts double.
export query rounds(
  user: User,
  db: State,
  race_id: Text,
  leader_id: Text,
  rival_id: Text,
) -> List<Round> {
  sheet = access.own_sheet(db, user, race_id)
  leader = access.platform(db, race_id, leader_id)
  rival = access.platform(db, race_id, rival_id)
  answered = statements.in_race(db, race_id).filter_map(statement => {
    some(:answered(answer)) = sheet.responses.get(statement.id) else return none
    some(Round {
      statement,
      answer,
      leader: Side(leader.positions.get(statement.id), answer),
      rival: Side(rival.positions.get(statement.id), answer),
    })
  })

  answered.sorted_by(round => not round.answer.is_double)
}

fn Side.new(position: Position?, answer: Answer) -> Side {
  // Silence is never shown as agreement, or as earning anything.
  claim if position is none { result.relation is :silent and result.points == 0 }
  claim (result.relation is :agrees) == (position?.stance == answer.stance)

  taken = position else return Side { relation: :silent }
  if taken.stance != answer.stance { return Side { relation: :disagrees, reason: taken.reason } }
  Side { relation: :agrees, points: answer.weight(), reason: taken.reason }
}
