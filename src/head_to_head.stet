// The agreements and disagreements that put one candidate ahead of another, for one voter.
import server/backend { User }
import ./access
import ./matching/score { Answer, Response, Stance }
import ./state { Platform, Position, Sheet, State }
import ./statements { ShownStatement }

pub type Relation = agrees | disagrees | silent

// Where a candidate stands with the voter on one statement.
pub data Side { relation: Relation, points: Int = 0, reason: Text = "" }

pub data Round { statement: ShownStatement, answer: Answer, leader: Side, rival: Side }

// Gives each statement that the voter has answered, starting with those that she counts double.
// The two may be any candidates, whoever is ahead.
export query rounds(
  user: User,
  db: State,
  race_id: Text,
  leader_id: Text,
  rival_id: Text,
) -> List<Round> {
  spec written = statements.in_race(db, race_id)
  claim succeeds
    == (access.is_let_in(db, user, race_id)
      and db.candidates.row((race_id, leader_id)) is not none
      and db.candidates.row((race_id, rival_id)) is not none)
  claim if succeeds {
    every round in result {
      id = round.statement.id
      written.has(round.statement)
        and db.saved_response(user, race_id, id) == :answered(round.answer)
        and round.leader.is_true_of(db.saved_stance(race_id, leader_id, id), round.answer)
        and round.rival.is_true_of(db.saved_stance(race_id, rival_id, id), round.answer)
    }
  }

  claim if succeeds {
    result.size == written.count(it => db.saved_response(user, race_id, it.id) is :answered(_))
      and result.sum(it => it.leader.points)
        == written.sum(it => db.saved_points(user, race_id, leader_id, it.id))
      and result.sum(it => it.rival.points)
        == written.sum(it => db.saved_points(user, race_id, rival_id, it.id))
  }

  sheet = access.own_sheet(db, user, race_id)
  leader = access.platform(db, race_id, leader_id)
  rival = access.platform(db, race_id, rival_id)
  rounds_for(statements.in_race(db, race_id), sheet, leader, rival)
}

fn rounds_for(
  written: [ShownStatement],
  sheet: Sheet,
  leader: Platform,
  rival: Platform,
) -> List<Round> {
  claim every round in result {
    id = round.statement.id
    written.has(round.statement)
      and sheet.responses.get(id) == :answered(round.answer)
      and round.leader.is_true_of(leader.positions.get(id)?.stance, round.answer)
      and round.rival.is_true_of(rival.positions.get(id)?.stance, round.answer)
  }

  claim result.size == written.count(it => sheet.responses.get(it.id) is some(:answered(_)))
  claim result.sum(it => it.leader.points) == written.sum(it => earned(sheet, leader, it.id))
  claim result.sum(it => it.rival.points) == written.sum(it => earned(sheet, rival, it.id))

  var answered = List<Round>()
  for at, statement in written {
    invariant answered.size
      == written[..at].count(it => sheet.responses.get(it.id) is some(:answered(_)))
    invariant answered.sum(it => it.leader.points)
      == written[..at].sum(it => earned(sheet, leader, it.id))
    invariant answered.sum(it => it.rival.points)
      == written[..at].sum(it => earned(sheet, rival, it.id))

    some(:answered(answer)) = sheet.responses.get(statement.id) else continue
    answered.push(Round {
      statement,
      answer,
      leader: Side(leader.positions.get(statement.id), answer),
      rival: Side(rival.positions.get(statement.id), answer),
    })
  }

  answered.sorted_by(round => not round.answer.is_double)
}

spec fn earned(sheet: Sheet, platform: Platform, statement_id: Str) -> Int {
  some(:answered(answer)) = sheet.responses.get(statement_id) else return 0
  if platform.positions.get(statement_id)?.stance == answer.stance { answer.weight() } else { 0 }
}

spec fn Side.is_true_of(self, stance: Stance?, answer: Answer) -> Bool {
  match @relation {
    :agrees => stance == answer.stance and @points == if answer.is_double { 2 } else { 1 }
    :disagrees => stance is some(side) and side != answer.stance and @points == 0
    :silent => stance is none and @points == 0
  }
}

fn Side.new(position: Position?, answer: Answer) -> Side {
  // Silence is never shown as agreement, or as earning anything.
  claim if position is none { result.relation is :silent and result.points == 0 }
  claim (result.relation is :agrees) == (position?.stance == answer.stance)

  taken = position else return Side { relation: :silent }
  if taken.stance != answer.stance { return Side { relation: :disagrees, reason: taken.reason } }
  Side { relation: :agrees, points: answer.weight(), reason: taken.reason }
}
