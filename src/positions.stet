// How a candidate says where they stand. No export here takes a candidate's id, so there's no way
// to name anyone else's positions.
import calls { Edit }
import server/backend { User }
import ./access
import ./matching/score { Stance }
import ./state { Position, State }
import ./statements { ShownStatement }

pub type Paragraph = state.Paragraph

pub data OwnPosition { statement: ShownStatement, stance: Stance?, reason: Paragraph }
pub data OwnPlatform { introduction: Paragraph, positions: List<OwnPosition> }

export query mine(user: User, db: State, race_id: Text) -> OwnPlatform {
  platform = access.own_platform(db, user, race_id)
  positions = statements.in_race(db, race_id).map(statement => {
    position = platform.positions.get(statement.id)
    OwnPosition { statement, stance: position?.stance, reason: position?.reason else "" }
  })

  OwnPlatform { introduction: platform.introduction, positions }
}

// With no stance, the candidate goes back to silence. A reason goes with the stance that it was
// for, and `discarding` is the one that they've agreed to lose.
export mutation mark(
  user: User,
  edit db: State,
  race_id: Text,
  statement_id: Text,
  stance: Stance?,
  discarding: Paragraph = "",
) {
  // A candidate loses no reason but the one that they agreed to.
  claim every id: Text {
    was = (old db).saved_reason(race_id, user.id, id)
    db.statements.row((race_id, id)) is none
      or db.saved_reason(race_id, user.id, id) == was
      or (id == statement_id and was == discarding)
  }

  spec reason = (old db).saved_reason(race_id, user.id, statement_id)
  claim succeeds
    == ((old db).candidates.row((race_id, user.id)) is not none
      and (old db).statements.row((race_id, statement_id)) is not none
      and (reason == ""
        or reason == discarding
        or (old db).saved_stance(race_id, user.id, statement_id) == stance))
  claim if succeeds {
    db.saved_stance(race_id, user.id, statement_id) == stance and every id: Text {
      id == statement_id
        or db.statements.row((race_id, id)) is none
        or db.saved_stance(race_id, user.id, id) == (old db).saved_stance(race_id, user.id, id)
    }
  }

  var platform = access.own_platform(db, user, race_id)
  _ = access.statement(db, race_id, statement_id)
  if platform.positions.get(statement_id)?.stance == stance { return }
  lost: Text = platform.positions.get(statement_id)?.reason else ""
  if lost != "" and lost != discarding {
    fail calls.invalid("That would delete a reason that you've just saved, so nothing was changed.")
  }

  platform.positions.retain((id, _) => id != statement_id and db.statements.has((race_id, id)))
  if stance is some(side) { platform.positions[statement_id] = Position { stance: side } }
  db.platforms.put((race_id, user.id), platform)
}

// `stance` is the one that the candidate is explaining, which they may since have changed
// elsewhere.
export mutation explain(
  user: User,
  edit db: State,
  race_id: Text,
  statement_id: Text,
  stance: Stance,
  change: Edit<Paragraph>,
) -> Paragraph {
  claim if succeeds { db.saved_reason(race_id, user.id, statement_id) == result }
  claim every id: Text {
    id == statement_id
      or db.saved_reason(race_id, user.id, id) == (old db).saved_reason(race_id, user.id, id)
  }

  claim every id: Text {
    db.saved_stance(race_id, user.id, id) == (old db).saved_stance(race_id, user.id, id)
  }

  var platform = access.own_platform(db, user, race_id)
  _ = access.statement(db, race_id, statement_id)
  saved = platform.positions.get(statement_id)
  if saved?.stance != stance {
    fail calls.invalid("Your position has changed since you began this reason.")
  }

  reason = change.over(saved?.reason else "")
  platform.positions[statement_id] = Position { stance, reason }
  db.platforms.put((race_id, user.id), platform)
  reason
}

export mutation introduce(
  user: User,
  edit db: State,
  race_id: Text,
  change: Edit<Paragraph>,
) -> Paragraph {
  claim every id: Text {
    db.saved_stance(race_id, user.id, id) == (old db).saved_stance(race_id, user.id, id)
      and db.saved_reason(race_id, user.id, id) == (old db).saved_reason(race_id, user.id, id)
  }

  var platform = access.own_platform(db, user, race_id)
  platform.introduction = change.over(platform.introduction)
  db.platforms.put((race_id, user.id), platform)
  platform.introduction
}
