// How a moderator writes a race's statements.
import calls { Edit, Seen }
import unicode
import server/backend { Staff, Tx }
import /share/words
import ./access
import ./state { InRace, Paragraph, State, Statement, StatementText, Topic }

// This bounds the work behind each answer, for which the whole quiz is judged again.
const max_statements = 100

pub data Wording { topic: Topic, text: StatementText, background: Paragraph }
pub data ShownStatement { key id: Text, wording: Wording }

fn Wording.new(saved: Statement) -> Wording {
  Wording { topic: saved.topic, text: saved.text, background: saved.background }
}

fn Wording.to_save(self) -> Statement {
  Statement { topic: @topic, text: @text, background: @background }
}

// Gives the oldest first. Call this only once the user has been let into the race.
pub fn in_race(db: State, race_id: Str) -> List<ShownStatement> {
  claim are_all_in(result, db, race_id)

  rows = db.statements.all().under(race_id).to_list()
  rows.map(((key, saved)) => ShownStatement { id: key.1, wording: Wording(saved) })
}

// The list has each of the race's statements once, in its saved words, and no others.
pub spec fn are_all_in(written: [ShownStatement], db: State, race_id: Str) -> Bool {
  (every shown in written {
    db.statements.row((race_id, shown.id))?.text == shown.wording.text
  })
    and (every id: Text {
      db.statements.row((race_id, id)) is none or any shown in written { shown.id == id }
    })
    and written.all_distinct(it => it.id)
}

export query list(moderator: Staff, db: State, race_id: Text) -> List<ShownStatement> {
  _ = access.moderated_race(db, moderator, race_id)
  in_race(db, race_id)
}

export mutation add(
  moderator: Staff,
  edit db: State,
  edit tx: Tx,
  race_id: Text,
  wording: Wording,
) {
  _ = access.moderated_race(db, moderator, race_id)
  if db.statements.count_under(race_id) >= max_statements {
    fail calls.invalid("A race can have at most {max_statements} statements.")
  }

  check_is_new(db, race_id, wording.text)
  save_as_new(edit db, edit tx, race_id, wording)
}

// New words get a new id, so the positions and answers that were given to the old ones don't count.
export mutation update(
  moderator: Staff,
  edit db: State,
  edit tx: Tx,
  race_id: Text,
  statement_id: Text,
  change: Edit<Wording>,
) -> Wording {
  // The statement stays, with its saved text, unless the words differ. Spaces aren't words.
  claim if succeeds {
    (old db).statements.row((race_id, statement_id)) is some(was)
      and db.statements.row((race_id, statement_id))?.text
        == if unicode.words(result.text) == unicode.words(was.text) { some(was.text) } else { none }
  }

  race = access.moderated_race(db, moderator, race_id)
  saved = access.statement(db, race_id, statement_id)
  var wording = change.over(Wording(saved))
  if words.are_the_same(wording.text, saved.text) {
    wording.text = saved.text
    if wording != Wording(saved) and access.needs_admin(tx.role, race) {
      fail calls.forbidden(
        "This race has opened, so an admin is needed to change just a statement's topic or background."
      )
    }

    db.statements.put((race_id, statement_id), wording.to_save())
  } else {
    check_is_new(db, race_id, wording.text, replacing: statement_id)
    save_as_new(edit db, edit tx, race_id, wording)
    retire(edit db, (race_id, statement_id))
  }

  wording
}

export mutation remove(
  moderator: Staff,
  edit db: State,
  race_id: Text,
  seen: Seen<ShownStatement>,
) {
  _ = access.moderated_race(db, moderator, race_id)
  id = seen.value.id
  seen.check_unchanged(ShownStatement { id, wording: Wording(access.statement(db, race_id, id)) })
  retire(edit db, (race_id, id))
}

fn save_as_new(edit db: State, edit tx: Tx, race_id: Str, wording: Wording) {
  key: InRace = (race_id, tx.new_id())
  if db.retired.has(key) { panic("a new id has never been used") }
  db.statements.insert(key, wording.to_save())
}

pub fn retire(edit db: State, key: InRace) {
  db.statements.remove(key)
  db.retired.put(key, ())
}

// A statement that was there twice would count twice.
fn check_is_new(db: State, race_id: Str, text: Str, replacing: Str = "") {
  others = in_race(db, race_id).filter(other => other.id != replacing)
  if others.any(other => words.are_the_same_but_for_case(other.wording.text, text)) {
    fail calls.invalid("This race already has that statement.")
  }
}
