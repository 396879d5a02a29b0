// These tests break each rule in `State.rules` on purpose. The mutations never do, so nothing else
// would notice if a rule were weakened or removed.
import ./statements

const mayor = Race { title: "Mayor", summary: "" }
const parks = Statement { topic: "Parks", text: "Build a park.", background: "" }

fn sample_state() -> State {
  var db = State {}
  db.races.insert("mayor", mayor)
  db.races.insert("open", Race { ..mayor, is_open: true })
  db.races.insert("closed", Race { ..mayor, was_open: true })
  for id in ["open", "closed"] {
    db.statements.insert((id, "parks"), parks)
    db.candidates.insert((id, "ann"), Candidate { name: "Ann" })
  }

  db.statements.insert(("mayor", "parks"), parks)
  db.retired.insert(("mayor", "roads"), ())
  db.candidates.insert(("mayor", "ann"), Candidate { name: "Ann" })
  db.candidates.insert(("mayor", "bo"), Candidate { name: "Bo" })
  db.platforms.insert(("mayor", "ann"), Platform { introduction: "Hello" })
  db.sheets.insert(("mayor", "vera"), Private("vera", Sheet {}))
  db
}

// Returns whether the rules let this user make this edit to the sample.
fn is_allowed(user_id: Str, role: Role, make_edit: fn(edit State)) -> Bool {
  before = sample_state()
  var after = copy before, tx = saved_state.fake_tx(user_id, Moment.epoch(), role.rank())
  make_edit(edit after)
  saved_state.run_rules(before, after, edit tx)
  tx.broken_rule is none
}

test "only a moderator can set someone else's name" {
  expect is_allowed("ann", :voter, db => db.names.put("ann", "Ann"))
  expect not is_allowed("bo", :voter, db => db.names.put("ann", "Ann"))
  expect is_allowed("bo", :moderator, db => db.names.put("ann", "Ann"))
}

test "only a moderator can change the ballot" {
  (role, may) = each((Role.voter, false), (Role.moderator, true))
  expect is_allowed("mo", role, db => db.races.put("other", mayor)) == may
  expect is_allowed("mo", role, db => db.races.remove("mayor")) == may
  expect is_allowed("mo", role, db => db.statements.put(("mayor", "more"), parks)) == may
  expect is_allowed("mo", role, db => statements.retire(edit db, ("mayor", "parks"))) == may
  expect is_allowed("mo", role, db => db.retired.put(("mayor", "more"), ())) == may
  expect is_allowed("mo", role, db => db.candidates.put(("mayor", "mo"), Candidate { name: "Mo" }))
    == may
  expect is_allowed("mo", role, db => db.candidates.remove(("mayor", "ann"))) == may
}

test "a race never forgets that it has opened" {
  id = each("open", "closed")
  expect not is_allowed("mo", :admin, db => db.races.put(id, mayor))
  expect is_allowed("mo", :moderator, db => db.races.put(id, Race { ..mayor, was_open: true }))
  expect is_allowed("mo", :moderator, db => db.races.remove(id))
}

test "only an admin edits a race that has opened" {
  (id, (role, may)) = (each("open", "closed"), each((Role.moderator, false), (Role.admin, true)))
  opened = Race { ..mayor, is_open: each(false, true), was_open: true }
  edited = each(
    Race { ..opened, title: "King" },
    Race { ..opened, summary: "Vote Ann." },
    Race { ..opened, seats: 2 },
  )
  expect is_allowed("mo", role, db => db.races.put(id, edited)) == may
  expect is_allowed("mo", role, db => db.races.put(id, opened))
  expect is_allowed("mo", role, db => db.races.put("mayor", edited))
}

test "only an admin adds or renames a candidate in a race that has opened" {
  (id, (role, may)) = (each("open", "closed"), each((Role.moderator, false), (Role.admin, true)))
  key: InRace = (id, each("ann", "mo"))
  expect is_allowed("mo", role, db => db.candidates.put(key, Candidate { name: "Bo" })) == may
  expect is_allowed("mo", role, db => db.candidates.remove((id, "ann")))
}

test "a disabled account is never named as a candidate" {
  before = sample_state()
  var after = copy before, tx = saved_state.fake_tx("mo", Moment.epoch(), Role.admin.rank())
  cy = members.add_account(edit tx, "cy@example.com", members.no_password(), database)
  is_disabled = each(false, true)
  if is_disabled {
    members.disable(edit tx, cy.id, members.allowed_by_app(), database)
  }

  after.candidates.put(("mayor", cy.id), Candidate { name: "Cy" })
  saved_state.run_rules(before, after, edit tx)
  expect (tx.broken_rule is not none) == is_disabled
}

test "a statement's words never change" {
  key = ("mayor", "parks")
  expect is_allowed("mo", :admin, db => db.statements.put(key, Statement {
    ..parks,
    topic: "Land",
  }))

  expect not is_allowed("mo", :admin, db => db.statements.put(key, Statement {
    ..parks,
    text: "Close a park.",
  }))
}

test "only an admin edits a statement in a race that has opened" {
  (id, (role, may)) = (each("open", "closed"), each((Role.moderator, false), (Role.admin, true)))
  edited =
    each(Statement { ..parks, topic: "Cars" }, Statement { ..parks, background: "For cars." })
  expect is_allowed("mo", role, db => db.statements.put((id, "parks"), edited)) == may
  expect is_allowed("mo", role, db => db.statements.put(("mayor", "parks"), edited))
  expect is_allowed("mo", role, db => db.statements.put((id, "more"), edited))
  expect is_allowed("mo", role, db => statements.retire(edit db, (id, "parks")))
}

test "a statement's id can't be freed, or saved again once it has gone" {
  parks_key: InRace = ("mayor", "parks")
  gone_key: InRace = ("mayor", "roads")
  expect is_allowed("mo", :admin, db => statements.retire(edit db, parks_key))
  expect not is_allowed("mo", :admin, db => db.statements.remove(parks_key))
  expect not is_allowed("mo", :admin, db => db.statements.put(gone_key, parks))
  expect not is_allowed("mo", :admin, db => db.retired.remove(gone_key))
}

test "only a candidate can change their positions" {
  anns = ("mayor", "ann")
  expect is_allowed("ann", :voter, db => db.platforms.put(anns, Platform {}))
  expect not is_allowed("bo", each(:voter, :admin), db => db.platforms.put(anns, Platform {}))
  expect not is_allowed("mo", :admin, db => db.platforms.remove(anns))
  expect not is_allowed("vera", :voter, db => db.platforms.put(("mayor", "vera"), Platform {}))
}

test "only a voter can change her answers" {
  veras = ("mayor", "vera")
  var sheet = Sheet {}
  sheet.responses["parks"] = :skipped
  expect is_allowed("vera", :voter, db => db.sheets.put(veras, Private("vera", sheet)))
  expect is_allowed("vera", :voter, db => db.sheets.remove(veras))
  expect not is_allowed("vera", :voter, db => db.sheets.put(veras, Private("mo", sheet)))
  expect not is_allowed(
    "mo",
    :admin,
    db => db.sheets.put(veras, Private(each("mo", "vera"), sheet)),
  )
  expect not is_allowed("mo", :admin, db => db.sheets.remove(veras))
}

// Other modules can't build a State or count its sheets, so their tests use these.
pub fn empty_state() -> State { State {} }
pub fn count_sheets(db: State, race_id: Str) -> Int { db.sheets.count_under(race_id) }
