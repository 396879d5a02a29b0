// What `State.rules` asks about a change, in the same order. Each function reads just the rows that
// differ between `before` and `after`. A row is none before it's added, and after it's removed.
part of state

// ## What's a user's own

fn sets_only_own_name(before: State, after: State, user_id: Str) -> Bool {
  after.names.all_changes(before.names, (named_id, _, _) => named_id == user_id)
}

// Anyone's may go with its race.
fn changes_only_own_platform(before: State, after: State, user_id: Str) -> Bool {
  after.platforms.all_changes(before.platforms, (key, _, now) => {
    (key.1 == user_id and after.candidates.has(key)) or (now is none and not after.races.has(key.0))
  })
}

// Anyone's may go with its race.
fn changes_only_own_sheet(before: State, after: State, user_id: Str) -> Bool {
  after.sheets.all_changes(before.sheets, (key, _, now) => match now {
    some(sheet) => key.1 == user_id and sheet.owner == user_id
    none => key.1 == user_id or not after.races.has(key.0)
  })
}

// ## Any race

fn leaves_the_ballot_alone(before: State, after: State) -> Bool {
  after.races.all_changes(before.races, (_, _, _) => false)
    and after.statements.all_changes(before.statements, (_, _, _) => false)
    and after.retired.all_changes(before.retired, (_, _, _) => false)
    and after.candidates.all_changes(before.candidates, (_, _, _) => false)
}

fn names_no_disabled_account(before: State, after: State, tx: saved_state.Tx) -> Bool {
  after.candidates.all_changes(before.candidates, (key, _, now) => {
    now is none or tx.members.get(key.1)?.disabled != true
  })
}

// ## A race that has opened

// Otherwise a moderator could get round the next three by closing the race.
fn forgets_no_opening(before: State, after: State) -> Bool {
  after.races.all_changes(before.races, (_, was, now) => {
    was?.has_opened() != true or now?.has_opened() != false
  })
}

// It may open or close one. This compares whole rows, so it covers any field that a race is given
// later.
fn edits_no_opened_race(before: State, after: State) -> Bool {
  after.races.all_changes(before.races, (_, was, now) => match (was, now) {
    (some(saved), some(race)) if saved.has_opened() => race
      == Race { ..saved, is_open: race.is_open, was_open: race.was_open }
    else => true
  })
}

// Renaming one counts too.
fn names_no_late_candidate(before: State, after: State) -> Bool {
  after.candidates.all_changes(before.candidates, (key, _, now) => {
    now is none or after.races.get(key.0)?.has_opened() == false
  })
}

// It may add or remove one. This compares whole rows, so it covers any field that a statement is
// given later.
fn edits_no_statement_late(before: State, after: State) -> Bool {
  after.statements.all_changes(before.statements, (key, was, now) => {
    was is none or now is none or was == now or after.races.get(key.0)?.has_opened() == false
  })
}

// ## A statement's words

fn rewords_nothing_in_place(before: State, after: State) -> Bool {
  after.statements.all_changes(before.statements, (_, was, now) => {
    was is none or now is none or was?.text == now?.text
  })
}

// A rule sees one change at a time. This stops an id from coming back in a later one.
fn reuses_no_id(before: State, after: State) -> Bool {
  after.retired.all_old_rows(before.retired, _ => false)
    and after.statements.all_changes(before.statements, (key, was, now) => {
      (now is not none or after.retired.has(key))
        and (was is not none or not before.retired.has(key))
    })
}
