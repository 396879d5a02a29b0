// The only code that can reach the table of voters' sheets, apart from its rule in changes.stet. It
// gives a user her own, and nothing about anyone else's, so no export can count them or tell
// whether somebody has one.
part of state

// Call this only once the user has been let into the race.
pub fn State.sheet(self, user: User, race_id: Str) -> Sheet {
  claim identical(result, @saved_sheet(user, race_id))

  stored = @sheets.get((race_id, user.id)) else return Sheet {}
  open_sheet(user, stored) else panic("a sheet is saved under its owner's id")
}

pub fn State.save_sheet(edit self, user: User, race_id: Str, take sheet: Sheet) {
  @sheets.put((race_id, user.id), Private(user.id, sheet))
}

pub fn State.erase_sheet(edit self, user: User, race_id: Str) { @sheets.remove((race_id, user.id)) }

// `State.rules` allows this only if the race is being deleted.
pub fn State.erase_every_sheet(edit self, race_id: Str) {
  for key in @sheets.all().under(race_id).keys() { @sheets.remove(key) }
}

// This is the only way into a sheet, as main.stet claims, and no role gets an exception.
pub fn open_sheet(user: User, stored: Private<Sheet>) -> read Sheet? {
  from stored

  claim (result is not none) == (stored.owner == user.id)

  stored.read(private_rows.read_as(user.id))
}

// What's saved for this voter in this race, which is an empty sheet until she responds.
pub spec fn State.saved_sheet(self, user: User, race_id: Str) -> Sheet {
  stored = @sheets.row((race_id, user.id)) else return Sheet {}
  open_sheet(user, stored) else Sheet {}
}

pub spec fn State.saved_response(self, user: User, race_id: Str, statement_id: Str) -> Response {
  @saved_sheet(user, race_id).responses.get(statement_id) else :unasked
}

// The statement that she last answered or skipped, of those that the race still has.
pub spec fn State.saved_latest_id(self, user: User, race_id: Str) -> Text? {
  responded_ids = @saved_sheet(user, race_id).responses.keys()
  responded_ids.last_where(id => @statements.row((race_id, id)) is not none)
}

pub spec fn State.differs_only_in_answers(self, other: State) -> Bool {
  identical(other, State { ..self, sheets: other.sheets })
}

pub spec fn State.differs_only_in_others_answers(self, other: State, user: User) -> Bool {
  @differs_only_in_answers(other) and every race_id: Text {
    identical(@sheets.row((race_id, user.id)), other.sheets.row((race_id, user.id)))
  }
}
