// How a moderator says who is running in a race.
import calls
import text_search
import server/backend { After, Staff, Tx }
import server/members
import server/password_reset
import /share/admin_needed
import /share/words
import ./access
import ./account_mail
import ./state { database, Candidate, State, UserName }

// This bounds the work behind each answer, for which candidates are compared in pairs.
const max_candidates = 30

pub data Entrant { key id: Text, name: Text, email: Text, is_invited: Bool }

pub data Nominee { key id: Text, name: Text }

// Gives them in the order of their names. Call this only once the user has been let into the race.
pub fn in_race(db: State, race_id: Str) -> List<Nominee> {
  claim are_all_in(result, db, race_id)

  rows = db.candidates.all().under(race_id).to_list()
  nominees = rows.map(((key, saved)) => Nominee { id: key.1, name: saved.name })
  prove are_all_in(nominees, db, race_id)
  nominees.sorted_by(nominee => text_search.fold(nominee.name))
}

// The list has each of the race's candidates once, under their own name, and nobody else.
pub spec fn are_all_in(nominees: [Nominee], db: State, race_id: Str) -> Bool {
  (every nominee in nominees {
    db.candidates.row((race_id, nominee.id))?.name == nominee.name
  })
    and (every id: Text {
      db.candidates.row((race_id, id)) is none or any nominee in nominees { nominee.id == id }
    })
    and nominees.all_distinct(it => it.id)
}

export query list(moderator: Staff, race_id: Text) -> List<Entrant> {
  db = database.state()
  _ = access.moderated_race(db, moderator, race_id)
  in_race(db, race_id).map((Nominee { id, name }) => {
    member = database.members().get(id)
    Entrant { id, name, email: member?.name else "", is_invited: member?.invited == true }
  })
}

// Whether mail can be sent comes from a port, which a transaction can't use. So this returns
// `After`, and Nomination's `save` is the transaction.
export mutation add(_: Staff, race_id: Text, name: UserName, email: Text) -> After<Nomination, ()> {
  After(Nomination { race_id, name, email, can_invite: account_mail.can_send() })
}

data Nomination { race_id: Text, name: UserName, email: Text, can_invite: Bool }

Nomination is backend.Change {
  fn save(self, moderator: Staff, edit db: State, edit tx: Tx) {
    if access.needs_admin(tx.role, access.moderated_race(db, moderator, @race_id)) {
      fail calls.forbidden(admin_needed.to_add_a_candidate)
    }

    check_has_room(db, @race_id)
    check_name_is_new(db, @race_id, @name)
    user_id = match tx.members.by_name(@email) {
      some(member) if member.disabled => fail calls.invalid(
        "That account is disabled. Enable it before you name them as a candidate.",
        field: "email",
      )
      some(member) => @remind(member, moderator, edit tx)
      none => @invite(moderator, edit db, edit tx)
    }

    if db.candidates.has((@race_id, user_id)) {
      fail calls.invalid("They're already in this race.", field: "email")
    }

    db.candidates.insert((@race_id, user_id), Candidate { name: @name })
  }
}

// Mails an invitee a new link, since their last may have expired. Returns the account's id.
fn Nomination.remind(self, member: members.Member, moderator: Staff, edit tx: Tx) -> Text {
  if member.invited and @can_invite and access.outranks(moderator, member.role) {
    _ = password_reset.invite(edit tx, @email, members.as_staff(moderator), database)
  }

  member.id
}

// Returns the new account's id.
fn Nomination.invite(self, moderator: Staff, edit db: State, edit tx: Tx) -> Text {
  if not @can_invite {
    fail calls.forbidden("They have no account, and this site can't send email yet.")
  }

  member = password_reset.invite(edit tx, @email, members.as_staff(moderator), database)
  db.names.put(member.id, @name)
  member.id
}

fn check_has_room(db: State, race_id: Str) {
  if db.candidates.count_under(race_id) >= max_candidates {
    fail calls.invalid("A race can have at most {max_candidates} candidates.")
  }
}

fn check_name_is_new(db: State, race_id: Str, name: Str) {
  others = db.candidates.all().under(race_id).values()
  if others.any(other => words.are_the_same_but_for_case(other.name, name)) {
    fail calls.invalid(
      "Another candidate has that name. Add an initial to tell them apart.",
      field: "name",
    )
  }
}

// An entry is never edited, so a screen that's out of date can't mislead anyone about which it is.
export mutation remove(moderator: Staff, edit db: State, race_id: Text, user_id: Text) {
  _ = access.moderated_race(db, moderator, race_id)
  db.candidates.remove((race_id, user_id))
}
