// What the server saves, and the rules that it follows. Rows are held in memory, and each change is
// synced to a log on disk before the reply is sent.
part sheets

import server/backend { User }
import server/members
import server/private_rows { Private }
import server/saved_state
import server/store
import ./matching/score { Response, Stance }
import ./matching/seats { Seats }
import ./roles { Role }

// A form shows the message that follows each `where`.
pub type UserName = Text
  where not it.is_blank() and it.char_count() <= 100, "Enter a name of up to 100 characters."

pub type Title = Text
  where not it.is_blank() and it.char_count() <= 80, "Enter a title of up to 80 characters."

pub type Topic = Text
  where not it.is_blank() and it.char_count() <= 40, "Enter a topic of up to 40 characters."

pub type StatementText = Text
  where not it.is_blank() and it.char_count() <= 240, "Enter a statement of up to 240 characters."

pub type Paragraph = Text where it.char_count() <= 500, "Keep this to 500 characters."

// One contest on the ballot. Voters see it only while it's open.
pub data Race {
  title: Title,
  summary: Paragraph,
  is_open: Bool = false,
  // Ask `has_opened`, since this may be false while the race is open.
  was_open: Bool = false,
  seats: Seats = 1,
}

// `State.rules` says that once this is true of a race, it stays so.
pub fn Race.has_opened(self) -> Bool {
  claim if @is_open { result }

  @is_open or @was_open
}

pub data Statement { topic: Topic, text: StatementText, background: Paragraph }

// `name` is the one on the ballot, which may differ from their account's.
pub data Candidate { name: UserName }

pub data Position { stance: Stance, reason: Paragraph = "" }

// All that a candidate says in one race. It's apart from `Candidate` so that a moderator never has
// to touch it. `positions` is by statement id, and one whose statement has gone is ignored.
pub data Platform { introduction: Paragraph = "", positions: Map<Text, Position> = Map() }

// One voter's responses in one race, by statement id, in the order that she gave them. One whose
// statement has gone is ignored.
pub data Sheet { responses: Map<Text, Response> = Map() }

// A race's id, and then the id of a statement or a user.
pub type InRace = (Text, Text)

pub type State {
  // By user id. Show these to others, and not email addresses.
  pub names: store.Table<Text, UserName> = store.Table(),
  pub races: store.Table<Text, Race> = store.Table(),  // by id
  pub statements: store.Table<InRace, Statement> = store.Table(),
  // The ids of statements that have gone. Positions, answers and open screens may still name them.
  pub retired: store.Table<InRace, ()> = store.Table(),
  pub candidates: store.Table<InRace, Candidate> = store.Table(),
  pub platforms: store.Table<InRace, Platform> = store.Table(),
  sheets: store.Table<InRace, Private<Sheet>> = store.Table(),  // Keep this private (sheets.stet).
}

pub State is store.Tables

// A candidate's saved stance on a statement. It's none if they're silent, or aren't running.
pub spec fn State.saved_stance(
  self,
  race_id: Str,
  candidate_id: Str,
  statement_id: Str,
) -> Stance? {
  if @candidates.row((race_id, candidate_id)) is none { return none }
  @platforms.row((race_id, candidate_id))?.positions.get(statement_id)?.stance
}

// The reason that's saved with a candidate's stance. It's empty if they gave none.
pub spec fn State.saved_reason(self, race_id: Str, candidate_id: Str, statement_id: Str) -> Text {
  @platforms.row((race_id, candidate_id))?.positions.get(statement_id)?.reason else ""
}

// What a statement has earned a candidate, by the saved rows alone. This is the scoring rule
// written out afresh, so keep it apart from the code in matching/.
pub spec fn State.saved_points(
  self,
  user: User,
  race_id: Str,
  candidate_id: Str,
  statement_id: Str,
) -> Int {
  :answered(answer) = @saved_response(user, race_id, statement_id) else return 0
  stance = @saved_stance(race_id, candidate_id, statement_id) else return 0
  if stance != answer.stance { 0 } else if answer.is_double { 2 } else { 1 }
}

pub spec fn State.differs_only_in_races(self, other: State) -> Bool {
  identical(other, State { ..self, races: other.races })
}

// The statement has these words, or else has gone for good.
spec fn State.has_no_words_but(self, key: InRace, words: Str) -> Bool {
  if @statements.row(key) is some(saved) {
    saved.text == words
  } else {
    @retired.row(key) is not none
  }
}

pub const database = saved_state.Database<State>.new()

// Users sign in with an email address that they've shown is theirs. Their session is in a cookie.
pub const store_options: saved_state.Options = saved_state.Options {
  members: members.Options {
    token_transport: :cookie,
    names: :confirmed_emails,
    // So that an admin who leaves can be removed by another.
    top_role: Role.admin.rank(),
  },
}

pub State is saved_state.Stored {
  keeps_members = true
  keeps_jobs = true
  staff_role = Role.moderator.rank()  // The lowest rank for an export that takes `Staff`.

  // This runs after every change, whichever mutation, job or sign-up made it. If a rule is broken,
  // nothing is saved. Each `proved require` has `stet prove` show that no mutation breaks its rule.
  fn rules(before: State, after: State, edit tx: saved_state.Tx) {
    State { names, races, statements, retired, candidates, platforms, sheets } = after
    is_moderator = tx.role >= Role.moderator.rank()
    is_admin = tx.role >= Role.admin.rank()

    only_own_name = names.all_changes(before.names, (user_id, _, _) => user_id == tx.user_id)
    tx.guard_rule("only a moderator can set someone else's name", only_own_name or is_moderator)

    same_ballot = races.all_changes(before.races, (_, _, _) => false)
      and statements.all_changes(before.statements, (_, _, _) => false)
      and retired.all_changes(before.retired, (_, _, _) => false)
      and candidates.all_changes(before.candidates, (_, _, _) => false)
    kept_ballot =
      tx.keeps_rule("only a moderator can change the ballot", is_moderator or same_ballot)
    proved require kept_ballot

    stays_opened = races.all_changes(before.races, (_, was, now) => {
      was?.has_opened() != true or now?.has_opened() != false
    })

    kept_opened = tx.keeps_rule("a race never forgets that it has opened", stays_opened)
    proved require kept_opened

    // This compares whole rows, so it covers any field that a race is given later.
    only_opens_or_closes = races.all_changes(before.races, (_, was, now) => match (was, now) {
      (some(saved), some(race)) if saved.has_opened() => race
        == Race { ..saved, is_open: race.is_open, was_open: race.was_open }
      else => true
    })

    kept_details =
      tx.keeps_rule("only an admin edits a race that has opened", is_admin or only_opens_or_closes)
    proved require kept_details

    no_late_names = candidates.all_changes(before.candidates, (key, _, now) => {
      now is none or races.get(key.0)?.has_opened() == false
    })

    kept_names =
      tx.keeps_rule("only an admin names a candidate in an opened race", is_admin or no_late_names)
    proved require kept_names

    // This one is only checked, since the prover doesn't follow the accounts through a nomination.
    can_sign_in = candidates.all_changes(before.candidates, (key, _, now) => {
      now is none or tx.members.get(key.1)?.disabled != true
    })

    tx.guard_rule("a disabled account is never named as a candidate", can_sign_in)

    same_words = statements.all_changes(before.statements, (_, was, now) => {
      was is none or now is none or was?.text == now?.text
    })

    kept_words = tx.keeps_rule("a statement's words never change", same_words)
    proved require kept_words

    // This compares whole rows, so it covers any field that a statement is given later.
    no_late_edits = statements.all_changes(before.statements, (key, was, now) => {
      was is none or now is none or was == now or races.get(key.0)?.has_opened() == false
    })

    kept_meaning =
      tx.keeps_rule("only an admin edits a statement in an opened race", is_admin or no_late_edits)
    proved require kept_meaning

    // The rules above see one change at a time. This stops an id from coming back in a later one.
    ids_are_used_once = retired.all_old_rows(before.retired, _ => false)
      and statements.all_changes(before.statements, (key, was, now) => {
        (now is not none or retired.has(key)) and (was is not none or not before.retired.has(key))
      })

    kept_ids = tx.keeps_rule("a statement's id is never used again", ids_are_used_once)
    proved require kept_ids

    // So once an id has had some words, it has no others after any number of changes.
    if not tx.skips_proof {
      proved require every key: InRace {
        every words: Text {
          not before.has_no_words_but(key, words) or after.has_no_words_but(key, words)
        }
      }
    }

    only_own_platform = platforms.all_changes(before.platforms, (key, _, now) => {
      (key.1 == tx.user_id and candidates.has(key)) or (now is none and not races.has(key.0))
    })

    kept_platforms = tx.keeps_rule("only a candidate can change their positions", only_own_platform)
    proved require kept_platforms

    only_own_sheet = sheets.all_changes(before.sheets, (key, _, now) => match now {
      some(sheet) => key.1 == tx.user_id and sheet.owner == tx.user_id
      none => key.1 == tx.user_id or not races.has(key.0)
    })

    kept_sheets = tx.keeps_rule("only a voter can change her answers", only_own_sheet)
    proved require kept_sheets
  }
}
