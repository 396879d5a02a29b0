// What the server saves, and the rules that it follows. Rows are held in memory, and each change is
// synced to a log on disk before the reply is sent.
part changes, sheets

import server/backend { User }
import server/members
import server/private_rows { Private }
import server/saved_state
import server/store
import ./matching/score { Response, Stance }
import ./matching/seats { Seats }
import ./roles { Role }

// A form shows the message that follows each `where`.
pub type UserName = Text
  where not it.is_blank() and it.char_count() <= 100, "Enter a name of up to 100 characters."

pub type Title = Text
  where not it.is_blank() and it.char_count() <= 80, "Enter a title of up to 80 characters."

pub type Topic = Text
  where not it.is_blank() and it.char_count() <= 40, "Enter a topic of up to 40 characters."

pub type StatementText = Text
  where not it.is_blank() and it.char_count() <= 240, "Enter a statement of up to 240 characters."

pub type Paragraph = Text where it.char_count() <= 500, "Keep this to 500 characters."

// One contest on the ballot. Voters see it only while it's open.
pub data Race {
  title: Title,
  summary: Paragraph,
  is_open: Bool = false,
  // Ask `has_opened`, and not this. It's set as a race closes, and a race that was saved before
  // this field was added doesn't have it, so it may be false while the race is open.
  was_open: Bool = false,
  seats: Seats = 1,
}

// `State.rules` says that once this is true of a race, it stays so.
pub fn Race.has_opened(self) -> Bool {
  claim if @is_open { result }

  @is_open or @was_open
}

pub data Statement { topic: Topic, text: StatementText, background: Paragraph }

// `name` is the one on the ballot, which may differ from their account's.
pub data Candidate { name: UserName }

pub data Position { stance: Stance, reason: Paragraph = "" }

// All that a candidate says in one race. It's apart from `Candidate` so that a moderator never has
// to touch it. `positions` is by statement id, and one whose statement has gone is ignored.
pub data Platform { introduction: Paragraph = "", positions: Map<Text, Position> = Map() }

// One voter's responses in one race, by statement id, in the order that she gave them. One whose
// statement has gone is ignored.
pub data Sheet { responses: Map<Text, Response> = Map() }

// A race's id, and then the id of a statement or a user.
pub type InRace = (Text, Text)

pub type State {
  // By user id. Show these to others, and not email addresses.
  pub names: store.Table<Text, UserName> = store.Table(),
  pub races: store.Table<Text, Race> = store.Table(),  // by id
  pub statements: store.Table<InRace, Statement> = store.Table(),
  // The ids of statements that have gone. Positions, answers and open screens may still name them.
  pub retired: store.Table<InRace, ()> = store.Table(),
  pub candidates: store.Table<InRace, Candidate> = store.Table(),
  pub platforms: store.Table<InRace, Platform> = store.Table(),
  sheets: store.Table<InRace, Private<Sheet>> = store.Table(),  // Keep this private (sheets.stet).
}

pub State is store.Tables

// A candidate's saved stance on a statement. It's none if they're silent, or aren't running.
pub spec fn State.saved_stance(
  self,
  race_id: Str,
  candidate_id: Str,
  statement_id: Str,
) -> Stance? {
  if @candidates.row((race_id, candidate_id)) is none { return none }
  @platforms.row((race_id, candidate_id))?.positions.get(statement_id)?.stance
}

// The reason that's saved with a candidate's stance. It's empty if they gave none.
pub spec fn State.saved_reason(self, race_id: Str, candidate_id: Str, statement_id: Str) -> Text {
  @platforms.row((race_id, candidate_id))?.positions.get(statement_id)?.reason else ""
}

// What a statement has earned a candidate, by the saved rows alone. This is the scoring rule
// written out afresh, so keep it apart from the code in matching/.
pub spec fn State.saved_points(
  self,
  user: User,
  race_id: Str,
  candidate_id: Str,
  statement_id: Str,
) -> Int {
  :answered(answer) = @saved_response(user, race_id, statement_id) else return 0
  stance = @saved_stance(race_id, candidate_id, statement_id) else return 0
  if stance != answer.stance { 0 } else if answer.is_double { 2 } else { 1 }
}

pub spec fn State.differs_only_in_races(self, other: State) -> Bool {
  identical(other, State { ..self, races: other.races })
}

// The statement has these words, or else has gone for good.
spec fn State.has_no_words_but(self, key: InRace, words: Str) -> Bool {
  if @statements.row(key) is some(saved) {
    saved.text == words
  } else {
    @retired.row(key) is not none
  }
}

pub const database = saved_state.Database<State>.new()

// Users sign in with an email address that they've shown is theirs. Their session is in a cookie.
pub const store_options: saved_state.Options = saved_state.Options {
  members: members.Options {
    token_transport: :cookie,
    names: :confirmed_emails,
    // So that an admin who leaves can be removed by another.
    top_role: Role.admin.rank(),
  },
}

pub State is saved_state.Stored {
  keeps_members = true
  keeps_jobs = true
  staff_role = Role.moderator.rank()  // The lowest rank for an export that takes `Staff`.

  // This runs after every change, whichever mutation, job or sign-up made it. If a rule is broken,
  // nothing is saved. Each `proved require` has `stet prove` show that no mutation breaks its rule,
  // which works only in this function. changes.stet says what each rule looks at.
  fn rules(before: State, after: State, edit tx: saved_state.Tx) {
    // A new table won't compile until it's listed here, so that its rules aren't forgotten.
    State {
      names: _,
      races: _,
      statements: _,
      retired: _,
      candidates: _,
      platforms: _,
      sheets: _,
    } = after

    is_moderator = tx.role >= Role.moderator.rank()
    is_admin = tx.role >= Role.admin.rank()

    // ## What's a user's own
    tx.guard_rule(
      "only a moderator can set someone else's name",
      is_moderator or sets_only_own_name(before, after, tx.user_id),
    )

    kept_platforms = tx.keeps_rule(
      "only a candidate can change their positions",
      changes_only_own_platform(before, after, tx.user_id),
    )
    proved require kept_platforms

    kept_sheets = tx.keeps_rule(
      "only a voter can change her answers",
      changes_only_own_sheet(before, after, tx.user_id),
    )
    proved require kept_sheets

    // ## Any race
    kept_ballot = tx.keeps_rule(
      "only a moderator can change the ballot",
      is_moderator or leaves_the_ballot_alone(before, after),
    )
    proved require kept_ballot

    // This one is only checked, since the prover doesn't follow the accounts through a nomination.
    tx.guard_rule(
      "a disabled account is never named as a candidate",
      names_no_disabled_account(before, after, tx),
    )

    // ## A race that has opened
    kept_opened =
      tx.keeps_rule("a race never forgets that it has opened", forgets_no_opening(before, after))
    proved require kept_opened

    kept_details = tx.keeps_rule(
      "only an admin edits a race that has opened",
      is_admin or edits_no_opened_race(before, after),
    )
    proved require kept_details

    kept_candidates = tx.keeps_rule(
      "only an admin names a candidate in an opened race",
      is_admin or names_no_late_candidate(before, after),
    )
    proved require kept_candidates

    kept_topics_and_backgrounds = tx.keeps_rule(
      "only an admin edits a statement in an opened race",
      is_admin or edits_no_statement_late(before, after),
    )
    proved require kept_topics_and_backgrounds

    // ## A statement's words
    kept_words =
      tx.keeps_rule("a statement's words never change", rewords_nothing_in_place(before, after))
    proved require kept_words

    kept_ids = tx.keeps_rule("a statement's id is never used again", reuses_no_id(before, after))
    proved require kept_ids

    // So once an id has had some words, it has no others after any number of changes. The `if`
    // leaves out state.tests, which breaks the rules on purpose. No mutation skips its proof.
    if not tx.skips_proof {
      proved require every key: InRace {
        every words: Text {
          not before.has_no_words_but(key, words) or after.has_no_words_but(key, words)
        }
      }
    }
  }
}
