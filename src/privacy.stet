// Proves that other people's answers make no difference to what a user is sent, whatever their
// role. `one` and `other` may differ in any sheets but the user's own. None of this runs.
import server/backend { Staff, User }
import ./account
import ./answers
import ./ballot
import ./head_to_head
import ./positions
import ./profiles
import ./quiz
import ./races
import ./state { State }
import ./statements

type Outcome<T, E> = replied(T) | refused(E)

// A refusal could give an answer away as well as a reply could, so it's compared too.
fn outcome<T, E>(call: fn() -> T fails E) -> Outcome<T, E> {
  :replied(call() catch refusal { return :refused(refusal) })
}

fn are_alike<T, E>(one: State, other: State, ask: fn(State) -> T fails E) -> ProofOnly<Bool> {
  (first, second) = (outcome(() => ask(one)), outcome(() => ask(other)))
  proof_only(identical(first, second))
}

// This has each query that takes a User and the saved data. Add a line for a new one.
pub fn queries_tell_a_user_nothing(
  one: State,
  other: State,
  user: User,
  race_id: Text,
  leader_id: Text,
  rival_id: Text,
) -> ProofOnly<Bool> fails nothing {
  proved require one.differs_only_in_others_answers(other, user)
  claim result

  name = are_alike(one, other, db => account.my_name(user, db))
  own_answers = are_alike(one, other, db => answers.mine(user, db, race_id))
  every_race = are_alike(one, other, db => ballot.list(user, db))
  race = are_alike(one, other, db => ballot.race(user, db, race_id))
  reasons = are_alike(one, other, db => head_to_head.rounds(user, db, race_id, leader_id, rival_id))
  own_positions = are_alike(one, other, db => positions.mine(user, db, race_id))
  comparison = are_alike(one, other, db => profiles.compare(user, db, race_id))
  own_quiz = are_alike(one, other, db => quiz.current(user, db, race_id))
  proof_only(
    name
      and own_answers
      and every_race
      and race
      and reasons
      and own_positions
      and comparison
      and own_quiz
  )
}

// And this has those that take Staff.
pub fn queries_tell_a_moderator_nothing(
  one: State,
  other: State,
  moderator: Staff,
  race_id: Text,
) -> ProofOnly<Bool> fails nothing {
  proved require one.differs_only_in_answers(other)
  claim result

  every_race = are_alike(one, other, db => races.list(moderator, db))
  race = are_alike(one, other, db => races.one(moderator, db, race_id))
  written = are_alike(one, other, db => statements.list(moderator, db, race_id))
  proof_only(every_race and race and written)
}
