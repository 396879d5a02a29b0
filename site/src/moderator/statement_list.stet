// A race's statements, and the dialogs in which a moderator writes them.
import calls
import editing { Draft }
import icons { Icon }
import widgets/dialog
import /share/words
import /src/profiles { Profile }
import /src/races { ManagedRace }
import /src/statements { ShownStatement, Wording }
import ../layout { Field, LongField }
import ../stances { StatementLine }

pub view StatementList(race: ManagedRace, written: List<ShownStatement>, profiles: List<Profile>) {
  var is_adding = false

  <section tabindex="-1">
    <header>
      <h2>"Statements"</h2>
      <button on.click={@is_adding = true}><Icon name={icons.plus}/>"Add statement"</button>
    </header>
    if written.is_empty() {
      <p class="empty">
        "Write the first statement. The best ones make one proposal, in plain words."
      </p>
    }
    <ul class="list">
      for statement in written {
        <StatementRow race={race} statement={statement} profiles={profiles}/>
      }
    </ul>
    if @is_adding {
      <NewStatement race_id={race.id} on.close={@is_adding = false}/>
    }
  </section>
}

view StatementRow(race: ManagedRace, statement: ShownStatement, profiles: List<Profile>) {
  live text = statement.wording.text
  live decision = calls.deciding_on(statement)
  var is_editing = false

  action remove() {
    skip if running

    detail = "“{@text}” will no longer count in anyone's match."
    if await dialog.confirm(
      "Remove this statement?",
      detail: detail,
      accept: "Remove",
      is_destructive: true,
    ) {
      await Server.statements.remove(race.id, @decision.seen)
    }
  }

  <li>
    <div>
      <StatementLine wording={statement.wording}/>
      <Split statement_id={statement.id} seats={race.details.seats} profiles={profiles}/>
    </div>
    <button class="icon ghost" aria-label="Edit {@text}" on.click={@is_editing = true}>
      <Icon name={icons.pencil}/>
    </button>
    <button class="icon ghost" aria-label="Remove {@text}" on.click={remove()}>
      <Icon name={icons.trash}/>
    </button>
    if @is_editing {
      <StatementEditor race={race} statement={statement} on.close={@is_editing = false}/>
    }
  </li>
}

// How the candidates divide on a statement.
view Split(statement_id: Text, seats: Int, profiles: List<Profile>) {
  stands =
    profiles.flat_map(profile => profile.stands.filter(it => it.statement_id == statement_id))
  agreeing = stands.count(stand => stand.stance is :agree)
  disagreeing = stands.size - agreeing
  when = if seats > 1 { "a voter has an empty seat" } else { "nobody has a point" }

  <small class="tally">
    "{agreeing} for, {disagreeing} against, {profiles.size - stands.size} silent"
    if profiles.size >= 2 and max(agreeing, disagreeing) == profiles.size {
      ". It separates nobody, so it's asked only while {when}."
    }
  </small>
}

view NewStatement(race_id: Text, on.close) {
  var draft = Draft<Wording>.blank()

  <dialog.Dialog aria-label="New statement" on.close={on.close()}>
    <form
      edits={edit @draft}
      key={race_id}
      on.submit={
        await Server.statements.add(race_id, form)
        on.close()
      }
    >
      <h2>"New statement"</h2>
      <WordingFields wording={edit @draft}/>
      <footer>
        <button type="button" on.click={on.close()}>"Cancel"</button>
        <button class="primary">"Add"</button>
      </footer>
    </form>
  </dialog.Dialog>
}

view StatementEditor(race: ManagedRace, statement: ShownStatement, on.close) {
  var draft = Draft.of(statement.wording)

  <dialog.Dialog aria-label="Edit the statement" on.close={on.close()}>
    <form
      edits={edit @draft}
      key={statement.id}
      on.submit={
        await Server.statements.update(race.id, statement.id, form)
        on.close()
      }
    >
      <h2>"Edit the statement"</h2>
      <WordingFields wording={edit @draft}/>
      if not words.are_the_same(@draft.text.text(), statement.wording.text) {
        <p class="alert warning">
          "New words make this a new statement. Candidates and voters will have to answer it again."
        </p>
      } else if race.needs_admin {
        <p class="alert">
          "You can reword this statement. To keep its words and change its topic or background, an admin is needed, since the race has opened."
        </p>
      }
      <footer>
        <button type="button" on.click={on.close()}>"Cancel"</button>
        <button class="primary">"Save"</button>
      </footer>
    </form>
  </dialog.Dialog>
}

view WordingFields(edit wording: Draft<Wording>) {
  <Field label="Topic" value={edit @wording.topic} placeholder="Transit" required/>
  <LongField
    label="Statement"
    value={edit @wording.text}
    placeholder="City buses should be free to ride."
    required
  />
  <LongField
    label="Background (optional)"
    value={edit @wording.background}
    placeholder="Neutral facts that help a voter decide"
  />
}
