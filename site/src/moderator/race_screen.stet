// Where a moderator runs one race.
import calls
import editing { Draft }
import router
import widgets/dialog
import /share/admin_needed
import /src/candidates
import /src/profiles
import /src/races { ManagedRace }
import /src/statements
import ../layout { Field, LongField, Shell }
import ./candidate_list { CandidateList }
import ./races_screen { DetailsNote, RaceBadges }
import ./statement_list { StatementList }

view RaceScreen(race_id: Text) at "/manage/{race_id}" in Shell {
  live race = await Server.races.one(race_id)
  live written = await Server.statements.list(race_id)
  live comparison = await Server.profiles.compare(race_id)
  live running = await Server.candidates.list(race_id)

  <title>"Manage {@race.details.title}"</title>
  <RaceHeader race={@race}/>
  <div class="with-aside">
    <StatementList race={@race} written={@written} profiles={@comparison.profiles}/>
    <CandidateList race={@race} running={@running} comparison={@comparison}/>
  </div>
}

view RaceHeader(race: ManagedRace) {
  live decision = calls.deciding_on(race)
  var is_editing = false

  action delete() {
    skip if running

    detail = "Its statements, the candidates' positions and every voter's answers will be lost."
    if await dialog.confirm(
      "Delete this race?",
      detail: detail,
      accept: "Delete",
      is_destructive: true,
    ) {
      await Server.races.delete(@decision.seen)
      router.replace("/manage")
    }
  }

  <header>
    <hgroup>
      <div class="row"><h1>{race.details.title}</h1><RaceBadges race={race}/></div>
      <p>{race.details.summary}</p>
    </hgroup>
    <div class="row">
      <a class="button ghost" href="/races/{race.id}">"Try the quiz"</a>
      <button class="ghost" on.click={@is_editing = true}>"Edit details"</button>
      if race.is_open {
        <button on.click={await Server.races.set_open(race.id, false)}>"Close to voters"</button>
      } else {
        <button class="ghost" on.click={delete()}>"Delete race"</button>
        <button class="primary" on.click={await Server.races.set_open(race.id, true)}>
          "Open to voters"
        </button>
      }
    </div>
  </header>
  if @is_editing {
    <dialog.Dialog aria-label="Edit the race" on.close={@is_editing = false}>
      if race.needs_admin {
        <AdminIsNeeded on.close={@is_editing = false}/>
      } else {
        <DetailsEditor race={race} on.close={@is_editing = false}/>
      }
    </dialog.Dialog>
  }
}

view AdminIsNeeded(on.close) {
  <div class="stack">
    <h2>"Edit the race"</h2>
    <p class="alert">{admin_needed.to_edit_details}</p>
    <div class="row"><button class="end" on.click={on.close()}>"Close"</button></div>
  </div>
}

view DetailsEditor(race: ManagedRace, on.close) {
  var draft = Draft.of(race.details)

  <form
    edits={edit @draft}
    key={race.id}
    on.submit={
      await Server.races.update(race.id, form)
      on.close()
    }
  >
    <h2>"Edit the race"</h2>
    <Field label="Title" value={edit @draft.title} required/>
    <Field label="Seats" value={edit @draft.seats} inputmode="numeric" required/>
    <LongField label="Summary (optional)" value={edit @draft.summary}/>
    <DetailsNote/>
    <footer>
      <button type="button" on.click={on.close()}>"Cancel"</button>
      <button class="primary">"Save"</button>
    </footer>
  </form>
}
