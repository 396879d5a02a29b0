// Who is running in a race, and the form that adds someone.
import avatar { Avatar }
import icons { Icon }
import widgets/dialog
import /src/candidates { Entrant }
import /src/profiles { Comparison }
import ../layout { Field }

pub view CandidateList(race_id: Text, running: List<Entrant>, comparison: Comparison) {
  <section tabindex="-1">
    <h2>"Candidates"</h2>
    if running.is_empty() { <p class="empty">"Nobody is running yet."</p> }
    <ul class="list">
      for entrant in running {
        <EntrantRow race_id={race_id} entrant={entrant} comparison={comparison}/>
      }
    </ul>
    <form
      class="card"
      on.submit={
        await Server.candidates.add(race_id, form)
        form.reset()
      }
    >
      <Field label="Name on the ballot" name="name" required autocomplete="off"/>
      <Field label="Email" name="email" type="email" required autocomplete="off"/>
      <small class="muted">
        "They sign in with this address to mark their positions. If it has no account, we'll mail an invitation."
      </small>
      <button>"Add candidate"</button>
    </form>
  </section>
}

view EntrantRow(race_id: Text, entrant: Entrant, comparison: Comparison) {
  live marked = comparison.profiles.first_where(it => it.id == entrant.id)?.stands.size else 0

  action remove() {
    skip if running

    question = "Take {entrant.name} out of this race?"
    detail = "They'll leave every voter's ranking."
    if await dialog.confirm(question, detail: detail, accept: "Remove", is_destructive: true) {
      await Server.candidates.remove(race_id, entrant.id)
    }
  }

  <li>
    <Avatar name={entrant.name}/>
    <div>
      <p class="entrant">
        <strong>{entrant.name}</strong>
        if entrant.is_invited { " " <span class="badge">"Invited"</span> }
      </p>
      <small>{entrant.email}</small>
      <small class="marked">"{@marked} of {comparison.written.size} marked"</small>
    </div>
    <button class="icon ghost" aria-label="Remove {entrant.name}" on.click={remove()}>
      <Icon name={icons.user_minus}/>
    </button>
  </li>
}
