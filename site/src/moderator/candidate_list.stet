// Who is running in a race, and the form that adds someone.
import avatar { Avatar }
import icons { Icon }
import widgets/dialog
import /share/admin_needed
import /src/candidates { Entrant }
import /src/profiles { Comparison }
import /src/races { ManagedRace }
import ../layout { Field }

pub view CandidateList(race: ManagedRace, running: List<Entrant>, comparison: Comparison) {
  <section tabindex="-1">
    <h2>"Candidates"</h2>
    if running.is_empty() { <p class="empty">"Nobody is running yet."</p> }
    <ul class="list">
      for entrant in running {
        <EntrantRow race={race} entrant={entrant} comparison={comparison}/>
      }
    </ul>
    if race.needs_admin {
      <p class="alert">{admin_needed.to_add_a_candidate}</p>
    } else {
      <NewCandidate race_id={race.id}/>
    }
  </section>
}

view NewCandidate(race_id: Text) {
  <form
    class="card"
    on.submit={
      await Server.candidates.add(race_id, form)
      form.reset()
    }
  >
    <Field label="Name on the ballot" name="name" required autocomplete="off"/>
    <Field label="Email" name="email" type="email" required autocomplete="off"/>
    <small class="muted">
      "They sign in with this address to mark their positions. If it has no account, we'll mail an invitation."
    </small>
    <button>"Add candidate"</button>
  </form>
}

view EntrantRow(race: ManagedRace, entrant: Entrant, comparison: Comparison) {
  live marked = comparison.profiles.first_where(it => it.id == entrant.id)?.stands.size else 0

  action remove() {
    skip if running

    question = "Take {entrant.name} out of this race?"
    detail = if race.needs_admin {
      "They'll leave every voter's ranking, and only an admin can put them back."
    } else {
      "They'll leave every voter's ranking."
    }

    if await dialog.confirm(question, detail: detail, accept: "Remove", is_destructive: true) {
      await Server.candidates.remove(race.id, entrant.id)
    }
  }

  <li>
    <Avatar name={entrant.name}/>
    <div>
      <p class="entrant">
        <strong>{entrant.name}</strong>
        if entrant.is_invited { " " <span class="badge">"Invited"</span> }
      </p>
      <small>{entrant.email}</small>
      <small class="marked">"{@marked} of {comparison.written.size} marked"</small>
    </div>
    <button class="icon ghost" aria-label="Remove {entrant.name}" on.click={remove()}>
      <Icon name={icons.user_minus}/>
    </button>
  </li>
}
