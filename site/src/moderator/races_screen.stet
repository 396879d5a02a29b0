// The moderator's list of races.
import router
import /src/races { ManagedRace }
import ../layout { Field, LongField, Shell }

view RacesScreen() at "/manage" in Shell {
  live all_races = await Server.races.list()

  <title>"Manage races"</title>
  <hgroup>
    <h1>"Manage races"</h1>
    <p>
      "Write the statements, name the candidates, and open the race once they've had their say."
    </p>
  </hgroup>
  <div class="with-aside">
    <section>
      <h2>"Races"</h2>
      if @all_races.is_empty() {
        <p class="empty">"There are no races yet. Add the first one."</p>
      }
      <ul class="list">
        for race in @all_races {
          <li>
            <div>
              <a href="/manage/{race.id}"><strong>{race.details.title}</strong></a>
              <small>{race.details.summary}</small>
            </div>
            <RaceBadges race={race}/>
          </li>
        }
      </ul>
    </section>
    <section>
      <h2>"New race"</h2>
      <form
        on.submit={
          id = await Server.races.add(form)
          router.push("/manage/{id}")
        }
      >
        <Field label="Title" name="title" placeholder="Mayor" required/>
        <Field label="Seats" name="seats" value="1" inputmode="numeric" required/>
        <LongField
          label="Summary (optional)"
          name="summary"
          placeholder="What the office does, and when the vote is"
        />
        <DetailsNote/>
        <button class="primary">"Add race"</button>
      </form>
    </section>
  </div>
}

pub view DetailsNote() {
  <small class="muted">"Once the race has opened, only an admin can change these."</small>
}

pub view RaceBadges(race: ManagedRace) {
  if race.details.seats > 1 { <span class="badge">"{race.details.seats} seats"</span> }
  <span class="badge" class.success={race.is_open}>
    if race.is_open { "Open" } else { "Closed" }
  </span>
}
