// Goes around the screens of one race.
import router
import /src/ballot
import ./layout { Shell }

pub view RaceLayout(race_id: Text, children: view()) at "/races/{race_id}" in Shell {
  live race = await Server.ballot.race(race_id)
  live part: Text = router.segments().get(2) else ""

  <title>{@race.title}</title>
  <div class="race-head">
    <div class="row">
      <h1>{@race.title}</h1>
      <VoteFor seats={@race.seats}/>
      if not @race.is_open { <span class="badge">"Closed to voters"</span> }
    </div>
    <nav aria-label="This race">
      <a href="/races/{race_id}" aria-current={if @part == "" { "page" }}>
        "Quiz"
      </a>
      <a href="/races/{race_id}/answers" aria-current={if @part == "answers" { "page" }}>
        "Your answers"
      </a>
      <a href="/races/{race_id}/candidates" aria-current={if @part == "candidates" { "page" }}>
        "Candidates"
      </a>
      if @race.is_running {
        <a href="/races/{race_id}/positions" aria-current={if @part == "positions" { "page" }}>
          "Your positions"
        </a>
      }
    </nav>
  </div>
  children()
}

pub view VoteFor(seats: Int) {
  if seats > 1 {
    <span class="badge primary vote-for">"Vote for up to {seats}"</span>
  }
}
