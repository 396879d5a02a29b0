// The first screen, which has a card for each race.
import avatar { Avatar }
import /src/account
import /src/ballot { BallotRace }
import ./layout { Shell }

view BallotScreen() at "/" in Shell {
  live races = await Server.ballot.list()
  live is_moderator = await Server.account.is_moderator()

  <title>"Your ballot"</title>
  <hgroup>
    <h1>"Your ballot"</h1>
    <p>"Pick a race. You'll only be asked what it takes to find your closest candidate."</p>
  </hgroup>
  if @races.is_empty() {
    <div class="empty">
      <p>"No races are open yet. They'll be here once the moderator opens them."</p>
      if @is_moderator { <a class="button primary" href="/manage">"Set up a race"</a> }
    </div>
  }
  <div class="races">
    for race in @races { <RaceCard race={race}/> }
  </div>
}

view RaceCard(race: BallotRace) {
  <article class="card race">
    <div class="row">
      <h2>{race.title}</h2>
      if not race.is_open { <span class="badge">"Closed to voters"</span> }
    </div>
    <p class="muted">{race.summary}</p>
    <ul>
      for nominee in race.nominees {
        <li><Avatar name={nominee.name}/><span class="nominee">{nominee.name}</span></li>
      }
    </ul>
    <div class="row"><a class="button primary" href="/races/{race.id}">"Find your match"</a></div>
  </article>
}
