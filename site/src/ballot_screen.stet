// The first screen, which has a card for each race.
import avatar { Avatar }
import /src/account
import /src/ballot { BallotRace }
import /src/positions
import /src/quiz { Quiz }
import ./layout { Shell }
import ./race_layout { VoteFor }
import ./voter/outcome { VerdictBadge }
import ./voter/result { headline }
import ./voter/slate { Slate }

view BallotScreen() at "/" in Shell {
  live races = await Server.ballot.list()
  live is_moderator = await Server.account.is_moderator()
  live sought = if @races.any(race => race.seats > 1) { "candidates" } else { "candidate" }

  <title>"Your ballot"</title>
  <hgroup>
    <h1>"Your ballot"</h1>
    <p>"Pick a race. You'll only be asked what it takes to find your closest {@sought}."</p>
  </hgroup>
  if @races.is_empty() {
    <div class="empty">
      <p>"No races are open yet. They'll be here once the moderator opens them."</p>
      if @is_moderator { <a class="button primary" href="/manage">"Set up a race"</a> }
    </div>
  }
  <div class="races">
    for race in @races { <RaceCard race={race}/> }
  </div>
}

view RaceCard(race: BallotRace) {
  <div class="card stack race">
    <div class="row">
      <h2>{race.title}</h2>
      <VoteFor seats={race.seats}/>
      if not race.is_open { <span class="badge">"Closed to voters"</span> }
    </div>
    <p class="muted">{race.summary}</p>
    <ul class.several-seats={race.seats > 1}>
      for nominee in race.nominees {
        <li><Avatar name={nominee.name}/><span class="nominee">{nominee.name}</span></li>
      }
    </ul>
    if race.is_running { <OwnCampaign race_id={race.id}/> }
    <Progress race_id={race.id}/>
  </div>
}

view OwnCampaign(race_id: Text) {
  live loaded = Server.positions.mine(race_id)

  platform = @loaded else return
  unmarked = platform.positions.count(position => position.stance is none)

  <div class="alert" class.warning={unmarked > 0}>
    <p>
      "You're running in this race. "
      if unmarked > 0 {
        "You have no position on {unmarked.with_noun("statement", "statements")}. "
      }
      <a href="/races/{race_id}/positions">"Edit your positions"</a>
    </p>
  </div>
}

view Progress(race_id: Text) {
  live loaded = Server.quiz.current(race_id)

  <div class="row progress">
    match @loaded {
      some(current) if current.latest_id is none => <a
        class="button primary"
        href="/races/{race_id}"
      >
        if current.seats > 1 { "Find your matches" } else { "Find your match" }
      </a>
      some(current) if current.verdict is :undecided => {
        if current.so_far is not none {
          <div class="stack so-far"><BriefOutcome current={current}/></div>
        }
        <p>"{current.answered} answered so far"</p>
        <a class="button primary" href="/races/{race_id}">"Continue"</a>
      }
      some(current) => {
        <BriefOutcome current={current}/>
        <a class="button" href="/races/{race_id}">"See why"</a>
      }
      none => {}
    }
  </div>
}

view BriefOutcome(current: Quiz) {
  <p><VerdictBadge current={current}/>" " <strong>{headline(current)}</strong></p>
  if current.seats > 1 { <Slate current={current}/> }
}
