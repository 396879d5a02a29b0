// What decided a result: two candidates side by side, one answer at a time. With one seat, the
// first of them is always the leader.
import icons { Icon }
import widgets/tabs
import /src/head_to_head { Round, Side }
import /src/ranking { Standing }
import ../stances { StanceIcon, StatementLine }

pub view Reasons(race_id: Text, seats: Int, standings: List<Standing>) {
  if standings.size < 2 { return }

  <section class="stack reasons">
    <h2>"What decided it"</h2>
    if seats > 1 {
      <AnyTwo race_id={race_id} seats={seats} standings={standings}/>
    } else {
      <AgainstLeader race_id={race_id} standings={standings}/>
    }
  </section>
}

view AgainstLeader(race_id: Text, standings: List<Standing>) {
  var chosen_id = ""

  [leader, runner_up, ..] = standings else return
  rival = standings[1..].first_where(it => it.id == @chosen_id) else runner_up

  <tabs.Tabs
    id="rivals"
    aria-label="Compare {leader.name} with"
    items={standings[1..]}
    selected={rival}
    on.select={@chosen_id = value.id}
  >
    view label(other) { "vs. {other.name}" }
  </tabs.Tabs>
  <tabs.Panel id="rivals" class="stack">
    <HeadToHead race_id={race_id} leader={leader} rival={rival}/>
  </tabs.Panel>
}

// Until she chooses, or if one whom she chose has left, this has the rows on either side of the
// last seat.
view AnyTwo(race_id: Text, seats: Int, standings: List<Standing>) {
  var chosen_ids: List<Text> = []

  chosen = @chosen_ids.filter_map(id => standings.first_where(it => it.id == id))
  around_last_seat = standings[max(0, min(seats - 1, standings.size - 2))..]
  [first, second, ..] = (if chosen.size == 2 { chosen[..] } else { around_last_seat }) else return

  // Choosing the one who is on the other side swaps them.
  <div class="pair">
    <CandidatePicker
      label="Compare"
      standings={standings}
      chosen_id={first.id}
      on.pick={@chosen_ids = [value, if value == second.id { first.id } else { second.id }]}
    />
    <CandidatePicker
      label="With"
      standings={standings}
      chosen_id={second.id}
      on.pick={@chosen_ids = [if value == first.id { second.id } else { first.id }, value]}
    />
  </div>
  <HeadToHead race_id={race_id} leader={first} rival={second}/>
}

view CandidatePicker(label: Str, standings: List<Standing>, chosen_id: Text, on.pick: Text) {
  <label>
    {label}
    <select value={chosen_id} on.change={on.pick(value)}>
      for standing in standings { <option value={standing.id}>{standing.name}</option> }
    </select>
  </label>
}

view HeadToHead(race_id: Text, leader: Standing, rival: Standing) {
  live loaded = Server.head_to_head.rounds(race_id, leader.id, rival.id)

  rounds = @loaded else return
  won = rounds.filter(round => margin(round) > 0)
  lost = rounds.filter(round => margin(round) < 0)
  groups = [
    ("Where {leader.name} is closer to you: +{won.sum(margin)}", won),
    ("Where {rival.name} is closer to you: +{-lost.sum(margin)}", lost),
    (Text("Where they score the same"), rounds.filter(round => margin(round) == 0)),
  ]

  for i, group in groups key i {
    (title, members) = group
    if members.is_empty() { continue }
    <h3>{title}</h3>
    for round in members key round.statement.id {
      <RoundCard round={round} leader={leader.name} rival={rival.name}/>
    }
  }
}

fn margin(round: Round) -> Int { round.leader.points - round.rival.points }

view RoundCard(round: Round, leader: Str, rival: Str) {
  <div class="card round">
    <div class="about">
      <div><StatementLine wording={round.statement.wording}/></div>
      <span class="badge primary">
        <StanceIcon stance={round.answer.stance}/>
        "You {round.answer.stance.name}"
        if round.answer.is_double { " ×2" }
      </span>
    </div>
    <SideBox name={leader} side={round.leader}/>
    <SideBox name={rival} side={round.rival}/>
  </div>
}

view SideBox(name: Str, side: Side) {
  <div class="stand" class.agrees={side.relation is :agrees}>
    <p>
      match side.relation {
        :agrees => {
          <Icon name={icons.check} class="success"/> "{name} is with you (+{side.points})"
        }
        :disagrees => {
          <Icon name={icons.x} class="danger"/> "{name} takes the other side"
        }
        :silent => {
          <Icon name={icons.minus} class="muted"/> "{name} hasn't said"
        }
      }
    </p>
    if not side.reason.is_blank() { <q>{side.reason}</q> }
  </div>
}
