// What decided a result: the leader against any other candidate, one answer at a time.
import icons { Icon }
import widgets/tabs
import /src/head_to_head { Round, Side }
import /src/quiz { Standing }
import ../stances { StanceIcon, StatementLine }

pub view Reasons(race_id: Text, standings: List<Standing>) {
  var chosen_id = ""

  [leader, runner_up, ..] = standings else return
  rival = standings[1..].first_where(it => it.id == @chosen_id) else runner_up

  <section class="stack reasons">
    <h2>"What decided it"</h2>
    <tabs.Tabs
      id="rivals"
      aria-label="Compare {leader.name} with"
      items={standings[1..]}
      selected={rival}
      on.select={@chosen_id = value.id}
    >
      view label(other) { "vs. {other.name}" }
    </tabs.Tabs>
    <tabs.Panel id="rivals" class="stack">
      <HeadToHead race_id={race_id} leader={leader} rival={rival}/>
    </tabs.Panel>
  </section>
}

view HeadToHead(race_id: Text, leader: Standing, rival: Standing) {
  live loaded = Server.head_to_head.rounds(race_id, leader.id, rival.id)

  rounds = @loaded else return
  won = rounds.filter(round => margin(round) > 0)
  lost = rounds.filter(round => margin(round) < 0)
  groups = [
    ("Where {leader.name} is closer to you: +{won.sum(margin)}", won),
    ("Where {rival.name} is closer to you: +{-lost.sum(margin)}", lost),
    (Text("Where they score the same"), rounds.filter(round => margin(round) == 0)),
  ]

  for i, group in groups key i {
    (title, members) = group
    if members.is_empty() { continue }
    <h3>{title}</h3>
    for round in members key round.statement.id {
      <RoundCard round={round} leader={leader.name} rival={rival.name}/>
    }
  }
}

fn margin(round: Round) -> Int { round.leader.points - round.rival.points }

view RoundCard(round: Round, leader: Str, rival: Str) {
  <div class="card round">
    <div class="about">
      <div><StatementLine wording={round.statement.wording}/></div>
      <span class="badge primary">
        <StanceIcon stance={round.answer.stance}/>
        "You {round.answer.stance.name}"
        if round.answer.is_double { " ×2" }
      </span>
    </div>
    <SideBox name={leader} side={round.leader}/>
    <SideBox name={rival} side={round.rival}/>
  </div>
}

view SideBox(name: Str, side: Side) {
  <div class="stand" class.agrees={side.relation is :agrees}>
    <p>
      match side.relation {
        :agrees => {
          <Icon name={icons.check} class="success"/> "{name} is with you (+{side.points})"
        }
        :disagrees => {
          <Icon name={icons.x} class="danger"/> "{name} takes the other side"
        }
        :silent => {
          <Icon name={icons.minus} class="muted"/> "{name} hasn't said"
        }
      }
    </p>
    if not side.reason.is_blank() { <q>{side.reason}</q> }
  </div>
}
