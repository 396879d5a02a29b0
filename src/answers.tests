import tasks
import server/scenarios { TestClient, checkpoint }
import ./main { play }
import ./races
import ./town { Town, agree, agree_double, disagree, topics }

with scenarios

pub fn responses(voter: TestClient, race: Str) -> List<Response> {
  voter.send(Server.answers.mine(race)).map(answer => answer.response)
}

test "two voters who answer everything at once each keep all their own answers" {
  play(() => {
    town = Town()
    ids = topics.map(topic => town.statement(topic))
    voters = [(copy town.vera, agree), (copy town.moderator, disagree)]
    _ = tasks.map_index(12, i => {
      (voter, response) = voters[i % 2]
      voter.post_call(Server.answers.respond(town.race, ids[i / 2], response))
    })

    for (voter, response) in voters {
      expect responses(voter, town.race) == List.filled(6, response)
    }
  })
}

test "an answer survives a crash or a failing disk while the next is saved" {
  set_time_limit(5m)
  play(() => {
    town = Town()
    town.vera_says("Parks", agree_double)
    answering = Server.answers.respond(town.race, town.statement("Buses"), disagree)
    reply = simulate(() => town.vera.post_call(answering))
    saved = responses(town.vera, town.race)
    expect saved[0] == agree_double
    if reply.end is :status(200) { expect saved[1] == disagree }
  })
}

test "a closed race takes no answers, and keeps those it has until the voter erases them" {
  play(() => {
    town = Town()
    town.vera_says("Parks", agree)
    town.moderator.send(Server.races.set_open(town.race, false))
    expect town.vera_says("Parks", disagree) fails e and e.message == "That race isn't open."

    erases = each(false, true)
    if erases { town.vera.send(Server.answers.erase_all()) }
    town.moderator.send(Server.races.set_open(town.race, true))
    expect responses(town.vera, town.race)[0] == if erases { :unasked } else { agree }
  })
}

test "the log has neither an answer nor the statement that it was for" {
  play(() => {
    (town, since) = (Town(), checkpoint())
    town.vera_says("Buses", disagree)
    expect not since.was_logged(town.statement("Buses")) and not since.was_logged("disagree")
  })
}
