import tasks
import test_tabs { css }
import server/scenarios { TestClient, checkpoint, wait }
import ./main { play }
import ./quiz_tab { open_quiz, ranking }
import ./races
import ./town { Town, agree, agree_double, disagree, responses, topics }

with scenarios

test "two voters who answer everything at once each keep all their own answers" {
  play(() => {
    town = Town()
    ids = topics.map(topic => town.statement(topic))
    voters = [(copy town.vera, agree), (copy town.moderator, disagree)]
    _ = tasks.map_index(12, i => {
      (voter, response) = voters[i % 2]
      voter.post_call(Server.answers.respond(town.race, ids[i / 2], response))
    })

    for (voter, response) in voters {
      expect responses(voter, town.race) == List.filled(6, response)
    }
  })
}

test "an answer survives a crash or a failing disk while the next is saved" {
  set_time_limit(5m)
  play(() => {
    town = Town()
    town.vera_says("Parks", agree_double)
    answering = Server.answers.respond(town.race, town.statement("Buses"), disagree)
    reply = simulate(() => town.vera.post_call(answering))
    saved = responses(town.vera, town.race)
    expect saved[0] == agree_double
    if reply.end is :status(200) { expect saved[1] == disagree }
  })
}

test "a closed race takes no answers, and keeps those it has until the voter erases them" {
  play(() => {
    town = Town()
    town.vera_says("Parks", agree)
    town.moderator.send(Server.races.set_open(town.race, false))
    expect town.vera_says("Parks", disagree) fails e and e.message == "That race isn't open."

    erases = each(false, true)
    if erases { town.vera.send(Server.answers.erase_all()) }
    town.moderator.send(Server.races.set_open(town.race, true))
    expect responses(town.vera, town.race)[0] == if erases { :unasked } else { agree }
  })
}

test "the log has neither an answer nor the statement that it was for" {
  play(() => {
    (town, since) = (Town(), checkpoint())
    town.vera_says("Buses", disagree)
    expect not since.was_logged(town.statement("Buses")) and not since.was_logged("disagree")
  })
}

// ## Through the page

test "a voter changes her answers, and the ranking follows" with test_tabs {
  play(() => {
    town = Town()
    town.settle_on_ann()
    tab = town.vera.open_tab("/races/{town.race}/answers")
    expect tab.texts(css("[aria-pressed=true]")) == ["Agree", "Agree", "Disagree"]
    tab.click("Disagree: More Buses.")
    tab.click("Count double: More Homes.")
    tab.click("Skip: More Bikes.")
    expect tab.is_visible("You've answered 2 of 6")
    expect ranking(tab) == ["Cy 4 points", "Ann 2 points", "Bo 2 points"]
  })
}

test "doubling an answer doesn't undo a change of side that's still on its way" with test_tabs {
  play(() => {
    town = Town()
    town.vera_says("Parks", disagree)
    tab = town.vera.open_tab("/races/{town.race}/answers")
    tab.set_network(:late_request(5s))
    tab.click("Agree: More Parks.")
    tab.click("Count double: More Parks.")
    wait(45s)
    expect responses(town.vera, town.race)[0] == agree_double
  })
}

test "a voter erases her answers, and nobody else's" with test_tabs {
  play(() => {
    town = Town()
    town.settle_on_ann()
    town.bo.send(Server.answers.respond(town.race, town.statement("Parks"), agree))
    tab = open_quiz(town)
    (screen, button) = each(("Your answers", "Start over"), ("Account", "Erase all my answers"))
    for target in [screen, button, "Erase"] { tab.click(target) }
    expect responses(town.vera, town.race).all(response => response is :unasked)
    expect responses(town.bo, town.race)[0] == agree
  })
}
