// privacy.stet proves what the queries return. These scenes cover the rest of what an outsider
// gets: the replies to saves, the lists of people, and what's pushed to a page that's open.
import calls { Edit, Seen }
import test_tabs { BrowserTab }
import server/scenarios { Reply, TestClient, anonymous, wait }
import server/two_worlds
import ./account { joined, signed_in }
import ./candidates
import ./main { play }
import ./matching/score { Response }
import ./people { id_of }
import ./races
import ./statements { Wording }
import ./town { Town, agree, agree_double, disagree, mayor, topics, wording_on }

with scenarios

// Has Bo give this response to each statement.
fn bo_answers_all(town: Town, ids: [Text], response: Response) -> Reply {
  for id in ids[1..] {
    town.bo.send(Server.answers.respond(town.race, id, response))
  }

  town.bo.post_call(Server.answers.respond(town.race, ids[0], response))
}

// This query has too many inputs for two_worlds to try every combination.
fn ask_for_reasons(town: Town, outsiders: [TestClient]) {
  ids = ["ann", "bo", "vera"].map(name => id_of(town.moderator, name))
  for outsider in outsiders {
    for (first, second) in [(0, 1), (1, 0), (0, 2), (2, 0)] {
      _ = outsider.post_call(Server.head_to_head.rounds(town.race, ids[first], ids[second]))
    }
  }
}

test "nobody can tell whom a candidate matched, by closing the race or changing it" {
  set_time_limit(5m)
  two_worlds.run(play, worlds => {
    town = Town()
    (mo, race) = (copy town.moderator, copy town.race)
    written = town.written()
    ids = written.map(it => it.id)
    outsiders = [copy town.ann, copy town.vera, copy mo, signed_in("admin")]
    _ = worlds.secretly_either(
      owner: town.bo,
      outsiders: outsiders,
      () => bo_answers_all(town, ids, agree_double),
      () => bo_answers_all(town, ids[..3], disagree),
    )

    mo.send(Server.races.set_open(race, false))
    fewer = Edit.of(written[1].wording, Wording { ..written[1].wording, text: "Fewer Buses." })
    _ = mo.send(Server.statements.update(race, ids[1], fewer))
    mo.send(Server.statements.remove(race, Seen.of(written[4])))
    ask_for_reasons(town, outsiders)
    mo.send(Server.candidates.remove(race, id_of(mo, "cy")))
    town.ann.send(Server.positions.mark(race, ids[2], :disagree))
  })
}

test "nobody can tell that a voter erased her answers, even by deleting a race" {
  set_time_limit(5m)
  two_worlds.run(play, worlds => {
    town = Town()
    mo = copy town.moderator
    other = mo.send(Server.races.add(mayor))
    mo.send(Server.statements.add(other, wording_on("Parks")))
    mo.send(Server.candidates.add(other, "Vera", "vera@example.com"))
    parks = copy mo.send(Server.statements.list(other))[0]
    town.vera.send(Server.answers.respond(other, parks.id, agree))
    town.vera_says("Buses", disagree)
    outsiders = [copy town.ann, copy mo, signed_in("admin"), anonymous()]
    _ = worlds.secretly(
      owner: town.vera,
      outsiders: outsiders,
      () => town.vera.post_call(Server.answers.erase_all()),
    )

    ask_for_reasons(town, outsiders)
    mo.send(Server.races.delete(Seen.of(mo.send(Server.races.one(other)))))
  })
}

// ## Open pages

// Each page has a browser of its own, so that it holds a connection for the server to push on.
fn open_outsiders_pages(town: Town, visit: Str) -> List<BrowserTab> {
  (race, admin) = (copy town.race, signed_in("admin"))
  pages: List<(TestClient, Text)> = [
    (copy town.ann, "/"),
    (copy town.ann, "/races/{race}/positions"),
    (copy town.bo, "/races/{race}"),
    (copy town.cy, "/races/{race}/answers"),
    (copy town.moderator, "/races/{race}/candidates"),
    (copy town.moderator, "/manage/{race}"),
    (copy admin, "/manage"),
    (copy admin, "/people"),
  ]

  var tabs = List<BrowserTab>()
  for i, (client, address) in pages { tabs.push(client.open_tab(address, browser: "{visit} {i}")) }
  tabs
}

// Opens the outsiders' pages, and calls `act` every two seconds for a minute. Returns all that
// reached each of them, with the step in which it came.
fn overheard(town: Town, visit: Str, act: fn(Int)) -> List<Text> {
  tabs = open_outsiders_pages(town, visit)

  // A browser holds only three connections, so two of these tabs poll.
  crowded = List.filled_by(5, _ => town.ann.open_tab("/races/{town.race}", browser: visit))
  wait(5s)
  var listeners = tabs.map(tab => Listener(tab)), poller = Listener(crowded[0])
  var heard = List<Text>()
  began = scenarios.now()
  for step in 0..30 {
    act(step)
    wait(Duration.from_ms(began + 2000 * (step + 1) - scenarios.now()))
    for i in 0..listeners.size {
      news = listeners[i].news()
      if not news.is_empty() { heard.push("step {step}, tab {i}: {news}") }
    }
  }

  // No two visits poll at quite the same times, even with nobody answering, so this keeps only what
  // the polls were told.
  polled = poller.news()
  for message in Set.of(polled.lines()) { heard.push("polled: {message}") }
  for tab in tabs + crowded { tab.close() }
  heard
}

// Each message to a page starts with a name that's new for each visit, and then a dot. `names` has
// those that came before the listening began, and only they are left out of what's heard.
data Listener { tab: BrowserTab, names: Set<Text>, bytes_heard: Int }

fn Listener.new(tab: BrowserTab) -> Listener {
  received = tab.received_text()
  messages = received.lines().filter(line => line.contains(".\u{1e}"))
  names = Set.of(messages.map(line => Text(line.cut('.').0)).filter(name => name.size == 32))
  Listener { tab, names, bytes_heard: received.size }
}

fn Listener.news(edit self) -> Text {
  received = @tab.received_text()
  var news: Text = received[@bytes_heard..]
  @bytes_heard = received.size
  for name in @names { news = news.replace(name, "NAME") }
  news
}

test "an open page can't tell that a voter is answering" with test_tabs {
  set_time_limit(5m)
  play(() => {
    town = Town()
    ids = topics.map(topic => town.statement(topic))
    for id in ids { town.bo.send(Server.answers.respond(town.race, id, agree)) }
    quiet = overheard(town, "quiet", _ => {})

    responses: List<Response> = [agree_double, disagree, :skipped, :unasked, agree]
    busy = overheard(town, "busy", step => match step {
      1 => _ = town.vera.open_tab("/races/{town.race}")
      12 => town.vera.send(Server.answers.erase(town.race))
      25 => town.vera.send(Server.answers.erase_all())
      else => town.vera.send(Server.answers.respond(town.race, ids[step % 6], responses[step % 5]))
    })

    expect busy == quiet

    // A change that they may see does reach them, so the pages were listening.
    edited = overheard(town, "edited", step => {
      if step == 3 {
        town.cy.send(Server.positions.mark(town.race, ids[5], :disagree))
      }
    })

    expect edited.any(line => line.starts_with("step 3, tab 4:") and line.contains("disagree"))
    expect edited.any(line => line.starts_with("polled:") and not quiet.has(line))
  })
}
