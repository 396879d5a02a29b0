import test_tabs { css }
import server/scenarios { TestClient }
import ./account { joined, signed_in }
import ./main { play }
import ./positions
import ./quiz_tab { after_parks }
import ./races
import ./spacing { Typed }
import ./town { Town, agree, marks_of, mayor, topics, wording_on }

with scenarios

const parks = Wording { topic: "Parks", text: "Build a park.", background: "" }

fn race_about_parks(moderator: TestClient) -> (Text, ShownStatement) {
  race = moderator.send(Server.races.add(mayor))
  moderator.send(Server.statements.add(race, parks))
  (race, moderator.send(Server.statements.list(race))[0])
}

test "a moderator adds, rewords and removes a statement" with test_tabs {
  play(() => {
    admin = signed_in("admin")
    tab = admin.open_tab("/manage/{race_about_parks(admin).0}")
    tab.click("Add statement")
    tab.type("Topic", "Transit")
    tab.type("Statement", "build a PARK.")
    tab.click("Add")
    expect tab.is_visible("This race already has that statement.")
    tab.type("Statement", "Run more buses.")
    tab.click("Add")
    expect tab.texts(css(".statement-text")) == ["Build a park.", "Run more buses."]

    tab.click("Edit Run more buses.")
    tab.type("Statement", "Run fewer buses.")
    expect tab.has_text(css("dialog"), "New words make this a new statement.")
    tab.click("Save")
    tab.click("Remove Build a park.")
    tab.click("Remove")
    expect tab.texts(css(".statement-text")) == ["Run fewer buses."]
  })
}

test "a statement isn't edited or removed from a screen that's out of date" {
  play(() => {
    admin = signed_in("admin")
    (race, seen) = race_about_parks(admin)
    _ = admin.send(Server.statements.update(race, seen.id, Edit.of(parks, Wording {
      ..parks,
      topic: "Land",
    })))

    late = Edit.of(parks, Wording { ..parks, topic: "Leisure" })
    expect admin.send(Server.statements.update(race, seen.id, late)) fails e
      and e.code == "changed_elsewhere"
    expect admin.send(Server.statements.remove(race, Seen.of(seen))) fails e
      and e.code == "changed_elsewhere"
  })
}

test "a voter can't add, edit or remove a statement" {
  play(() => {
    (vera, (race, seen)) = (joined("vera"), race_about_parks(signed_in("admin")))
    expect vera.send(Server.statements.add(race, parks)) fails e and e.kind is :forbidden
    expect vera.send(Server.statements.update(race, seen.id, Edit.of(parks, parks))) fails e
      and e.kind is :forbidden
    expect vera.send(Server.statements.remove(race, Seen.of(seen))) fails e and e.kind is :forbidden
  })
}

test "a race has at most 100 statements" {
  play(() => {
    admin = signed_in("admin")
    race = admin.send(Server.races.add(mayor))
    for n in 1..=100 {
      admin.send(Server.statements.add(race, Wording { ..parks, text: "Build {n} parks." }))
    }

    expect admin.send(Server.statements.add(race, parks)) fails e
      and e.message == "A race can have at most 100 statements."
  })
}

// ## Once a race has opened

const admin_is_needed =
  "This race has opened, so an admin is needed to change just a statement's topic or background."

fn veras_result(town: Town) -> List<Text> {
  shown = town.veras_quiz()
  expect shown.verdict is :settled and shown.standings[0].lot is :matched
  shown.standings.map(it => "{it.name} {it.points}")
}

test "only an admin changes a topic or a background under its positions" {
  play(() => {
    town = Town.small("+++", "---")
    for topic in topics[..3] { town.vera_says(topic, agree) }
    (id, mo, admin) = (town.statement("Parks"), copy town.moderator, signed_in("admin"))
    first = wording_on("Parks")
    changed = each(
      Wording { ..first, background: "This means car parks." },
      Wording { ..first, topic: "Parking" },
    )

    changing = Server.statements.update(town.race, id, Edit.of(first, changed))
    for is_open in [false, true] {
      town.set_open(is_open)
      expect mo.send(changing) fails e and e.kind is :forbidden and e.message == admin_is_needed
      expect town.written()[0].wording == first
    }

    expect mo.send(Server.statements.update(town.race, id, Edit.of(first, first))) == first
    expect admin.send(changing) == changed
    expect veras_result(town) == ["Ann 3", "Bo 0"]

    reworded = Wording { ..changed, text: "More car parks.", background: "There are two." }
    _ = mo.send(Server.statements.update(town.race, id, Edit.of(changed, reworded)))
    expect veras_result(town) == ["Ann 2", "Bo 0"]
  })
}

test "the editor says beforehand if a new background would need an admin" with test_tabs {
  play(() => {
    (name, is_open, is_refused) =
      each(("mo", true, true), ("mo", false, false), ("admin", true, false))
    town = Town.small("+++", "---", is_open: is_open)
    tab = signed_in(name).open_tab("/manage/{town.race}")
    tab.click("Edit More Parks.")
    expect tab.has_text(css("dialog"), "an admin is needed") == is_refused
    tab.type("Background (optional)", "This means car parks.")
    tab.click("Save")
    expect tab.is_visible(admin_is_needed) == is_refused
    saved = town.written()[0].wording.background
    expect saved == if is_refused { "" } else { "This means car parks." }
  })
}

// ## Spacing

const new_words = "New words make this a new statement."

fn veras_points(town: Town) -> List<Text> {
  town.veras_quiz().standings.map(it => "{it.name} {it.points}")
}

test "a change of spacing isn't a rewording, but a change of a capital is" with test_tabs {
  play(() => {
    (town, _) = after_parks()
    (tab, before) = (town.moderator.open_tab("/manage/{town.race}"), town.written())
    for text in ["More Parks. ", "More Parks.\n", "More  Parks."] {
      tab.click("Edit More Parks.")
      tab.type("Statement", text)
      expect not tab.has_text(css("dialog"), new_words)
      tab.click("Save")
      expect not tab.is_visible("Edit the statement")
      expect town.written() == before and veras_points(town) == ["Ann 1", "Bo 0", "Cy 0"]
    }

    tab.click("Edit More Parks.")
    tab.type("Statement", "More parks.")
    expect tab.is_visible("Edit the statement") and tab.has_text(css("dialog"), new_words)
    tab.click("Save")
    expect veras_points(town) == ["Ann 0", "Bo 0", "Cy 0"]
  })
}

test "a stray space doesn't let a moderator change a topic or a background" with test_tabs {
  play(() => {
    ((town, _), first) = (after_parks(), wording_on("Parks"))
    (id, before) = (town.statement("Parks"), town.written())
    meant = each(
      Wording { ..first, background: "This means car parks." },
      Wording { ..first, topic: "Parking" },
    )

    typed = Edit.of(first, Wording { ..meant, text: "More Parks. " })
    changing = Server.statements.update(town.race, id, typed)
    expect town.moderator.send(changing) fails e and e.message == admin_is_needed
    expect town.written() == before

    expect signed_in("admin").send(changing) == meant
    expect town.written()[0] == ShownStatement { id, wording: meant }
    expect veras_points(town) == ["Ann 1", "Bo 0", "Cy 0"]
  })
}

const is_there = "This race already has that statement."

test "a statement can't be added again, or reached by rewording, with other spacing"
    with test_tabs {
  play(() => {
    (town, _) = after_parks()
    (mo, before, buses) = (copy town.moderator, town.written(), wording_on("Buses"))
    for gap in ["  ", "\t", "\n", "\u{a0}"] {
      again = Wording { ..buses, text: "more{gap}parks." }
      expect mo.send(Server.statements.add(town.race, again)) fails e and e.message == is_there
      rewording =
        Server.statements.update(town.race, town.statement("Buses"), Edit.of(buses, again))
      expect mo.send(rewording) fails e and e.message == is_there
    }

    expect town.written() == before and marks_of(town.ann, town.race) == "++++"
    mo.send(Server.statements.add(town.race, Wording { ..buses, text: "MoreParks." }))
  })
}

test "a statement is replaced, with a warning, just when its words change" (
  first: Typed,
  second: Typed,
  keeps_phrase: Bool,
) with test_tabs {
  set_time_limit(5m)
  play(() => {
    town = Town.usual()
    town.moderator.send(Server.statements.add(town.race, Wording {
      ..wording_on("Lanes"),
      text: first.text(),
    }))

    town.ann.send(Server.positions.mark(town.race, town.statement("Lanes"), :agree))
    town.vera_says("Lanes", agree)
    (tab, before) = (town.moderator.open_tab("/manage/{town.race}"), town.written())

    typed = if keeps_phrase { Typed { ..second, phrase: first.phrase } } else { second }
    is_reworded = typed.phrase != first.phrase
    tab.click(css("li:nth-child(5) [aria-label^=Edit]"))
    tab.type("Statement", typed.text().replace("\r", "\n"))  // A textarea does that too.
    expect tab.has_text(css("dialog"), new_words) == is_reworded
    tab.click("Save")
    expect not tab.is_visible("Edit the statement")
    expect (town.written() != before) == is_reworded
    expect veras_points(town)[0] == if is_reworded { "Ann 0" } else { "Ann 1" }
  })
}

test "a new or reworded statement is refused just if the race has its words" (
  drawn: [(Typed, Bool); 4],
) {
  set_time_limit(5m)
  play(() => {
    admin = signed_in("admin")
    race = admin.send(Server.races.add(mayor))
    var accepted = List<Typed>()
    for n, (typed, by_rewording) in drawn {
      (wording, other) = (Wording { ..parks, text: typed.text() }, wording_on("Topic {n}"))
      reply = if by_rewording {
        admin.send(Server.statements.add(race, other))
        id = admin.send(Server.statements.list(race)).last()?.id else panic("it was just added")
        admin.post_call(Server.statements.update(race, id, Edit.of(other, wording)))
      } else {
        admin.post_call(Server.statements.add(race, wording))
      }

      is_repeat = accepted.any(it => it.repeats(typed))
      expect reply.contains(is_there) == is_repeat
      if not is_repeat { accepted.push(typed) }
    }

    saved = admin.send(Server.statements.list(race)).filter(it => it.wording.topic == "Parks")
    expect saved.map(it => it.wording.text) == accepted.map(it => it.text())
  })
}
