import test_tabs { css }
import server/scenarios { TestClient }
import ./account { joined, signed_in }
import ./main { play }
import ./races { mayor }

with scenarios

const parks = Wording { topic: "Parks", text: "Build a park.", background: "" }

fn race_about_parks(moderator: TestClient) -> (Text, ShownStatement) {
  race = moderator.send(Server.races.add(mayor))
  moderator.send(Server.statements.add(race, parks))
  (race, moderator.send(Server.statements.list(race))[0])
}

test "a moderator adds, rewords and removes a statement" with test_tabs {
  play(() => {
    admin = signed_in("admin")
    tab = admin.open_tab("/manage/{race_about_parks(admin).0}")
    tab.click("Add statement")
    tab.type("Topic", "Transit")
    tab.type("Statement", "build a PARK.")
    tab.click("Add")
    expect tab.is_visible("This race already has that statement.")
    tab.type("Statement", "Run more buses.")
    tab.click("Add")
    expect tab.texts(css(".statement-text")) == ["Build a park.", "Run more buses."]

    tab.click("Edit Run more buses.")
    tab.type("Statement", "Run fewer buses.")
    expect tab.has_text(css("dialog"), "New words make this a new statement.")
    tab.click("Save")
    tab.click("Remove Build a park.")
    tab.click("Remove")
    expect tab.texts(css(".statement-text")) == ["Run fewer buses."]
  })
}

test "a statement isn't edited or removed from a screen that's out of date" {
  play(() => {
    admin = signed_in("admin")
    (race, seen) = race_about_parks(admin)
    _ = admin.send(Server.statements.update(race, seen.id, Edit.of(parks, Wording {
      ..parks,
      topic: "Land",
    })))

    late = Edit.of(parks, Wording { ..parks, topic: "Leisure" })
    expect admin.send(Server.statements.update(race, seen.id, late)) fails e
      and e.code == "changed_elsewhere"
    expect admin.send(Server.statements.remove(race, Seen.of(seen))) fails e
      and e.code == "changed_elsewhere"
  })
}

test "a voter can't add, edit or remove a statement" {
  play(() => {
    (vera, (race, seen)) = (joined("vera"), race_about_parks(signed_in("admin")))
    expect vera.send(Server.statements.add(race, parks)) fails e and e.kind is :forbidden
    expect vera.send(Server.statements.update(race, seen.id, Edit.of(parks, parks))) fails e
      and e.kind is :forbidden
    expect vera.send(Server.statements.remove(race, Seen.of(seen))) fails e and e.kind is :forbidden
  })
}

test "a race has at most 100 statements" {
  play(() => {
    admin = signed_in("admin")
    race = admin.send(Server.races.add(mayor))
    for n in 1..=100 {
      admin.send(Server.statements.add(race, Wording { ..parks, text: "Build {n} parks." }))
    }

    expect admin.send(Server.statements.add(race, parks)) fails e
      and e.message == "A race can have at most 100 statements."
  })
}
