import test_tabs { css }
import server/scenarios { anonymous, kill, start, wait }
import ./account { joined, signed_in }
import ./ballot
import ./candidates
import ./main { play }
import ./state { Candidate, Platform, Sheet, Statement }
import ./town { Town, mayor, wording_on }

with scenarios

test "a moderator adds a race, which needs a title" with test_tabs {
  play(() => {
    tab = signed_in("admin").open_tab("/manage")
    tab.type("Title", " ")
    tab.click("Add race")
    expect tab.is_visible("Enter a title of up to 80 characters.")
    tab.type("Title", "Mayor")
    tab.click("Add race")
    tab.visit("/manage")
    expect tab.texts(css("main li strong")) == ["Mayor"]
    expect tab.texts(css("main li .badge")) == ["Closed"]
  })
}

test "a race is added once, even if it's sent again after the server is killed" {
  play(() => {
    same_call = signed_in("admin").with_header("idempotency-key", "k1")
    id = same_call.send(Server.races.add(mayor))
    kill()
    start([])
    expect same_call.send(Server.races.add(mayor)) == id
    expect signed_in("admin").send(Server.races.list()).size == 1
  })
}

test "neither a voter nor a stranger can add a race" {
  play(() => {
    expect joined("vera").send(Server.races.add(mayor)) fails e and e.kind is :forbidden
    expect anonymous().send(Server.races.add(mayor)) fails e and e.kind is :signed_out
  })
}

test "a moderator renames a race" with test_tabs {
  play(() => {
    admin = signed_in("admin")
    tab = admin.open_tab("/manage/{admin.send(Server.races.add(mayor))}")
    tab.click("Edit details")
    tab.type("Title", "Mayor of Alder Falls")
    tab.click("Save")
    expect tab.texts(css("h1")) == ["Mayor of Alder Falls"]
  })
}

test "once a race has opened, only an admin changes its details, even if it's closed again" {
  play(() => {
    town = Town.small("+++", "---")
    if each(false, true) { town.set_open(false) }
    edited = each(
      RaceDetails { ..mayor, title: "King" },
      RaceDetails { ..mayor, summary: "Hi." },
      RaceDetails { ..mayor, seats: 2 },
    )
    editing = Server.races.update(town.race, Edit.of(mayor, edited))
    expect town.moderator.send(editing) fails e and e.kind is :forbidden
    expect town.moderator.send(Server.races.update(town.race, Edit.of(mayor, mayor))) == mayor
    expect signed_in("admin").send(editing) == edited
    expect town.moderator.send(Server.races.one(town.race)).details == edited
  })
}

const needs_admin =
  "This race has opened, so an admin is needed to change its seats, title or summary."

test "a moderator is told beforehand that a race's details need an admin" with test_tabs {
  play(() => {
    town = Town.small("+++", "---", is_open: false)
    tab = town.moderator.open_tab("/manage/{town.race}")
    tab.click("Edit details")
    expect tab.is_visible("Once the race has opened, only an admin can change these.")
    tab.type("Title", "King")
    town.set_open(true)
    wait(15s)
    expect tab.is_visible(needs_admin) and not tab.is_visible("Save")

    admins = signed_in("admin").open_tab("/manage/{town.race}")
    admins.click("Edit details")
    admins.type("Title", "Queen")
    admins.click("Save")
    expect admins.texts(css("h1")) == ["Queen"]
  })
}

test "a race doesn't open until there's something to compare" with test_tabs {
  play(() => {
    admin = signed_in("admin")
    tab = admin.open_tab("/manage/{admin.send(Server.races.add(mayor))}")
    tab.click("Open to voters")
    expect tab.is_visible("A race needs a statement and two candidates before it opens.")
  })
}

test "a race opens with one statement and two candidates, and no fewer" {
  play(() => {
    admin = signed_in("admin")
    race = admin.send(Server.races.add(mayor))
    (has_statement, running) = (each(false, true), each(1, 2))
    if has_statement { admin.send(Server.statements.add(race, wording_on("Parks"))) }
    for n in 0..running {
      admin.send(Server.candidates.add(race, "No. {n}", "c{n}@example.com"))
    }

    is_refused = admin.send(Server.races.set_open(race, true)) fails _
    expect is_refused == (not has_statement or running == 1)
  })
}

const refused_seats = [
  ("0", "Enter a number from 1 to 10."),
  ("11", "Enter a number from 1 to 10."),
  ("2.5", "Enter a whole number."),
]

test "a new race has one seat, unless it's given from 2 to 10" with test_tabs {
  play(() => {
    admin = signed_in("admin")
    tab = admin.open_tab("/manage")
    expect tab.value("Seats") == "1"
    tab.type("Title", "Council")
    for (seats, refusal) in refused_seats {
      tab.type("Seats", seats)
      tab.click("Add race")
      expect tab.is_visible(refusal) and admin.send(Server.races.list()).is_empty()
    }

    tab.type("Seats", "10")
    tab.click("Add race")
    expect tab.texts(css("main header .badge")) == ["10 seats", "Closed"]
  })
}

test "the server refuses seats that the form would" {
  play(() => {
    admin = signed_in("admin")
    for (seats, is_valid) in [("0", false), ("11", false), ("2.5", false), ("10", true)] {
      body = `{"details": {"title": "Council", "summary": "", "seats": ` + seats + "}}"
      expect admin.post("/_calls/races/add", body).status() == if is_valid { 200 } else { 400 }
    }

    expect admin.send(Server.races.list()).map(it => it.details.seats) == [10]
  })
}

test "a moderator sets the seats, and opens the race only with more candidates" with test_tabs {
  play(() => {
    town = Town.usual(is_open: false)
    tab = town.moderator.open_tab("/manage/{town.race}")
    tab.click("Edit details")
    for (seats, refusal) in refused_seats {
      tab.type("Seats", seats)
      tab.click("Save")
      expect tab.is_visible(refusal) and town.details().seats == 1
    }

    tab.type("Seats", "3")
    tab.click("Save")
    tab.click("Open to voters")
    expect tab.is_visible("A race with 3 seats needs a statement and 4 candidates before it opens.")

    tab.click("Edit details")
    tab.type("Seats", "2")
    tab.click("Save")
    tab.click("Open to voters")
    expect tab.texts(css("main header .badge")) == ["2 seats", "Open"]
    tab.click("Close to voters")
    tab.click("Edit details")
    expect tab.is_visible(needs_admin)
  })
}

test "a moderator's new seats are refused if the race opens while they're on the way"
    with test_tabs {
  play(() => {
    town = Town.usual(seats: 2, is_open: false)
    tab = town.moderator.open_tab("/manage/{town.race}")
    tab.click("Edit details")
    tab.type("Seats", "3")
    tab.set_network(:late_request(5s), only: "/_calls/races/update")
    tab.click("Save")
    town.set_open(true)
    wait(45s)
    expect town.details().seats == 2 and tab.is_visible(needs_admin)
  })
}

test "a race stays open once it has no more candidates than seats" {
  play(() => {
    town = Town.usual(seats: 2)
    if each(false, true) { town.take_out("cy") } else { town.set_seats(10) }
    expect town.vera.send(Server.ballot.race(town.race)).is_open
  })
}

test "a race is deleted only once it's closed, and only by a moderator" with test_tabs {
  play(() => {
    town = Town()
    deleting = Server.races.delete(Seen.of(town.moderator.send(Server.races.one(town.race))))
    expect town.moderator.send(deleting) fails e
      and e.message == "Close the race before you delete it."
    expect town.ann.send(deleting) fails e and e.kind is :forbidden
    expect town.ann.send(Server.races.set_open(town.race, false)) fails e and e.kind is :forbidden

    tab = town.moderator.open_tab("/manage/{town.race}")
    tab.click("Close to voters")
    tab.click("Delete race")
    tab.click("Delete")
    expect tab.is_visible("There are no races yet. Add the first one.")
    expect town.ann.send(Server.ballot.list()).is_empty()
  })
}

test "a moderator sees who has yet to answer, and how each statement divides them" with test_tabs {
  play(() => {
    town = Town()
    tab = town.moderator.open_tab("/manage/{town.race}")
    expect tab.texts(css(".marked")) == ["6 of 6 marked", "6 of 6 marked", "4 of 6 marked"]
    expect tab.texts(css(".tally")) == [
      "3 for, 0 against, 0 silent. It separates nobody, so it's asked only while nobody has a point.",
      "1 for, 2 against, 0 silent",
      "2 for, 1 against, 0 silent",
      "2 for, 1 against, 0 silent",
      "1 for, 1 against, 1 silent",
      "2 for, 0 against, 1 silent",
    ]
  })
}

test "with several seats, a statement that separates nobody may fill an empty one" with test_tabs {
  play(() => {
    town = Town.council(["++++", "--+-", "--++"])
    expect town.moderator.open_tab("/manage/{town.race}").texts(css(".tally"))[2]
      == "3 for, 0 against, 0 silent. It separates nobody, so it's asked only while a voter has an empty seat."
  })
}

test "deleting a race leaves only its statements' ids, and all of another's rows" {
  var db = state.empty_state()
  for id in ["mayor", "mayor2"] {
    db.races.insert(id, Race { title: "Mayor", summary: "" })
    db.statements.insert((id, "parks"), Statement { topic: "Parks", text: "More.", background: "" })
    db.candidates.insert((id, "ann"), Candidate { name: "Ann" })
    db.platforms.insert((id, "ann"), Platform {})
    db.save_sheet(backend.fake_user("vera"), id, Sheet {})
  }

  remove_with_its_rows(edit db, "mayor")
  for (id, left) in [("mayor", 0), ("mayor2", 1)] {
    expect db.statements.count_under(id) == left and db.candidates.count_under(id) == left
    expect db.platforms.count_under(id) == left and state.count_sheets(db, id) == left
    expect db.retired.count_under(id) == 1 - left
  }
}
