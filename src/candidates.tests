import tasks
import test_tabs { css }
import server/scenarios { Checkpoint, anonymous, checkpoint, kill, start, wait }
import ./account { joined, mailed_code, signed_in }
import ./ballot
import ./main { play }
import ./people { id_of, invited }
import ./races
import ./reset
import ./roles { Role }
import ./spacing { Typed }
import ./town { Town, marks_of, mayor }

with scenarios

test "a moderator names candidates, and one with no account is invited" with test_tabs {
  play(() => {
    (admin, _, since) = (signed_in("admin"), joined("ann"), checkpoint())
    tab = admin.open_tab("/manage/{admin.send(Server.races.add(mayor))}")
    for (name, email) in [("Ann Reyes", "Ann@Example.com"), ("Bo Lindqvist", "bo@example.com")] {
      tab.type("Name on the ballot", name)
      tab.type("Email", email)
      tab.click("Add candidate")
    }

    expect tab.texts(css(".entrant")) == ["Ann Reyes", "Bo Lindqvist Invited"]
    anonymous().send(Server.reset.set_password(mailed_code("bo", since), "a-password"))
    tab.click("Remove Ann Reyes")
    tab.click("Remove")
    expect tab.texts(css(".entrant")) == ["Bo Lindqvist"]
  })
}

test "a candidate whose invitation has expired gets a new one when they're put back" {
  play(() => {
    race = signed_in("admin").send(Server.races.add(mayor))
    naming = Server.candidates.add(race, "Ann", "ann@example.com")
    signed_in("admin").send(naming)
    wait(200h)

    (admin, since) = (signed_in("admin"), checkpoint())
    admin.send(Server.candidates.remove(race, id_of(admin, "ann")))
    admin.send(naming)
    anonymous().send(Server.reset.set_password(mailed_code("ann", since), "a-password"))
    expect signed_in("ann").send(Server.ballot.race(race)).is_running
  })
}

// What can have happened to an address before a moderator names it.
type Event = invitation | nomination | withdrawal | acceptance | week_passing
type History = List<Event> where it.size <= 5

// Has Ann use the newest link that she has been mailed, if it works.
fn follow_link(since: Checkpoint) {
  wait(1m)
  if since.outgoing_calls("MAIL ann@example.com").is_empty() { return }
  _ = anonymous().post_call(Server.reset.set_password(mailed_code("ann", since), "a-password"))
}

fn play_out(event: Event, since: Checkpoint) {
  mo = signed_in("mo")
  match event {
    :invitation => _ = mo.post_call(Server.people.invite("Ann", "ann@example.com", :voter))
    :nomination =>
      mo.send(Server.candidates.add(mo.send(Server.races.add(mayor)), "Ann", "ann@example.com"))
    :withdrawal => for person in mo.send(Server.people.list()) {
      if person.is_invited { mo.send(Server.people.withdraw(person.id)) }
    }
    :acceptance => follow_link(since)
    :week_passing => wait(200h)
  }

  wait(1m)
}

test "whatever an address has been through, whoever is named by it can get in" (history: History) {
  set_time_limit(5m)
  play(() => {
    (_, since) = (invited("mo", :moderator), checkpoint())
    for event in history { play_out(event, since) }

    mo = signed_in("mo")
    race = mo.send(Server.races.add(mayor))
    mo.send(Server.candidates.add(race, "Ann", "ann@example.com"))
    follow_link(since)
    expect mo.send(Server.candidates.list(race)).map(it => it.is_invited) == [false]
    expect signed_in("ann").send(Server.ballot.race(race)).is_running
  })
}

// What a moderator can try on Ann's account, in either of two races, and her accepting.
type Move =
  | naming(in_first: Bool)
  | removal(in_first: Bool)
  | disabling
  | enabling
  | invitation
  | withdrawal
  | acceptance

test "whatever a moderator does, whoever is running keeps their account" (moves: [Move; 12]) {
  set_time_limit(5m)
  play(() => {
    ((mo, _), since) = (invited("mo", :moderator), checkpoint())
    (first, second) = (mo.send(Server.races.add(mayor)), mo.send(Server.races.add(mayor)))
    play_out(:invitation, since)
    for move in moves {
      ann_id: Text = mo.send(Server.people.list()).first_where(it => it.name == "Ann")?.id else ""
      race = if move is :naming(true) | :removal(true) { first } else { second }
      match move {
        :naming(_) => _ = mo.post_call(Server.candidates.add(race, "Ann", "ann@example.com"))
        :removal(_) => mo.send(Server.candidates.remove(race, ann_id))
        :disabling | :enabling =>
          _ = mo.post_call(Server.people.set_disabled(ann_id, move is :disabling))
        :invitation => play_out(:invitation, since)
        :withdrawal => play_out(:withdrawal, since)
        :acceptance => play_out(:acceptance, since)
      }

      everyone = mo.send(Server.people.list())
      for nominee in mo.send(Server.ballot.list()).flat_map(it => it.nominees) {
        account = everyone.first_where(it => it.id == nominee.id) else panic("no account")
        expect not account.is_disabled
        expect account.is_invited or signed_in("ann").send(Server.account.my_name()) == "Ann"
      }
    }
  })
}

test "naming someone doesn't renew an invitation that the moderator couldn't have sent" {
  play(() => {
    (admin, (mo, _)) = (signed_in("admin"), invited("mo", :moderator))
    (role, is_disabled) = each((Role.moderator, false), (Role.admin, false), (Role.voter, true))
    admin.send(Server.people.invite("Ann", "ann@example.com", role))
    wait(1m)
    if is_disabled {
      admin.send(Server.people.set_disabled(id_of(admin, "ann"), true))
    }

    (race, since) = (mo.send(Server.races.add(mayor)), checkpoint())
    naming = Server.candidates.add(race, "Ann", "ann@example.com")
    if is_disabled {
      expect mo.send(naming) fails e and e.message.starts_with("That account is disabled.")
    } else {
      mo.send(naming)
    }

    wait(1m)
    expect since.outgoing_calls("MAIL ann@example.com").is_empty()
    expect mo.send(Server.candidates.list(race)).size == if is_disabled { 0 } else { 1 }
  })
}

test "nobody is in a race twice, by address or by name" {
  play(() => {
    admin = signed_in("admin")
    race = admin.send(Server.races.add(mayor))
    admin.send(Server.candidates.add(race, "Ann", "ann@example.com"))
    expect admin.send(Server.candidates.add(race, "Annie", "ANN@example.com")) fails e
      and e.message == "They're already in this race."
    expect admin.send(Server.candidates.add(race, "ANN", "other@example.com")) fails e
      and e.message.starts_with("Another candidate has that name.")
    expect admin.send(Server.candidates.add(race, "Bo", "nonsense")) fails e
      and e.message.contains("email address")
  })
}

const name_is_taken = "Another candidate has that name. Add an initial to tell them apart."

test "a name can't be in a race twice with other spacing, and trying saves and mails nothing" {
  play(() => {
    (town, admin) = (Town.usual(), signed_in("admin"))
    admin.send(Server.candidates.add(town.race, "Di Lee", "di@example.com"))
    (everyone, since) = (admin.send(Server.people.list()), checkpoint())
    for name in ["Di  Lee", "Di\u{a0}Lee"] {
      expect admin.send(Server.candidates.add(town.race, name, "lee@example.com")) fails e
        and e.message == name_is_taken
    }

    wait(1m)
    expect since.outgoing_calls("MAIL").is_empty() and admin.send(Server.people.list()) == everyone
    expect names_in(town) == ["Ann", "Bo", "Cy", "Di Lee"]
  })
}

test "a name is refused just if another candidate's has the same words" (names: [Typed; 4]) {
  set_time_limit(5m)
  play(() => {
    admin = signed_in("admin")
    race = admin.send(Server.races.add(mayor))
    var accepted = List<Typed>()
    for n, name in names {
      reply = admin.post_call(Server.candidates.add(race, name.text(), "c{n}@example.com"))
      is_repeat = accepted.any(it => it.repeats(name))
      expect reply.contains(name_is_taken) == is_repeat
      if not is_repeat { accepted.push(name) }
    }

    saved = admin.send(Server.candidates.list(race)).map(it => it.name)
    expect saved.sorted() == accepted.map(it => it.text()).sorted()
  })
}

test "a race has at most 30 candidates" {
  play(() => {
    admin = signed_in("admin")
    race = admin.send(Server.races.add(mayor))
    for n in 1..=30 {
      admin.send(Server.candidates.add(race, "No. {n}", "c{n}@example.com"))
    }

    expect admin.send(Server.candidates.add(race, "Ann", "ann@example.com")) fails e
      and e.message == "A race can have at most 30 candidates."
  })
}

test "deleting an invitation takes that candidate out of the race" {
  play(() => {
    admin = signed_in("admin")
    race = admin.send(Server.races.add(mayor))
    admin.send(Server.candidates.add(race, "Ann", "ann@example.com"))
    admin.send(Server.people.withdraw(id_of(admin, "ann")))
    expect admin.send(Server.candidates.list(race)).is_empty()
  })
}

test "a voter can't enter a race, or take anyone out" {
  play(() => {
    (admin, vera) = (signed_in("admin"), joined("vera"))
    race = admin.send(Server.races.add(mayor))
    admin.send(Server.candidates.add(race, "Ann", "ann@example.com"))
    expect vera.send(Server.candidates.add(race, "Vera", "vera@example.com")) fails e
      and e.kind is :forbidden
    expect vera.send(Server.candidates.remove(race, id_of(admin, "ann"))) fails e
      and e.kind is :forbidden
  })
}

// ## Once a race has opened

const admin_is_needed =
  "This race has opened, so an admin is needed to add a candidate or put one back."

fn names_in(town: Town) -> List<Text> {
  town.moderator.send(Server.candidates.list(town.race)).map(it => it.name)
}

test "only an admin puts a name on the ballot, even after closing or a restart" {
  play(() => {
    town = Town.small("+++", "---")
    town.take_out("ann")
    if each(false, true) { town.set_open(false) }
    if each(false, true) {
      kill()
      start([])
    }

    (everyone, since) = (town.moderator.send(Server.people.list()), checkpoint())
    for (name, address) in [("Ann", "mo"), ("Ann B.", "new"), ("Ann", "ann")] {
      naming = Server.candidates.add(town.race, name, "{address}@example.com")
      expect town.moderator.send(naming) fails e
        and e.kind is :forbidden
        and e.message == admin_is_needed
    }

    wait(1m)
    expect since.outgoing_calls("MAIL").is_empty() and names_in(town) == ["Bo"]
    expect town.moderator.send(Server.people.list()) == everyone

    signed_in("admin").send(Server.candidates.add(town.race, "Ann", "ann@example.com"))
    expect names_in(town) == ["Ann", "Bo"] and marks_of(town.ann, town.race) == "+++"
  })
}

test "a moderator is told that an admin is needed, and warned before taking anyone out"
    with test_tabs {
  play(() => {
    town = Town.small("+++", "---")
    (mo, admin) = (town.moderator.open_tab("/manage/{town.race}"), signed_in("admin"))
    expect mo.is_visible(admin_is_needed) and not mo.is_visible("Add candidate")
    mo.click("Remove Ann")
    expect mo.has_text(css("dialog"), "only an admin can put them back")
    mo.click("Remove")
    expect mo.texts(css(".entrant")) == ["Bo"]

    office = admin.open_tab("/manage/{town.race}")
    expect office.is_visible("Add candidate") and not office.is_visible(admin_is_needed)
    office.click("Remove Bo")
    expect not office.has_text(css("dialog"), "admin")
  })
}

test "a moderator is warned too before deleting a candidate's invitation" with test_tabs {
  play(() => {
    town = Town.small("+++", "---", is_open: false)
    town.moderator.send(Server.candidates.add(town.race, "Di", "di@example.com"))
    has_opened = each(false, true)
    town.set_open(has_opened)
    tab = town.moderator.open_tab("/people")
    tab.click("Change di@example.com")
    tab.click("Delete invitation")
    if has_opened {
      expect tab.has_text(css("dialog"), "only an admin can put them back")
      expect names_in(town) == ["Ann", "Bo", "Di"]
      tab.click("Delete")
    }

    expect names_in(town) == ["Ann", "Bo"]
  })
}

test "until a race first opens, a moderator takes candidates out and puts them back"
    with test_tabs {
  play(() => {
    town = Town.small("+++", "---", is_open: false)
    town.set_open(false)
    tab = town.moderator.open_tab("/manage/{town.race}")
    tab.click("Remove Ann")
    expect not tab.has_text(css("dialog"), "admin")
    tab.click("Remove")
    tab.type("Name on the ballot", "Ann B.")
    tab.type("Email", "ann@example.com")
    tab.click("Add candidate")
    expect tab.texts(css(".entrant")) == ["Ann B.", "Bo"]
    tab.click("Open to voters")
    expect tab.is_visible(admin_is_needed)
  })
}

test "of the names that a moderator sends as a race opens, none is added after it has" {
  play(() => {
    (town, admin) = (Town.small("+++", "---", is_open: false), signed_in("admin"))
    seen = tasks.map_index(4, i => {
      if i == 3 {
        admin.send(Server.races.set_open(town.race, true))
        return names_in(town)
      }

      for n in 5 * i..5 * i + 5 {
        naming = Server.candidates.add(town.race, "No. {n}", "c{n}@example.com")
        _ = town.moderator.post_call(naming)
      }

      List<Text>()
    })

    expect names_in(town) == seen[3]
  })
}
