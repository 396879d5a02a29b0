import tasks
import test_tabs { css, open_tab }
import server/scenarios { TestClient, anonymous, checkpoint, wait }
import ./account { mailed_code, signed_in }
import ./candidates
import ./main { play }
import ./people
import ./reset
import ./roles { Role }
import ./town { Town }

// Returns someone whom the admin has invited, and their account's id.
pub fn invited(name: Str, role: Role = :voter) -> (TestClient, Text) {
  (admin, since) = (signed_in("admin"), checkpoint())
  admin.send(Server.people.invite(name, "{name}@example.com", role))
  anonymous().send(Server.reset.set_password(mailed_code(name, since), "a-password"))
  (signed_in(name), id_of(admin, name))
}

pub fn id_of(staff: TestClient, name: Str) -> Text {
  everyone = staff.send(Server.people.list())
  copy (everyone.first_where(it => it.email == "{name}@example.com") else panic("not listed")).id
}

test "an admin invites someone as a moderator, demotes them, and disables them"
    with scenarios, test_tabs {
  play(() => {
    (office, since) = (signed_in("admin").open_tab("/account"), checkpoint())
    office.click("People")
    office.type("Their name", "ann")
    office.type("Their email", "ann@example.com")
    office.type("Their role", "moderator")
    office.click("Invite")
    anonymous().send(Server.reset.set_password(mailed_code("ann", since), "a-password"))

    ann = signed_in("ann")
    expect ann.send(Server.people.list()).size == 2
    office.click("Change ann@example.com")
    office.click("Make voter")
    expect ann.send(Server.people.list()) fails e and e.kind is :forbidden
    office.click("Change ann@example.com")
    office.click("Disable")
    expect ann.send(Server.people.list()) fails e and e.kind is :signed_out
  })
}

test "a moderator can't give a role, or change their equals or an admin" with scenarios {
  play(() => {
    ((ann, _), _) = (invited("ann", :moderator), invited("bo", :moderator))
    inviting = Server.people.invite("cy", "cy@example.com", :moderator)
    expect ann.send(inviting) fails e and e.kind is :forbidden
    for person in ann.send(Server.people.list()) {
      expect ann.send(Server.people.set_disabled(person.id, true)) fails e and e.kind is :forbidden
    }
  })
}

test "an admin can disable another, even the first, but not themselves" with scenarios {
  play(() => {
    ((ann, ann_id), first) = (invited("ann", :admin), signed_in("admin"))
    ann.send(Server.people.set_disabled(id_of(ann, "admin"), true))
    expect first.send(Server.people.list()) fails e and e.kind is :signed_out
    expect ann.send(Server.people.set_disabled(ann_id, true)) fails e and e.kind is :forbidden
  })
}

// ## Candidates' accounts

test "only an admin disables someone who is running, in an open race or a closed one"
    with scenarios {
  play(() => {
    town = Town.small("+++", "---", is_open: each(false, true))
    disabling = Server.people.set_disabled(id_of(town.moderator, "ann"), true)
    expect town.moderator.send(disabling) fails e
      and e.kind is :forbidden
      and e.message == "They're running in a race, so only an admin can disable them."
    expect town.ann.send(Server.account.my_name()) == "ann"

    signed_in("admin").send(disabling)
    expect town.ann.send(Server.account.my_name()) fails e and e.kind is :signed_out
  })
}

test "nobody names a disabled account as a candidate, until it's enabled again" with scenarios {
  play(() => {
    town = Town.small("+++", "---", is_open: false)
    (mo, vera_id) = (copy town.moderator, id_of(town.moderator, "vera"))
    (staff, naming) =
      (signed_in(each("mo", "admin")), Server.candidates.add(town.race, "Vera", "Vera@example.com"))
    mo.send(Server.people.set_disabled(vera_id, true))
    expect staff.send(naming) fails e
      and e.message == "That account is disabled. Enable it before you name them as a candidate."

    mo.send(Server.people.set_disabled(vera_id, false))
    staff.send(naming)
    expect mo.send(Server.candidates.list(town.race)).map(it => it.name) == ["Ann", "Bo", "Vera"]
  })
}

test "a moderator isn't offered to disable a candidate, but can enable one"
    with scenarios, test_tabs {
  play(() => {
    town = Town.small("+++", "---", is_open: false)
    town.moderator.send(Server.candidates.add(town.race, "Di", "di@example.com"))
    office = signed_in("admin").open_tab("/people")
    for target in ["Change bo@example.com", "Disable"] { office.click(target) }

    tab = town.moderator.open_tab("/people")
    expect not tab.is_visible("Change ann@example.com")
    for (name, offered) in [("vera", "Disable"), ("bo", "Enable"), ("di", "Delete invitation")] {
      tab.click("Change {name}@example.com")
      expect tab.texts(css("[role=menuitem]")) == [offered]
      tab.press("escape")
    }
  })
}

test "if someone is named and disabled at once, just one of those is saved" with scenarios {
  play(() => {
    town = Town.small("+++", "---", is_open: false)
    (mo, vera_id, naming_task) = (copy town.moderator, id_of(town.moderator, "vera"), each(0, 1))
    replies = tasks.map_index(2, i => {
      if i == naming_task {
        mo.post_call(Server.candidates.add(town.race, "Vera", "vera@example.com"))
      } else {
        mo.post_call(Server.people.set_disabled(vera_id, true))
      }
    })

    expect replies.count(reply => reply.status() == 200) == 1
  })
}
