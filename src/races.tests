import test_tabs { css }
import server/scenarios { anonymous, kill, start }
import ./account { joined, signed_in }
import ./main { play }

with scenarios

pub const mayor = RaceDetails { title: "Mayor", summary: "" }

test "a moderator adds a race, which needs a title" with test_tabs {
  play(() => {
    tab = signed_in("admin").open_tab("/manage")
    tab.type("Title", " ")
    tab.click("Add race")
    expect tab.is_visible("Enter a title of up to 80 characters.")
    tab.type("Title", "Mayor")
    tab.click("Add race")
    tab.visit("/manage")
    expect tab.texts(css("main li strong")) == ["Mayor"]
    expect tab.texts(css("main li .badge")) == ["Closed"]
  })
}

test "a race is added once, even if it's sent again after the server is killed" {
  play(() => {
    same_call = signed_in("admin").with_header("idempotency-key", "k1")
    id = same_call.send(Server.races.add(mayor))
    kill()
    start([])
    expect same_call.send(Server.races.add(mayor)) == id
    expect signed_in("admin").send(Server.races.list()).size == 1
  })
}

test "neither a voter nor a stranger can add a race" {
  play(() => {
    expect joined("vera").send(Server.races.add(mayor)) fails e and e.kind is :forbidden
    expect anonymous().send(Server.races.add(mayor)) fails e and e.kind is :signed_out
  })
}

test "a moderator renames a race" with test_tabs {
  play(() => {
    admin = signed_in("admin")
    tab = admin.open_tab("/manage/{admin.send(Server.races.add(mayor))}")
    tab.click("Edit details")
    tab.type("Title", "Mayor of Alder Falls")
    tab.click("Save")
    expect tab.texts(css("h1")) == ["Mayor of Alder Falls"]
  })
}
