import test_tabs { css }
import server/scenarios { anonymous }
import ./main { play }
import ./races
import ./town { Town }

with scenarios

test "the ballot lists an open race, with its candidates in the order of their names"
    with test_tabs {
  play(() => {
    tab = Town().vera.open_tab("/")
    expect tab.texts(css(".race h2")) == ["Mayor"]
    expect tab.texts(css(".nominee")) == ["Ann", "Bo", "Cy"]
  })
}

test "a closed race is seen only by moderators and its candidates" with test_tabs {
  play(() => {
    town = Town()
    town.moderator.send(Server.races.set_open(town.race, false))
    expect town.vera.open_tab("/").has_text(css("main"), "No races are open yet.")
    expect town.vera.send(Server.ballot.race(town.race)) fails e
      and e.message == "That race isn't open."
    expect anonymous().send(Server.ballot.list()) fails e and e.kind is :signed_out
    expect town.ann.send(Server.ballot.race(town.race)).is_running
    expect not town.moderator.send(Server.ballot.race(town.race)).is_running
  })
}
