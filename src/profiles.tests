import test_tabs { css }
import server/scenarios
import ./main { play }
import ./races
import ./town { Town }

with scenarios

test "a voter compares the candidates' positions, and sees silence as silence" with test_tabs {
  play(() => {
    town = Town()
    tab = town.vera.open_tab("/races/{town.race}/candidates")
    expect tab.texts(css(".profiles small")) == [6, 6, 4].map(n => "Has a position on {n} of 6")
    expect tab.texts(css("thead th")) == ["Statement", "Ann", "Bo", "Cy"]
    tab.type("Search", "bikes")
    expect tab.texts(css(".position")) == ["Disagrees", "Agrees", "Hasn't said"]
  })
}

test "a voter can't read the positions in a closed race" {
  play(() => {
    town = Town()
    town.moderator.send(Server.races.set_open(town.race, false))
    expect town.vera.send(Server.profiles.compare(town.race)) fails e and e.kind is :not_found
  })
}
