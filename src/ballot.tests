import test_tabs { css }
import server/scenarios { anonymous }
import ./main { play }
import ./quiz_tab { ballot_card, open_quiz }
import ./races
import ./town { Town, agree, agree_double }

with scenarios

test "the ballot lists an open race, with its candidates in the order of their names"
    with test_tabs {
  play(() => {
    tab = Town().vera.open_tab("/")
    expect tab.texts(css(".race h2")) == ["Mayor"]
    expect tab.texts(css(".nominee")) == ["Ann", "Bo", "Cy"]
  })
}

test "a closed race is seen only by moderators and its candidates" with test_tabs {
  play(() => {
    town = Town()
    town.moderator.send(Server.races.set_open(town.race, false))
    expect town.vera.open_tab("/").has_text(css("main"), "No races are open yet.")
    expect town.vera.send(Server.ballot.race(town.race)) fails e
      and e.message == "That race isn't open."
    expect anonymous().send(Server.ballot.list()) fails e and e.kind is :signed_out
    expect town.ann.send(Server.ballot.race(town.race)).is_running
    expect not town.moderator.send(Server.ballot.race(town.race)).is_running
  })
}

test "the ballot shows a voter how far she has got" with test_tabs {
  play(() => {
    town = Town()
    town.vera_says("Parks", agree)
    expect town.vera.open_tab("/").texts(css(".progress > *"))
      == ["A tie Ann, Bo, and Cy are tied", "1 answered so far", "Continue"]
    town.settle_on_ann()
    expect town.vera.open_tab("/").texts(css(".progress p"))
      == ["Settled Ann is your closest match"]
  })
}

test "a card offers \"See why\" once the quiz has ended, and says if its race is closed"
    with test_tabs {
  play(() => {
    town = Town.usual()
    for topic in ["Parks", "Buses"] { town.vera_says(topic, agree_double) }
    expect ballot_card(open_quiz(town)) == ["Settled Ann is your closest match", "See why"]
    expect not town.ann.open_tab("/").is_visible("Closed to voters")

    town.set_open(false)
    for insider in [town.ann, town.moderator] {
      expect insider.open_tab("/").texts(css(".race .badge")) == ["Closed to voters"]
    }
  })
}

test "the ballot tells a candidate what they have yet to mark" with test_tabs {
  play(() => {
    tab = Town().cy.open_tab("/")
    expect tab.has_text(css(".alert"), "You have no position on 2 statements.")
    tab.click("Edit your positions")
    expect tab.is_visible("Where do you stand?")
  })
}
