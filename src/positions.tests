import tasks
import test_tabs { css }
import server/scenarios { TestClient, wait }
import ./account { signed_in }
import ./candidates
import ./main { play }
import ./people { id_of }
import ./statements { Wording }
import ./town { Town, marks_of, topics, wording_on }

with scenarios

test "a candidate changes only their own positions, and others have none to change" {
  play(() => {
    town = Town()
    marking = Server.positions.mark(town.race, town.statement("Parks"), :disagree)
    town.bo.send(marking)
    for other in [town.moderator, town.vera] {
      expect other.send(marking) fails e and e.message == "You aren't a candidate in this race."
      expect other.send(Server.positions.introduce(town.race, Edit.of("", "Hi"))) fails e
        and e.kind is :forbidden
    }

    expect marks_of(town.bo, town.race) == "---+++" and marks_of(town.ann, town.race) == "++++-+"
  })
}

test "new words silence every candidate on a statement, and a new background doesn't" {
  play(() => {
    town = Town()
    (id, first) = (town.statement("Trees"), wording_on("Trees"))
    explained = Wording { ..first, background: "There are 900." }
    _ = signed_in("admin").send(Server.statements.update(town.race, id, Edit.of(first, explained)))
    expect marks_of(town.ann, town.race) == "++++-+"

    reversed = Edit.of(explained, Wording { ..explained, text: "Fewer trees." })
    _ = town.moderator.send(Server.statements.update(town.race, id, reversed))
    expect marks_of(town.ann, town.race) == "++++-."
    expect town.ann.send(Server.positions.mark(town.race, id, :agree)) fails e
      and e.message == "That statement has been reworded or removed."
  })
}

test "a reason is never attached to the opposite stance" {
  play(() => {
    town = Town()
    parks = town.statement("Parks")
    explaining = Server.positions.explain(town.race, parks, :agree, Edit.of("", "Shade."))
    _ = town.ann.send(explaining)
    for (stance, reason) in [(Stance.agree, "Shade."), (Stance.disagree, "")] {
      town.ann.send(Server.positions.mark(town.race, parks, stance, "Shade."))
      expect town.ann.send(Server.positions.mine(town.race)).positions[0].reason == reason
    }

    expect town.ann.send(explaining) fails e and e.message.starts_with("Your position has changed")
  })
}

test "a candidate who is taken out can't edit, and finds their positions if they're put back" {
  play(() => {
    town = Town()
    town.moderator.send(Server.candidates.remove(town.race, id_of(town.moderator, "cy")))
    expect town.cy.send(Server.positions.mark(town.race, town.statement("Parks"), none)) fails e
      and e.kind is :forbidden
    signed_in("admin").send(Server.candidates.add(town.race, "Cy", "cy@example.com"))
    expect marks_of(town.cy, town.race) == "+-+-.."
  })
}

test "no position is lost when two candidates mark everything at once" {
  play(() => {
    town = Town()
    ids = topics.map(topic => town.statement(topic))
    _ = tasks.map_index(12, i => {
      if i % 2 == 0 {
        town.ann.post_call(Server.positions.mark(town.race, ids[i / 2], :disagree))
      } else {
        town.cy.post_call(Server.positions.mark(town.race, ids[i / 2], :agree))
      }
    })

    expect marks_of(town.ann, town.race) == "------" and marks_of(town.cy, town.race) == "++++++"
  })
}

test "a candidate marks, explains and withdraws a position on the page" with test_tabs {
  play(() => {
    town = Town()
    tab = town.cy.open_tab("/races/{town.race}/positions")
    expect tab.is_visible("4 of 6 marked")
    tab.click("Disagree: More Bikes.")
    expect tab.is_visible("5 of 6 marked") and marks_of(town.cy, town.race) == "+-+--."
    expect tab.texts(css("[aria-pressed=true]"))
      == ["Agree", "Disagree", "Agree", "Disagree", "Disagree", "No position"]

    tab.click("Add a reason: More Bikes.")
    tab.type("Why you disagree", "The hills are too steep.")
    tab.click("Save reason")
    tab.click("No position: More Bikes.")
    tab.click("Cancel")
    expect tab.texts(css("q")) == ["The hills are too steep."]
    tab.click("No position: More Bikes.")
    tab.click("Change it")
    expect tab.is_visible("4 of 6 marked") and tab.count(css("q")) == 0

    tab.type("Introduce yourself to voters", "I drive the 14 bus.")
    tab.click("Save introduction")
    expect town.cy.send(Server.positions.mine(town.race)).introduction == "I drive the 14 bus."
  })
}

test "a reason that's still being saved isn't deleted without a warning" with test_tabs {
  play(() => {
    town = Town()
    tab = town.cy.open_tab("/races/{town.race}/positions")
    tab.click("Add a reason: More Parks.")
    tab.type("Why you agree", "Shade.")
    tab.set_network(:late_request(3s))
    tab.click("Save reason")
    tab.click("Disagree: More Parks.")
    wait(45s)
    expect town.cy.send(Server.positions.mine(town.race)).positions[0].reason == "Shade."
    expect tab.screen().contains("That would delete a reason that you've just saved")

    tab.click("Disagree: More Parks.")
    tab.click("Change it")
    expect marks_of(town.cy, town.race) == "--+-.." and tab.count(css("q")) == 0
  })
}

test "a reason from another device isn't deleted without a warning" with test_tabs {
  play(() => {
    town = Town()
    tab = town.cy.open_tab("/races/{town.race}/positions")
    tab.set_network(:late_request(3s))
    tab.click("No position: More Parks.")
    shade: Edit<Paragraph> = Edit.of("", "Shade.")
    _ = town.cy.send(Server.positions.explain(town.race, town.statement("Parks"), :agree, shade))
    wait(45s)
    expect town.cy.send(Server.positions.mine(town.race)).positions[0].reason == "Shade."
  })
}
