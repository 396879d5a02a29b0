import calls { Edit }
import test_tabs { css }
import server/scenarios
import ./main { play }
import ./quiz_tab { compared, open_quiz }
import ./town { Town, agree, disagree }
import ./positions

test "the result shows what put the leader ahead of each rival" with scenarios, test_tabs {
  play(() => {
    town = Town()
    town.settle_on_ann()
    town.vera_says("Taxes", disagree)
    _ = town.cy.send(
      Server.positions.explain(
        town.race,
        town.statement("Buses"),
        :disagree,
        Edit.of("", "They run empty."),
      )
    )

    tab = open_quiz(town)
    expect compared(tab) == [
      "Where Ann is closer to you: +3",
      "Where Cy is closer to you: +1",
      "Where they score the same",
    ]
    expect tab.texts(css(".round .topic")) == ["Buses", "Bikes", "Taxes", "Homes"]
    expect tab.texts(css(".round .badge"))
      == ["You agree ×2", "You disagree", "You disagree", "You agree"]
    expect tab.texts(css(".stand p")).chunks(2).map(pair => pair.join(", ")) == [
      "Ann is with you (+2), Cy takes the other side",
      "Ann is with you (+1), Cy hasn't said",
      "Ann takes the other side, Cy is with you (+1)",
      "Ann is with you (+1), Cy is with you (+1)",
    ]
    expect tab.texts(css(".stand:last-child q")) == ["They run empty."]

    tab.click("vs. Bo")
    expect compared(tab) == ["Where Ann is closer to you: +4", "Where they score the same"]
  })
}
