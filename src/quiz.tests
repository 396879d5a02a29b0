// The expected figures are worked out by hand, from the positions in `Town.new`.
import calls { Edit, Seen }
import server/scenarios
import ./main { play }
import ./people { id_of }
import ./positions
import ./statements { Wording }
import ./town { Town, agree, agree_double, disagree, wording_on }
import ./answers

with scenarios

test "each candidate has a place, points and a best possible score" {
  play(() => {
    town = Town()
    town.vera_says("Buses", agree_double)
    town.vera_says("Homes", agree)
    town.vera_says("Trees", :skipped)
    quiz = town.veras_quiz()
    expect quiz.standings.map(it => "{it.place} {it.name} {it.points}-{it.best} {it.is_out}")
      == ["1 Ann 3-11 false", "2 Cy 1-5 false", "3 Bo 0-8 true"]
    expect (quiz.full_marks, quiz.answered, quiz.skipped, quiz.unasked) == (3, 2, 1, 3)
    expect quiz.question?.statement.wording.topic == "Taxes"
      and quiz.question?.separates == ["Ann", "Cy"]
  })
}

test "there's a result so far from her first answer, and not a skip, until the quiz ends" {
  play(() => {
    town = Town()
    town.vera_says("Trees", :skipped)
    expect town.veras_quiz().so_far is none
    town.vera_says("Parks", disagree)
    expect town.veras_quiz().so_far == :undecided
    town.vera_says("Homes", agree)
    expect town.veras_quiz().so_far == :tied
    town.vera_says("Buses", agree_double)
    expect town.veras_quiz().so_far == :unsettled
    town.settle_on_ann()
    expect town.veras_quiz().verdict is :settled and town.veras_quiz().so_far is none
  })
}

test "a settled match reopens when a candidate's edit could overturn it" {
  play(() => {
    town = Town()
    town.settle_on_ann()
    expect town.veras_quiz().verdict is :settled
    expect town.veras_quiz().standings.filter(it => it.lot is :matched).map(it => it.name)
      == ["Ann"]
    expect town.veras_quiz().question is none

    town.cy.send(Server.positions.mark(town.race, town.statement("Trees"), :disagree))
    expect town.veras_quiz().verdict is :undecided
  })
}

test "a removed statement or candidate no longer counts" {
  play(() => {
    town = Town()
    town.settle_on_ann()
    town.remove_statement("Bikes")
    expect town.veras_quiz().full_marks == 3
      and town.veras_quiz().latest_id == town.statement("Homes")

    town.moderator.send(Server.candidates.remove(town.race, id_of(town.moderator, "ann")))
    expect town.veras_quiz().standings.map(it => it.name) == ["Cy", "Bo"]
  })
}

test "words that are removed or changed, and then come back, bring no answer or position back" {
  play(() => {
    town = Town()
    town.vera_says("Buses", agree_double)
    buses = town.written_on("Buses")
    if each(false, true) {
      town.remove_statement("Buses")
      town.moderator.send(Server.statements.add(town.race, wording_on("Buses")))
    } else {
      fewer = Wording { ..buses.wording, text: "Fewer Buses." }
      for change in [Edit.of(buses.wording, fewer), Edit.of(fewer, buses.wording)] {
        _ = town.moderator.send(
          Server.statements.update(town.race, town.statement("Buses"), change)
        )
      }
    }

    expect town.vera.send(Server.answers.respond(town.race, buses.id, agree)) fails e
      and e.kind is :not_found
    expect town.ann.send(Server.positions.mark(town.race, buses.id, :agree)) fails e
      and e.kind is :not_found
    expect town.veras_quiz().unasked == 6
    town.vera_says("Buses", agree)
    expect town.veras_quiz().standings.map(it => it.points) == [0, 0, 0]
  })
}
