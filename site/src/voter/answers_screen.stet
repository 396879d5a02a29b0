// Every statement in a race, where a voter can change her mind or answer one that she wasn't asked.
import router
import widgets/dialog
import /src/answers { OwnAnswer }
import /src/matching/score { Answer, Response, Stance }
import /src/quiz
import ../race_layout { RaceLayout }
import ../stances { StancePicker, StatementLine }
import ./standings { Standings }

view AnswersScreen(race_id: Text) at "/races/{race_id}/answers" in RaceLayout {
  live own = await Server.answers.mine(race_id)
  live current = await Server.quiz.current(race_id)

  action start_over() {
    skip if running

    if await dialog.confirm(
      "Erase your answers in this race?",
      accept: "Erase",
      is_destructive: true,
    ) {
      await Server.answers.erase(race_id)
      router.push("/races/{race_id}")
    }
  }

  <div class="with-aside">
    <div class="stack">
      <div class="row">
        <h2>"You've answered {@current.answered} of {@own.size}"</h2>
        if @current.latest_id is not none {
          <button class="end" on.click={start_over()}>"Start over"</button>
        }
      </div>
      <p class="muted">
        "Change any answer, or give one that you weren't asked for. The ranking follows."
      </p>
      <ul class="list statements">
        for entry in @own key entry.statement.id { <AnswerRow race_id={race_id} entry={entry}/> }
      </ul>
    </div>
    <Standings current={@current}/>
  </div>
}

view AnswerRow(race_id: Text, entry: OwnAnswer) {
  live id = entry.statement.id
  live text = entry.statement.wording.text

  // A second change builds on one that's still being saved, so that it doesn't undo it.
  live saving = Server.answers.respond.pending.last_where(call => call.args.statement_id == @id)
  live response = @saving?.args.response else entry.response
  live answer: Answer? = if @response is :answered(given) { given } else { none }

  action save(stance: Stance?, is_double: Bool) {
    chosen: Response = if stance is some(side) {
      :answered(Answer { stance: side, is_double })
    } else {
      :skipped
    }

    Server.answers.respond(race_id, @id, chosen)
  }

  <li>
    <div>
      <StatementLine wording={entry.statement.wording}/>
      <small>{entry.statement.wording.background}</small>
    </div>
    <div class="reply">
      <StancePicker
        about={@text}
        stance={@answer?.stance}
        neither="Skip"
        is_blank={@response is :unasked}
        on.pick={save(value, @answer?.is_double == true)}
      />
      if @answer is some(answer) {
        <label>
          <input
            type="checkbox"
            role="switch"
            aria-label="Count double: {@text}"
            checked={answer.is_double}
            on.change={save(answer.stance, checked)}
          />
          "Count double"
        </label>
      }
    </div>
  </li>
}
