// The quiz, which gives way to its result once there's nothing more worth asking.
import icons { Icon }
import /src/answers
import /src/quiz { Quiz }
import ../race_layout { RaceLayout }
import ./outcome { Outcome }
import ./question_card { QuestionCard }
import ./reasons { Reasons }
import ./standings { Standings }

view QuizScreen(race_id: Text) at "/races/{race_id}" in RaceLayout {
  live current = await Server.quiz.current(race_id)
  live number = @current.answered + @current.skipped + 1
  var gone_count = 0  // How often she has been told that her statement has gone.

  <div class="with-aside">
    <div class="stack" tabindex="-1">
      if @current.question is some(question) {
        <QuestionCard
          race_id={race_id}
          current={@current}
          question={question}
          number={@number}
          on.gone={@gone_count += 1}
          key={(@current.responded_ids, @gone_count)}
        />
      } else {
        <Outcome current={@current}/>
      }
      <QuizFooter race_id={race_id} current={@current}/>
    </div>
    <Standings current={@current}/>
    if @current.question is none and @current.answered > 0 {
      <Reasons race_id={race_id} seats={@current.seats} standings={@current.standings}/>
    }
  </div>
}

view QuizFooter(race_id: Text, current: Quiz) {
  <div class="row">
    if current.latest_id is some(id) {
      <button class="ghost small" on.click={await Server.answers.respond(race_id, id, :unasked)}>
        <Icon name={icons.undo_2}/>"Undo last answer"
      </button>
    }
    if current.question is none and current.skipped > 0 {
      <a class="button small" href="/races/{race_id}/answers">"Go back to what you skipped"</a>
    }
    <small class="muted end">
      <Icon name={icons.lock}/>" No candidate or moderator can see your answers."
    </small>
  </div>
}
