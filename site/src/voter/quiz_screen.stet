// The quiz, which gives way to its result once there's nothing more worth asking, or while she
// looks at her result so far.
import icons { Icon }
import notices { Notice }
import /src/answers
import /src/quiz { Quiz }
import ../race_layout { RaceLayout }
import ./outcome { Outcome }
import ./question_card { QuestionCard }
import ./reasons { Reasons }
import ./standings { Standings }

view QuizScreen(race_id: Text) at "/races/{race_id}" in RaceLayout {
  live current = await Server.quiz.current(race_id)
  live number = @current.answered + @current.skipped + 1
  var card_number = 0          // This goes up to give her a new card, though she hasn't responded.
  var looked_at: Quiz? = none  // Her quiz as it was when she asked for her result so far.
  live is_looking = @looked_at is not none and @current.so_far is not none
  live has_outcome = @current.question is none or @is_looking

  // A result so far that has gone doesn't come back until she looks again.
  task stop_looking {
    run while @current.so_far is none

    @looked_at = none
  }

  fn look() {
    @looked_at = @current
    scroll_to_top()
  }

  // Looking never changes what she's asked, so her card comes back as she left it, unless her quiz
  // has changed meanwhile.
  fn keep_going() {
    if @looked_at != @current { @card_number += 1 }
    @looked_at = none
    scroll_to_top()
  }

  <div class="with-aside">
    <div class="stack" tabindex="-1">
      if @current.question is some(question) {
        <QuestionCard
          race_id={race_id}
          current={@current}
          question={question}
          number={@number}
          is_hidden={@is_looking}
          on.gone={@card_number += 1}
          key={(@current.responses, @card_number)}
        />
      }
      if @has_outcome { <Outcome current={@current}/> }
      <QuizFooter race_id={race_id} current={@current} has_outcome={@has_outcome}>
        if @is_looking {
          <button class="primary" on.click={keep_going()}>"Keep going"</button>
        } else if @current.so_far is not none {
          <button class="small" on.click={look()}>"Show my result so far"</button>
        }
      </QuizFooter>
    </div>
    <Standings current={@current}/>
    if @has_outcome and @current.answered > 0 {
      <Reasons race_id={race_id} seats={@current.seats} standings={@current.standings}/>
    }
  </div>
}

// The buttons are below the card, so on a phone the top of the next one would be out of sight.
fn scroll_to_top() { Window.scroll("html", 0, 0) }

// After a reload, this notice is the only sign of a save that's still on its way. Its kind is also
// that of the one which says that the save has failed.
fn doubts_a_save(notice: Notice) -> Bool {
  notice.kind is :unsaved_work and notice.text.contains("may not have been saved")
}

view QuizFooter(race_id: Text, current: Quiz, has_outcome: Bool, children: view()) {
  // Until a response is saved, `latest_id` is the one before it.
  live is_saving = not Server.answers.respond.pending.is_empty() or notices.all.any(doubts_a_save)

  <div class="row">
    children()
    if current.latest_id is some(id) {
      <button
        class="ghost small"
        disabled={@is_saving}
        on.click={await Server.answers.undo(race_id, id)}
      >
        <Icon name={icons.undo_2}/>"Undo last answer"
      </button>
    }
    if has_outcome and current.skipped > 0 {
      <a class="button small" href="/races/{race_id}/answers">"Go back to what you skipped"</a>
    }
    <small class="muted end">
      <Icon name={icons.lock}/>" No candidate or moderator can see your answers."
    </small>
  </div>
}
