// The quiz, which gives way to its result once there's nothing more worth asking, or while she
// looks at her result so far.
import icons { Icon }
import notices { Notice }
import /src/answers
import /src/quiz { Quiz }
import ../race_layout { RaceLayout }
import ./outcome { Outcome }
import ./question_card { QuestionCard, Looking }
import ./reasons { Reasons }
import ./standings { Standings }

view QuizScreen(race_id: Text) at "/races/{race_id}" in RaceLayout {
  live current = await Server.quiz.current(race_id)
  var looking = Looking()
  live is_looking = @looking.is_on(@current)
  live has_outcome = @current.question is none or @is_looking

  fn look() {
    @looking.start(@current)
    scroll_to_top()
  }

  fn keep_going() {
    @looking.keep_going(@current)
    scroll_to_top()
  }

  <div class="with-aside">
    <div class="stack" tabindex="-1">
      <QuestionCard
        race_id={race_id}
        current={@current}
        looking={@looking}
        on.stop_looking={@looking.stop()}
      />
      if @has_outcome { <Outcome current={@current}/> }
      <QuizFooter race_id={race_id} current={@current} has_outcome={@has_outcome}>
        if @is_looking {
          <button class="primary" on.click={keep_going()}>"Keep going"</button>
        } else if @current.so_far is not none {
          <button class="small" on.click={look()}>"Show my result so far"</button>
        }
      </QuizFooter>
    </div>
    <Standings current={@current}/>
    if @has_outcome and @current.answered > 0 {
      <Reasons race_id={race_id} seats={@current.seats} standings={@current.standings}/>
    }
  </div>
}

// The buttons are below the card, so on a phone the top of the next one would be out of sight.
fn scroll_to_top() { Window.scroll("html", 0, 0) }

// A reload empties `respond.pending`, though her answer may still be on its way. The only sign of
// that is Stet's notice that a change "may not have been saved". This has to read its words, since
// the notice that the save has failed is of the same kind, and Undo has to come back after that
// one. A test in undo_page.tests fails if Stet rewords it.
fn doubts_a_save(notice: Notice) -> Bool {
  notice.kind is :unsaved_work and notice.text.contains("may not have been saved")
}

view QuizFooter(race_id: Text, current: Quiz, has_outcome: Bool, children: view()) {
  // Until a response is saved, `latest_id` is the one before it.
  live is_saving = not Server.answers.respond.pending.is_empty() or notices.all.any(doubts_a_save)

  <div class="row">
    children()
    if current.latest_id is some(id) {
      <button
        class="ghost small"
        disabled={@is_saving}
        on.click={await Server.answers.undo(race_id, id)}
      >
        <Icon name={icons.undo_2}/>"Undo last answer"
      </button>
    }
    if has_outcome and current.skipped > 0 {
      <a class="button small" href="/races/{race_id}/answers">"Go back to what you skipped"</a>
    }
    <small class="muted end">
      <Icon name={icons.lock}/>" No candidate or moderator can see your answers."
    </small>
  </div>
}
