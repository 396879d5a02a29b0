// One statement, and the ways to answer it.
import icons { Icon }
import locale
import widgets/shortcuts { Command }
import /src/answers
import /src/matching/score { Answer, Response, Stance }
import /src/quiz { Question, Quiz }
import ../stances { StanceIcon, label }

// ## When the card starts afresh
//
// Someone's edit can change which statement is best at any time, and her answer mustn't go to one
// that she never saw. So a card keeps the statement that it was first given, and its switch. Its
// key changes, which gives her the quiz's next statement with the switch off, just when:
// - Her own responses change, on any device. `Quiz.responses` is sent only for this.
// - She responds to a statement that turns out to have gone.
// - She presses "Keep going", and her quiz has changed since she looked.
//
// While she looks at her result so far, her card is only hidden, so it comes back as it was if that
// closes by itself. The card goes when the quiz ends, and when she reloads or leaves the screen.
//
// After Back or a reload, the page puts the switch back as she left it if its keys are the same.
// The card's key doesn't say which statement it has, so the switch's form has that as a second key.

// Whether she's looking at her result so far. The quiz screen holds this, since it draws that.
pub type Looking {
  looked_at: Quiz? = none,  // Her quiz as it was when she asked to look.
  times_changed: Int = 0,   // How often it had changed by the time that she kept going.
}

pub fn Looking.new() -> Looking { Looking {} }

pub fn Looking.is_on(self, current: Quiz) -> Bool {
  @looked_at is not none and current.so_far is not none
}

pub fn Looking.start(edit self, current: Quiz) { @looked_at = current }

pub fn Looking.stop(edit self) { @looked_at = none }

pub fn Looking.keep_going(edit self, current: Quiz) {
  if @looked_at != current { @times_changed += 1 }
  @stop()
}

// Draws nothing if the quiz has ended, or while she looks at her result so far.
pub view QuestionCard(race_id: Text, current: Quiz, looking: Looking, on.stop_looking) {
  // This has to be a plain var. If `on.gone` might lead to a save, as through an `edit` parameter,
  // Stet would no longer find out after a reload whether her answer was saved, and Undo would stay
  // off.
  var times_gone = 0

  // A result so far that has gone doesn't come back until she looks again.
  task stop_looking {
    run while current.so_far is none

    on.stop_looking()
  }

  if current.question is some(question) {
    <Card
      key={(copy current.responses, @times_gone, looking.times_changed)}
      race_id={race_id}
      current={current}
      first_question={question}
      is_hidden={looking.is_on(current)}
      on.gone={@times_gone += 1}
    />
  }
}

// ## The card

type Choice = side(Stance) | skip | toggle_double

const commands: List<Command<Choice>> = [
  Command { id: :side(:agree), label: "agree", keys: "a" },
  Command { id: :side(:disagree), label: "disagree", keys: "d" },
  Command { id: :skip, label: "skip", keys: "s" },
  Command { id: :toggle_double, label: "count double", keys: "2" },
]

// A hidden card hears no keys. `on.gone` says that she responded, and the statement had gone.
view Card(race_id: Text, current: Quiz, first_question: Question, is_hidden: Bool, on.gone) {
  var shown = first_question
  live wording = @shown.statement.wording
  live statement_number = current.answered + current.skipped + 1
  live sought = if current.seats > 1 and current.standings.any(it => it.points > 0) {
    "anyone else"
  } else {
    "anyone"
  }

  var is_double = false
  var listener = shortcuts.Listener()

  action respond(response: Response) {
    skip if running

    await Server.answers.respond(race_id, @shown.statement.id, response) catch error {
      if error.kind is :not_found { await on.gone() }
      fail error
    }
  }

  fn choose(choice: Choice) {
    match choice {
      :side(stance) => respond(:answered(Answer { stance, is_double: @is_double }))
      :skip => respond(:skipped)
      :toggle_double => if not respond.running { @is_double = not @is_double }
    }
  }

  // A held key would otherwise answer the next statement unread.
  fn press(key: KeyEvent) {
    if not key.repeat and @listener.press(key, commands) is some(choice) { choose(choice) }
  }

  if is_hidden { return }

  <div
    aria-labelledby="asked"
    class="card stack feature question"
    role="group"
    tabindex="-1"
    autofocus
    aria-busy={respond.running}
    on.keydown={press(event)}
  >
    <div class="words">
      <p class="topic">"Statement {@statement_number} · {@wording.topic}"</p>
      <h2 id="asked">{@wording.text}</h2>
      <p class="muted">{@wording.background}</p>
    </div>
    <form key={@shown.statement.id}>
      <label>
        <input type="checkbox" role="switch" checked={edit @is_double} disabled={respond.running}/>
        "This matters to me: count it double"
      </label>
    </form>
    <div class="choices">
      for stance in Stance.all {
        <button class="primary" on.click={choose(:side(stance))}>
          <StanceIcon stance={stance}/>{label(stance)}
        </button>
      }
      <button class="skip" on.click={choose(:skip)}>"Skip"</button>
    </div>
    <div class="notes">
      <p class="why">
        if @shown.separates.is_empty() {
          <Icon name={icons.search}/>
          " Asked to see whether {@sought} matches you"
        } else {
          <Icon name={icons.split}/>
          " Picked to tell {names_of(@shown.separates, current.seats)} apart."
        }
      </p>
      <p class="keys wide-only">
        for command in commands key command.label {
          <span><shortcuts.KeyCaps keys={command.keys}/>" {command.label}"</span>
        }
      </p>
    </div>
  </div>
}

// With several seats, those who are fighting for the last one needn't be her closest.
fn names_of(group: [Text], seats: Int) -> Text {
  if group.size <= 3 { return locale.list(group) }
  if seats > 1 { "{group.size} contenders" } else { "your {group.size} closest candidates" }
}
