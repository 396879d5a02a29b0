// One statement, and the ways to answer it.
import icons { Icon }
import locale
import widgets/shortcuts { Command }
import /src/answers
import /src/matching/score { Answer, Response, Stance }
import /src/quiz { Question, Quiz }
import ../stances { StanceIcon, label }

type Choice = side(Stance) | skip | toggle_double

const commands: List<Command<Choice>> = [
  Command { id: :side(:agree), label: "agree", keys: "a" },
  Command { id: :side(:disagree), label: "disagree", keys: "d" },
  Command { id: :skip, label: "skip", keys: "s" },
  Command { id: :toggle_double, label: "count double", keys: "2" },
]

// Give this a key that changes when the voter responds, and at `on.gone`, which says that she tried
// to and the statement had gone. Nobody else's edit may change the key while she reads.
// A hidden card hears no keys, and keeps its statement and its switch.
pub view QuestionCard(
  race_id: Text,
  current: Quiz,
  question: Question,
  number: Int,
  is_hidden: Bool,
  on.gone,
) {
  // Someone's edit can change which statement is best. The card keeps the one that the voter is
  // reading, or her answer could go to one that she never saw.
  var shown = question
  live wording = @shown.statement.wording
  live has_match = current.seats > 1 and current.standings.any(it => it.points > 0)
  var is_double = false
  var listener = shortcuts.Listener()

  action respond(response: Response) {
    skip if running

    await Server.answers.respond(race_id, @shown.statement.id, response) catch error {
      if error.kind is :not_found { await on.gone() }
      fail error
    }
  }

  fn choose(choice: Choice) {
    match choice {
      :side(stance) => respond(:answered(Answer { stance, is_double: @is_double }))
      :skip => respond(:skipped)
      :toggle_double => if not respond.running { @is_double = not @is_double }
    }
  }

  // A held key would otherwise answer the next statement unread.
  fn press(key: KeyEvent) {
    if not key.repeat and @listener.press(key, commands) is some(choice) { choose(choice) }
  }

  if is_hidden { return }

  <div
    aria-labelledby="asked"
    class="card stack feature question"
    role="group"
    tabindex="-1"
    autofocus
    aria-busy={respond.running}
    on.keydown={press(event)}
  >
    <div class="words">
      <p class="topic">"Statement {number} · {@wording.topic}"</p>
      <h2 id="asked">{@wording.text}</h2>
      <p class="muted">{@wording.background}</p>
    </div>
    // After Back or a reload, the page puts the switch back as she left it, if its form has the
    // same key.
    <form key={@shown.statement.id}>
      <label>
        <input type="checkbox" role="switch" checked={edit @is_double} disabled={respond.running}/>
        "This matters to me: count it double"
      </label>
    </form>
    <div class="choices">
      for stance in Stance.all {
        <button class="primary" on.click={choose(:side(stance))}>
          <StanceIcon stance={stance}/>{label(stance)}
        </button>
      }
      <button class="skip" on.click={choose(:skip)}>"Skip"</button>
    </div>
    <div class="notes">
      <p class="why">
        if @shown.separates.is_empty() {
          <Icon name={icons.search}/>
          " Asked to see whether {if @has_match { "anyone else" } else { "anyone" }} matches you"
        } else {
          <Icon name={icons.split}/>
          " Picked to tell {names_of(@shown.separates, current.seats)} apart."
        }
      </p>
      <p class="keys wide-only">
        for command in commands key command.label {
          <span><shortcuts.KeyCaps keys={command.keys}/>" {command.label}"</span>
        }
      </p>
    </div>
  </div>
}

// With several seats, those who are fighting for the last one needn't be her closest.
fn names_of(group: [Text], seats: Int) -> Text {
  if group.size <= 3 { return locale.list(group) }
  if seats > 1 { "{group.size} contenders" } else { "your {group.size} closest candidates" }
}
