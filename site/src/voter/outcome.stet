// Says how a quiz ended. Only a verdict of `:settled` is ever called settled.
import locale
import /src/matching/verdict { Verdict }
import /src/quiz { Quiz }

pub view Outcome(current: Quiz) {
  <div class="card stack feature outcome" role="status">
    <p><VerdictBadge verdict={current.verdict}/></p>
    <h2>{headline(current)}</h2>
    <p class="explanation">{explanation(current)}</p>
    <dl class="stats">
      <div>
        <dt>"Top score"</dt>
        <dd>"{current.standings.first()?.points else 0} of {current.full_marks}"</dd>
      </div>
      <div><dt>"Answered"</dt><dd>"{current.answered}"</dd></div>
      <div><dt>"Skipped"</dt><dd>"{current.skipped}"</dd></div>
      <div><dt>"Not asked"</dt><dd>"{current.unasked}"</dd></div>
    </dl>
  </div>
}

pub view VerdictBadge(verdict: Verdict) {
  match verdict {
    :undecided => <span class="badge">"In progress"</span>
    :settled => <span class="badge success">"Settled"</span>
    :unsettled => <span class="badge warning">"Not settled"</span>
    :tied => <span class="badge">"A tie"</span>
    :no_match => <span class="badge">"No match"</span>
  }
}

pub fn headline(current: Quiz) -> Text {
  leaders = locale.list(current.standings.filter(it => it.place == 1).map(it => it.name))
  match current.verdict {
    :settled => "{leaders} is your closest match"
    :unsettled => "{leaders} is ahead"
    :tied => "{leaders} are tied"
    :no_match | :undecided => "Nobody matches you yet"
  }
}

fn explanation(current: Quiz) -> Str {
  has_skips = current.skipped > 0
  match current.verdict {
    :settled if has_skips or current.unasked > 0 =>
      "However you answered the rest, even counting them double, nobody could catch up."
    :settled => "You've answered every statement, and nobody agrees with you more."
    :unsettled => "There's nothing more worth asking. But if you go back to what you skipped, someone could still catch up."
    :tied if has_skips =>
      "Nothing that's left to ask separates them. You can still go back to what you skipped."
    :tied => "Nothing that's left to ask separates them."
    else => if has_skips {
      "No candidate has earned a point. You can still go back to what you skipped."
    } else {
      "No candidate has earned a point, and their positions leave nothing to ask."
    }
  }
}
