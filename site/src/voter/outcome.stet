// Says how a quiz ended, or else her result so far. Only a verdict of `:settled` is ever called
// settled.
import locale
import /src/matching/verdict { Verdict }
import /src/quiz { Quiz }
import ./slate { Slate, matches }

pub view Outcome(current: Quiz) {
  is_early = current.so_far is not none

  // With one seat, half of the candidates can be tied after one answer, and the headline names
  // them.
  is_crowded =
    is_early and current.seats == 1 and current.standings.count(it => it.lot is :tied) > 3

  <div class="card stack feature outcome" role="status" tabindex="-1" autofocus={is_early}>
    <p><VerdictBadge current={current}/></p>
    <h2 class.crowded={is_crowded}>{headline(current)}</h2>
    if current.seats > 1 { <Slate current={current}/> }
    <p class="explanation">{explanation(current)}</p>
    if matches(current).size > 1 and current.skipped + current.unasked > 0 {
      <p class="muted order">"More answers could still reorder your matches."</p>
    }
    <dl class="stats">
      <div>
        <dt>"Top score"</dt>
        <dd>"{current.standings.first()?.points else 0} of {current.full_marks}"</dd>
      </div>
      <div><dt>"Answered"</dt><dd>"{current.answered}"</dd></div>
      <div><dt>"Skipped"</dt><dd>"{current.skipped}"</dd></div>
      <div><dt>"Not asked"</dt><dd>"{current.unasked}"</dd></div>
    </dl>
  </div>
}

fn shown_verdict(current: Quiz) -> Verdict { current.so_far else current.verdict }

pub view VerdictBadge(current: Quiz) {
  match shown_verdict(current) {
    :undecided => <span class="badge">"In progress"</span>
    :settled => <span class="badge success">"Settled"</span>
    :unsettled => <span class="badge warning">"Not settled"</span>
    :tied => <span class="badge">"A tie"</span>
    :no_match => <span class="badge">"No match"</span>
  }
}

// With several seats, this leaves the names to a `Slate`, since there may be 30 of them.
pub fn headline(current: Quiz) -> Text {
  verdict = shown_verdict(current)
  if current.seats > 1 and verdict is not (:no_match | :undecided) {
    count = matches(current).size
    if count == 0 { return "Nobody is a clear match" }
    so_far = if verdict is :unsettled { " so far" } else { "" }
    return "You have {count.with_noun("match", "matches")}{so_far}"
  }

  leaders = locale.list(current.standings.filter(it => it.place == 1).map(it => it.name))
  match verdict {
    :settled => "{leaders} is your closest match"
    :unsettled => "{leaders} is ahead"
    :tied => "{leaders} are tied"
    :no_match | :undecided => "Nobody matches you yet"
  }
}

fn explanation(current: Quiz) -> Str {
  has_skips = current.skipped > 0
  has_rest = has_skips or current.unasked > 0
  has_several_seats = current.seats > 1
  match current.verdict {
    :undecided => "You stopped early. More answers could change this."
    :settled if has_several_seats and has_rest => "However you answered the rest, even counting them double, no match could be added, dropped or tied."
    :settled if has_several_seats =>
      "You've answered every statement, and nobody else agrees with you as much."
    :unsettled if has_several_seats => "There's nothing more worth asking. But if you go back to what you skipped, your matches could still change."
    :tied if has_several_seats and has_skips =>
      "Nothing that's left to ask breaks the tie. You can still go back to what you skipped."
    :tied if has_several_seats => "Nothing that's left to ask breaks the tie."
    :settled if has_rest =>
      "However you answered the rest, even counting them double, nobody could catch up."
    :settled => "You've answered every statement, and nobody agrees with you more."
    :unsettled => "There's nothing more worth asking. But if you go back to what you skipped, someone could still catch up."
    :tied if has_skips =>
      "Nothing that's left to ask separates them. You can still go back to what you skipped."
    :tied => "Nothing that's left to ask separates them."
    else => if has_skips {
      "No candidate has earned a point. You can still go back to what you skipped."
    } else {
      "No candidate has earned a point, and their positions leave nothing to ask."
    }
  }
}
