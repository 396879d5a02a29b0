// Says how a quiz ended, or else her result so far.
import /src/quiz { Quiz }
import ./result { explanation, headline, matches, shown_verdict, stopped_early }
import ./slate { Slate }

pub view Outcome(current: Quiz) {
  is_early = stopped_early(current)

  // With one seat, half of the candidates can be tied after one answer, and the headline names
  // them.
  is_crowded =
    is_early and current.seats == 1 and current.standings.count(it => it.lot is :tied) > 3

  <div class="card stack feature outcome" role="status" tabindex="-1" autofocus={is_early}>
    <p><VerdictBadge current={current}/></p>
    <h2 class.crowded={is_crowded}>{headline(current)}</h2>
    if current.seats > 1 { <Slate current={current}/> }
    <p class="explanation">{explanation(current)}</p>
    if matches(current).size > 1 and current.skipped + current.unasked > 0 {
      <p class="muted order">"More answers could still reorder your matches."</p>
    }
    <dl class="stats">
      <div>
        <dt>"Top score"</dt>
        <dd>"{current.standings.first()?.points else 0} of {current.full_marks}"</dd>
      </div>
      <div><dt>"Answered"</dt><dd>"{current.answered}"</dd></div>
      <div><dt>"Skipped"</dt><dd>"{current.skipped}"</dd></div>
      <div><dt>"Not asked"</dt><dd>"{current.unasked}"</dd></div>
    </dl>
  </div>
}

pub view VerdictBadge(current: Quiz) {
  match shown_verdict(current) {
    :undecided => <span class="badge">"In progress"</span>
    :settled => <span class="badge success">"Settled"</span>
    :unsettled => <span class="badge warning">"Not settled"</span>
    :tied => <span class="badge">"A tie"</span>
    :no_match => <span class="badge">"No match"</span>
  }
}
