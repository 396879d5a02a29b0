// Who holds the seats in a race that has several: her matches, then a tie or the empty seats.
import icons { Icon }
import /src/quiz { Quiz }
import ./result { matches, stopped_early }

pub view Slate(current: Quiz) {
  matched = matches(current)
  tied = current.standings.filter(it => it.lot is :tied)
  seats_left = current.seats - matched.size

  <div class="slate">
    if not matched.is_empty() {
      <ul class="matches" aria-label="Your matches">
        for standing in matched {
          <li>
            <span class="mark"><Icon name={icons.check} class="success"/></span>
            <strong>{standing.name}</strong>
          </li>
        }
      </ul>
    }
    if not tied.is_empty() {
      <p class="seats-left">"Tied for {seats_left.with_noun("seat", "seats")}"</p>
      <ul class="tied" aria-label="Tied">
        for standing in tied {
          <li>
            <span class="mark"><Icon name={icons.equal} class="muted"/></span>
            <span>{standing.name}</span>
          </li>
        }
      </ul>
    } else if seats_left > 0 {
      // She's never told that a seat is empty while an unasked statement could fill one.
      state = if stopped_early(current) { "still open" } else { "empty" }
      <p class="seats-left">"{seats_left.with_noun("seat is", "seats are")} {state}"</p>
    }
  </div>
}
