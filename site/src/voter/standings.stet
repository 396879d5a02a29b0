// The ranking, with each candidate's worst and best possible score.
import avatar { Avatar }
import /src/quiz { Quiz }
import /src/ranking { Standing }

pub view Standings(current: Quiz) {
  live last_seat_points = current.standings.get(current.seats - 1)?.points else 0
  live leaders = if current.seats > 1 { "leaders" } else { "leader" }
  live scale = max(1, current.standings.map(standing => standing.best).max() else 0)

  <aside class="stack" aria-label="Ranking">
    <h2>
      if current.verdict is :undecided { "So far" } else { "Your ranking" }
    </h2>
    <ol>
      for standing in current.standings {
        <StandingRow standing={standing} scale={@scale} has_places={current.answered > 0}/>
      }
    </ol>
    <p class="legend">
      <span class="earned"></span>"Earned" <span class="possible"></span>"Still possible"
    </p>
    if current.standings.any(it => it.is_out and it.best >= @last_seat_points) {
      <small class="muted">
        "Someone with a high best score may still not catch up, because the same answers would lift the {@leaders} too."
      </small>
    }
    <details>
      <summary>"How scoring works"</summary>
      <p>
        "A candidate earns a point for taking your side, or two if you count it double. Disagreement and silence earn nothing."
      </p>
      <p>
        "Points are never lost, so what they've earned is their worst case. Their best is if you side with them, double, on all that you haven't answered."
      </p>
      if current.seats > 1 {
        <p>
          "A match needs a point, and a place in the top {current.seats} that has room for everyone who shares it. Someone who is “Safe” will be a match however you answer the rest."
        </p>
        <p>
          "The quiz only settles who your matches are. More answers could still reorder them, and the rest."
        </p>
      } else {
        <p>"The quiz only settles first place. More answers could still reorder the rest."</p>
      }
    </details>
  </aside>
}

view StandingRow(standing: Standing, scale: Int, has_places: Bool) {
  <li class="standing" class.out={standing.is_out}>
    <span class="place">
      if has_places { "{standing.place}" } else { "–" }
    </span>
    <Avatar name={standing.name}/>
    <div>
      <p>
        <strong>{standing.name}</strong>
        <span class="points">{standing.points.with_noun("point", "points")}</span>
      </p>
      <div class="bar" aria-hidden="true">
        <span class="possible" style.width="{standing.best * 100 / scale}%"></span>
        <span class="earned" style.width="{standing.points * 100 / scale}%"></span>
      </div>
      <p class="muted">
        <small class="range">"Worst {standing.points}, best {standing.best}"</small>
        if standing.is_safe { <small class="success safe">"Safe"</small> }
        if standing.is_out { <small>"Can't catch up"</small> }
      </p>
    </div>
  </li>
}
