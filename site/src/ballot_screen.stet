// The first screen.
import ./layout { Shell }

view BallotScreen() at "/" in Shell {
  <title>"Your ballot"</title>
  <h1>"Your ballot"</h1>
  <p class="empty">"No races are open yet. They'll be here once the moderator opens them."</p>
}
