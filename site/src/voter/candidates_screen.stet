// The candidates' introductions, and their positions side by side.
import avatar { Avatar }
import fields
import extra/data_table
import /src/profiles { Comparison, Profile }
import /src/statements { Wording }
import ../race_layout { RaceLayout }
import ../stances { StanceIcon, StatementLine, label }

view CandidatesScreen(race_id: Text) at "/races/{race_id}/candidates" in RaceLayout {
  live comparison = await Server.profiles.compare(race_id)

  <div class="profiles">
    for profile in @comparison.profiles {
      <div class="card stack">
        <div class="row"><Avatar name={profile.name}/><h2>{profile.name}</h2></div>
        <p>
          if profile.introduction.is_blank() {
            "No introduction yet."
          } else {
            {profile.introduction}
          }
        </p>
        <small class="muted">
          "Has a position on {profile.stands.size} of {@comparison.written.size}"
        </small>
      </div>
    }
  </div>
  <PositionsTable comparison={@comparison}/>
}

data Line { id: Text, text: Text, topic: Text }

Line is fields.Fields

view PositionsTable(comparison: Comparison) {
  live lines =
    comparison.written.map(it => Line { id: it.id, text: it.wording.text, topic: it.wording.topic })
  live columns = [data_table.column("topic", "Statement", cell_class: "wrap", also_shows: ["text"])]
    + comparison.profiles.map(
      it => data_table.column(it.id, it.name, cell_class: "wrap", has_data: false)
    )
  live table = data_table.table(@lines, line => line.id, @columns)

  <div class="row">
    <h2>"Side by side"</h2><div class="end"><data_table.Search table={@table}/></div>
  </div>
  <data_table.Table table={@table} label="Positions" empty="There are no statements yet.">
    view cell(line, field) {
      if comparison.profiles.first_where(it => it.id == field) is some(profile) {
        <StandCell profile={profile} statement_id={line.id}/>
      } else {
        <div class="line">
          <p class="topic">{line.topic}</p><p class="statement-text">{line.text}</p>
        </div>
      }
    }
  </data_table.Table>
  <data_table.Footer table={@table}/>
}

view StandCell(profile: Profile, statement_id: Text) {
  <div class="position">
    if profile.stands.first_where(it => it.statement_id == statement_id) is some(stand) {
      <span
        class="badge"
        class.primary={stand.stance is :agree}
        class.warning={stand.stance is :disagree}
      >
        <StanceIcon stance={stand.stance}/>"{label(stand.stance)}s"
      </span>
      if not stand.reason.is_blank() { <q>{stand.reason}</q> }
    } else {
      <span class="muted">"Hasn't said"</span>
    }
  </div>
}
