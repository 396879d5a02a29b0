// Where a candidate says where they stand.
import editing { Draft }
import widgets/dialog
import widgets/toasts
import /src/matching/score { Stance }
import /src/positions { OwnPosition }
import ./layout { LongField }
import ./race_layout { RaceLayout }
import ./stances { StancePicker, StatementLine }

view PositionsScreen(race_id: Text) at "/races/{race_id}/positions" in RaceLayout {
  live platform = await Server.positions.mine(race_id)
  live marked = @platform.positions.count(position => position.stance is not none)

  <div class="with-aside">
    <div class="stack">
      <h2>"Where do you stand?"</h2>
      if @platform.positions.is_empty() {
        <p class="empty">"The moderator hasn't written any statements yet."</p>
      }
      <ul class="list statements">
        for position in @platform.positions key position.statement.id {
          <PositionRow race_id={race_id} position={position}/>
        }
      </ul>
    </div>
    <aside class="stack">
      <div class="card stack">
        <h2 role="status">"{@marked} of {@platform.positions.size} marked"</h2>
        <progress
          aria-label="Positions marked"
          value={@marked}
          max={@platform.positions.size}
        ></progress>
        <p class="muted">
          "Silence never counts as agreement. Where you take no position, you earn no points with any voter."
        </p>
      </div>
      <IntroductionForm race_id={race_id} introduction={@platform.introduction}/>
    </aside>
  </div>
}

view PositionRow(race_id: Text, position: OwnPosition) {
  live wording = position.statement.wording
  var is_explaining = false

  action mark(stance: Stance?) {
    queue if running

    reason = copy position.reason  // It may change while they're being asked.
    if stance != position.stance and not reason.is_blank() {
      detail = "The reason that you gave for it will be deleted."
      if not await dialog.confirm("Change your position?", detail: detail, accept: "Change it") {
        return
      }
    }

    await Server.positions.mark(race_id, position.statement.id, stance, reason)
  }

  <li>
    <div>
      <StatementLine wording={@wording}/>
      <small>{@wording.background}</small>
    </div>
    <StancePicker
      about={@wording.text}
      stance={position.stance}
      neither="No position"
      on.pick={mark(value)}
    />
    if position.stance is some(stance) {
      <div class="below">
        if @is_explaining {
          <ReasonForm
            key={stance}
            race_id={race_id}
            position={position}
            stance={stance}
            on.close={@is_explaining = false}
          />
        } else {
          verb = if position.reason.is_blank() { "Add a reason" } else { "Edit reason" }
          if not position.reason.is_blank() { <q>{position.reason}</q> " " }
          <button
            class="link"
            aria-label="{verb}: {@wording.text}"
            on.click={@is_explaining = true}
          >
            {verb}
          </button>
        }
      </div>
    }
  </li>
}

view ReasonForm(race_id: Text, position: OwnPosition, stance: Stance, on.close) {
  live id = position.statement.id
  var draft = Draft.of(position.reason)

  <form
    edits={edit @draft}
    key={@id}
    on.submit={
      await Server.positions.explain(race_id, @id, stance, form)
      on.close()
    }
  >
    <LongField label="Why you {stance.name}" value={edit @draft} autofocus/>
    <footer>
      <button type="button" on.click={on.close()}>"Cancel"</button>
      <button class="primary">"Save reason"</button>
    </footer>
  </form>
}

view IntroductionForm(race_id: Text, introduction: positions.Paragraph) {
  var draft = Draft.of(introduction)

  <form
    class="card"
    edits={edit @draft}
    key={race_id}
    on.submit={
      await Server.positions.introduce(race_id, form)
      toasts.show("Your introduction is saved.", kind: :success)
    }
  >
    <LongField label="Introduce yourself to voters" value={edit @draft}/>
    <button>"Save introduction"</button>
  </form>
}
