// Where every gram that has been sent today is, at the playhead.
import ../rules/day
import ../rules/totals
import ../state/desk
import ../state/replay
import ../words

pub view Account() {
  live grams = totals.day_grams(desk.forecasts, replay.second)

  <dl class="account">
    <Entry
      label="Sent by {day.minute_text(replay.second / 60)}"
      tone="sent"
      grams={@grams.total()}
    />
    <Entry label="In the pipe" tone="in-pipe" grams={@grams.in_pipe}/>
    <Entry label="Sinking" tone="sinking" grams={@grams.sinking}/>
    <Entry label="Eaten" tone="eaten" grams={@grams.eaten}/>
    <Entry
      label={if @grams.unknown > 0 { "Lost, at worst" } else { "Lost" }}
      tone="lost"
      grams={@grams.lost()}
    />
  </dl>
}

view Entry(label: Str, tone: Literal, grams: Int) {
  <div class={tone}>
    <dt>{label}</dt>
    <dd>{words.grams(grams)}</dd>
  </div>
}
