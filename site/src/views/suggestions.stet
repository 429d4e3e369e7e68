// Nearby times at which the selected clip would meet slacker water.
import ../rules/advice { Suggestion }
import ../rules/clip { Clip }
import ../rules/day
import ../rules/forecast { Forecast }
import ../rules/ledger { Ledger }
import ../state/desk
import ../state/editing
import ../words

pub view Suggestions(chosen: Forecast) {
  live speed = advice.water_speed(desk.water, desk.farm, chosen.clip)

  <div class="suggestions" tabindex="-1">
    <header>
      <h2>"Slacker water"</h2>
      <small>"this clip meets {@speed.map(it => words.speed(it)) else "unknown water"}"</small>
    </header>
    // The search replays the clip dozens of times, which would make a drag stutter.
    if desk.is_holding {
      <p>"Let go of the clip to see what's nearby."</p>
    } else {
      <Choices clip={chosen.clip} outcome={chosen.outcome()}/>
    }
  </div>
}

view Choices(clip: Clip, outcome: Ledger) {
  live found = advice.suggest(desk.water, desk.farm, clip)

  for it in @found key it.clip.minute { <Choice offered={it} outcome={outcome}/> }
  if @found.is_empty() {
    <p>
      "There's nothing better within two hours, among the times that have readings, have "
      "the blower free, and keep your hours and this pen's rest."
    </p>
  }
}

view Choice(offered: Suggestion, outcome: Ledger) {
  live start = day.minute_text(offered.clip.minute)
  live saving = words.tenths_saved(desk.day_outcome, offered.saving)

  <button class="plain choice" on.click={editing.adjust(offered.clip, none)}>
    <b><span class="sr-only">"Move to "</span>{@start}</b>
    <small>"{words.speed(offered.speed)} · {words.percent_lost(offered.outcome)} lost"</small>
    // Nothing can be said to be saved against a loss that isn't known.
    <em>
      if outcome.unknown > 0 { {desk.source.name} } else { "saves {words.kilograms(@saving)}" }
    </em>
  </button>
}
