// What the whole day loses, and the buttons that move or plan all of its clips.
import icons { Icon }
import ../state/desk
import ../state/editing
import ../state/planning
import ../words

pub view DayTotal() {
  live tenths = words.in_tenths(desk.day_outcome)
  live bound = if desk.day_outcome.unknown > 0 { "up to " } else { "" }

  <div class="row">
    if desk.forecasts.is_empty() {
      <h2>"Nothing is planned yet"</h2>
    } else {
      <h2>
        "The day loses "
        <span class="danger">"{@bound}{words.kilograms(@tenths.lost())}"</span>
        " of {words.kilograms(@tenths.total())} ({words.percent_lost(desk.day_outcome)})"
      </h2>
      <button class="small" on.click={editing.improve_all()}>
        <Icon name={icons.sparkles}/>"Move all to slacker water"
      </button>
    }
    <button class="small" on.click={planning.plan_day()}>
      <Icon name={icons.calendar_check}/>"Plan the day"
    </button>
  </div>
}
