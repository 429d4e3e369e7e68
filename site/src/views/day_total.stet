// What the whole day loses, and a button that takes the best suggestion for every clip.
import icons { Icon }
import ../state/desk
import ../state/editing
import ../words

pub view DayTotal() {
  live tenths = words.in_tenths(desk.day_outcome)
  live bound = if desk.day_outcome.unknown > 0 { "up to " } else { "" }

  <div class="row">
    if desk.forecasts.is_empty() {
      <h2>"Nothing is planned yet"</h2>
    } else {
      <h2>
        "The day loses "
        <span class="danger">"{@bound}{words.kilograms(@tenths.lost())}"</span>
        " of {words.kilograms(@tenths.total())} ({words.percent_lost(desk.day_outcome)})"
      </h2>
      <button class="small" on.click={editing.improve_all()}>
        <Icon name={icons.sparkles}/>"Move all to slacker water"
      </button>
    }
  </div>
}
