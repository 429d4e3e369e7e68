// Where the day's current readings are pasted. It says what it makes of them before they're used.
import extra/code_view { CodeField, Mark }
import widgets/dialog { AlertDialog }
import ../rules/currents { Currents }
import ../rules/readings { Unit, Unreadable }
import ../state/desk { Log }
import ../typed { Mistake }
import ../words

// A whole day that's slower than this many millimeters a second is probably in another unit.
const suspiciously_still = 30

const most_gaps_listed = 6

const example = """
  time, 2 m, 6 m, 12 m
  06:00, 14.2, 11.0, 6.5
  06:10, 9.8, , 2.1
  06:20, 3.0, -1.4, -3.3
  """

type Check = blank | read(Currents) | refused(Unreadable) | mistyped(Mistake)

fn check(text: Str, unit: Unit, typed_interval: Str, typed_shift: Str) -> Check {
  interval = typed.interval(typed_interval) catch mistake { return :mistyped(mistake) }
  shift = typed.shift(typed_shift) catch mistake { return :mistyped(mistake) }
  if text.is_blank() { return :blank }
  water = readings.parse(text, unit, interval: interval) catch problem { return :refused(problem) }
  :read(water.with_shift(shift))
}

fn mark_mistake(text: Str, checked: Check) -> List<Mark> {
  :refused(problem) = checked else return []
  line = text.lines().get(problem.line - 1) else return []
  [Mark { line: problem.line, start: 0, end: line.size }]
}

pub view ReadingsDialog(on.close) {
  var text = if desk.is_sample { "" } else { desk.log.text }
  var unit = desk.log.unit

  // These are kept as text, so that a mistake can't be taken for a blank.
  var typed_interval = desk.log.interval.map(minutes => "{minutes}") else ""
  var typed_shift = if desk.log.shift == 0 { "" } else { "{desk.log.shift}" }
  live checked = check(@text, @unit, @typed_interval, @typed_shift)
  live marks = mark_mistake(@text, @checked)

  fn accept() {
    :read(water) = @checked else return
    desk.set_log(Log {
      text: @text,
      unit: @unit,
      interval: water.given_interval,
      shift: water.shift,
    })

    on.close()
  }

  <AlertDialog aria-label="Current readings" class="wide-dialog" on.close={on.close()}>
    <form on.submit={accept()}>
      <h2>"Paste a day of currents"</h2>
      <p class="muted">
        "Copy them from a spreadsheet or a CSV file: a column of times, then a column of speeds "
        "for each depth. Use a minus sign for the ebb, and leave a missing reading blank. "
        "A shift of 50 makes every reading 50 minutes later, and -60 an hour earlier."
      </p>
      // Escape would otherwise close the dialog, and the keys could never leave the field.
      <div on.keydown.escape={event.prevent_default()}>
        <CodeField
          autofocus
          aria-label="Readings"
          placeholder={example}
          indent="\t"
          marks={@marks}
          value={edit @text}
        />
        <small class="muted wide-only">
          "Tab separates columns. To move on, press Esc and then Tab."
        </small>
      </div>
      <div class="row">
        "Speeds are in"
        <select aria-label="Unit" value={edit @unit}>
          for choice in Unit.all { <option value={choice.name}>{choice.label}</option> }
        </select>
        <label>
          "Logger's interval (minutes)"
          <input inputmode="numeric" value={edit @typed_interval}/>
        </label>
        // A phone's keypad for numbers may have no minus sign.
        <label>"Shift (minutes)" <input value={edit @typed_shift}/></label>
        <button
          type="button"
          class="ghost end"
          on.click={(@text, @unit) = (desk.sample_log.text, desk.sample_log.unit)}
        >
          "Fill in the sample"
        </button>
        <button type="button" class="ghost" on.click={@text = ""}>"Clear"</button>
      </div>
      <div role="status">
        match @checked {
          :blank => <p class="alert">"Nothing that you paste leaves this browser."</p>
          :refused(problem) => <p class="alert danger">"Line {problem.line}: {problem.reason}"</p>
          :mistyped(mistake) => <p class="alert danger">{mistake.reason}</p>
          :read(water) => <Summary water={water}/>
        }
      </div>
      <footer>
        <button type="button" on.click={on.close()}>"Cancel"</button>
        <button class="primary" disabled={@checked is not :read(_)}>"Use these readings"</button>
      </footer>
    </form>
  </AlertDialog>
}

view Summary(water: Currents) {
  live is_still = water.peak_speed() < suspiciously_still

  <p class="alert" class.warning={@is_still} class.success={not @is_still}>
    "{water.readings.size.with_noun("reading", "readings")} "
    "at {water.depths.size.with_noun("depth", "depths")}, "
    "up to {words.speed(water.peak_speed())}. "
    if @is_still { "That's very still. Is the unit right? " }
    "{describe_interval(water)} {describe_gaps(water)}"
  </p>
}

fn describe_interval(water: Currents) -> Text {
  minutes = water.interval.with_noun("minute", "minutes")
  if water.given_interval is none {
    "Using an interval of {minutes}, which is a guess from the rows."
  } else {
    "Using your interval of {minutes}."
  }
}

fn describe_gaps(water: Currents) -> Text {
  gaps = water.unknown_periods().map(period => words.minutes(period.from, period.to))
  if gaps.is_empty() { return "The whole day is covered." }
  if gaps.size <= most_gaps_listed { return "Unknown: {gaps.join(", ")}." }
  "Unknown: {gaps[..most_gaps_listed].join(", ")} and {gaps.size - most_gaps_listed} more."
}
