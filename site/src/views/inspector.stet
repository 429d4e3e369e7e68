// The selected clip's settings, and what comes of them.
import icons { Icon }
import ../rules/clip { Clip, PauseSeconds, PulseCount, PulseSeconds, Rate }
import ../rules/day
import ../rules/fall { Fate }
import ../rules/forecast { Forecast }
import ../rules/ledger { Ledger, gram }
import ../rules/limits { Limits, limits_of }
import ../state/desk
import ../state/editing
import ../state/refusal
import ../words
import ./range { Range }
import ./suggestions { Suggestions }

pub view Inspector() {
  <section class="panel inspector" aria-label="Selected clip" tabindex="-1">
    if desk.selected is some(chosen) {
      <Placement key={chosen.clip.id} chosen={chosen}/>
      <Rhythm clip={chosen.clip}/>
      if refusal.reason is some(text) {
        <p class="note alert warning" role="alert">{text}</p>
      } else {
        <Appetite chosen={chosen}/>
      }
      <Outcome outcome={chosen.outcome()} cleared_at={chosen.cleared_at()}/>
      <Suggestions chosen={chosen}/>
    } else {
      <div class="empty">
        <Icon name={icons.fish}/>
        <h2>"No clip is selected"</h2>
        <p>"Choose one on the timeline, or add one with the + beside a pen."</p>
      </div>
    }
  </section>
}

view Placement(chosen: Forecast) {
  <div class="placement">
    <select aria-label="Pen to feed" value={chosen.clip.pen} on.change={editing.set_pen(value)}>
      for position, pen in desk.farm.pens key position {
        <option value={position}>{pen.name}</option>
      }
    </select>
    "at"
    <input
      aria-label="Start time"
      value={day.minute_text(chosen.clip.minute)}
      on.change={editing.set_start(value)}
    />
    <button
      class="ghost icon"
      aria-label="Pin clip"
      aria-pressed={chosen.clip.is_pinned}
      data-tip={if chosen.clip.is_pinned { "Unpin" } else { "Pin, so that only you change it" }}
      on.click={editing.toggle_pin()}
    >
      <Icon name={icons.pin}/>
    </button>
    <button
      class="ghost icon"
      aria-label="Duplicate clip"
      data-tip="Duplicate"
      on.click={editing.duplicate()}
    >
      <Icon name={icons.copy_plus}/>
    </button>
    <button
      class="ghost icon"
      aria-label="Delete clip"
      data-tip="Delete"
      on.click={editing.delete()}
    >
      <Icon name={icons.trash}/>
    </button>
  </div>
}

view Rhythm(clip: Clip) {
  <div class="rhythm">
    <Slider
      clip_id={clip.id}
      label="Rate"
      unit="g/s"
      limits={limits_of<Rate>}
      step="10"
      amount={clip.rate}
      on.slide={editing.adjust(Clip { ..clip, rate: value }, :rate)}
      on.enter={editing.set_rate(value)}
    />
    <Slider
      clip_id={clip.id}
      label="Pulse"
      unit="s"
      limits={limits_of<PulseSeconds>}
      amount={clip.pulse_seconds}
      on.slide={editing.adjust(Clip { ..clip, pulse_seconds: value }, :pulse)}
      on.enter={editing.set_pulse(value)}
    />
    <Slider
      clip_id={clip.id}
      label="Pause"
      unit="s"
      limits={limits_of<PauseSeconds>}
      amount={clip.pause_seconds}
      on.slide={editing.adjust(Clip { ..clip, pause_seconds: value }, :pause)}
      on.enter={editing.set_pause(value)}
    />
    <Slider
      clip_id={clip.id}
      label="Repeat"
      unit="×"
      limits={limits_of<PulseCount>}
      amount={clip.pulses}
      on.slide={editing.adjust(Clip { ..clip, pulses: value }, :repeat)}
      on.enter={editing.set_repeat(value)}
    />
  </div>
}

// The amount can be typed too. Each clip gets a new field, so that no text passes to the next.
view Slider(
  clip_id: Int,
  label: Str,
  unit: Str,
  limits: Limits,
  amount: Int,
  on.slide: Int,
  on.enter: Text,
  ...input,
) {
  <div class="setting">
    <span>{label}</span>
    <Range
      class="track"
      aria-label={label}
      min={limits.least}
      max={limits.most}
      amount={amount}
      on.slide={on.slide(value)}
      ...
    />
    <input
      key={clip_id}
      class="amount"
      inputmode="numeric"
      aria-label="{label} in figures"
      value="{amount}"
      on.change={on.enter(value)}
    />
    <small class="muted">{unit}</small>
  </div>
}

// Shows why the rate and the pause matter, even in still water.
view Appetite(chosen: Forecast) {
  live pulse = chosen.clip.rate * chosen.clip.pulse_seconds * gram
  live room = chosen.room_for_pulse(chosen.clip.pulses - 1)
  live first_room = chosen.room_for_pulse(0)
  live is_wasteful = @pulse > min(@room, @first_room)

  <p class="note" class.warning={@is_wasteful} class.muted={not @is_wasteful}>
    "A pulse is {words.grams(@pulse / gram)}, "
    "and the fish have room for {words.grams(@room / gram)}"
    if @first_room < @room {
      ", but only {words.grams(@first_room / gram)} of the first."
    } else {
      "."
    }
    if @is_wasteful { " The rest is wasted." }
  </p>
}

view Outcome(outcome: Ledger, cleared_at: Int) {
  live tenths = words.in_tenths(outcome)

  <div class="outcome">
    <header>
      <h2>"Sends {words.kilograms(@tenths.total())}"</h2>
      <small>"pipe clear at {day.second_text(cleared_at)}"</small>
    </header>
    <div class="shares">
      for fate in Fate.all {
        <i class={fate.name} style.width="{100.0 * outcome.share(outcome.of(fate))}%"></i>
      }
    </div>
    <ul>
      for fate in Fate.all {
        if fate == :unknown and outcome.unknown == 0 { continue }
        <li>
          <b>{words.kilograms(@tenths.of(fate))}</b>" "
          <span><i class="swatch {fate.name}"></i>{words.fate_name(fate)}</span>
        </li>
      }
    </ul>
  </div>
}
