// A close-up of one clip, with a bar for each pulse that's split by what becomes of it.
import ../drawing/charts
import ../rules/fall { Fate }
import ../rules/forecast { Forecast }
import ../state/replay
import ../words
import ./range { Range }

pub view PulseStrip(shown: Forecast) {
  live start = shown.clip.start()

  // It stops just short of the second at which another clip could take over the replay.
  live length = shown.cleared_at() - 1 - @start
  live outcomes = shown.pulse_outcomes()
  live drifting = @outcomes.count(it => it.drifted > 0)

  <div class="pulses">
    <ul class="legend">
      <li class="title">"Pulse by pulse"</li>
      for fate in Fate.all {
        <li><i class="swatch {fate.name}"></i>{words.fate_name(fate)}</li>
      }
    </ul>
    <div class="strip">
      <svg
        viewBox="0 0 {@length} 100"
        preserveAspectRatio="none"
        role="img"
        aria-label="{@drifting} of {@outcomes.size} pulses lose feed to drift"
      >
        for fate in Fate.all {
          <path class={fate.name} d={charts.pulse_bars(shown.clip, @outcomes, fate)}/>
        }
      </svg>
      <Range
        class="scrubber"
        aria-label="Seconds into the clip"
        min="0"
        max={@length}
        amount={(replay.second - @start).clamp(0, @length)}
        on.slide={replay.seek(F64(@start + value))}
      />
      if 0 <= replay.second - @start <= @length {
        <div
          class="playhead"
          style.left="{F64(replay.second - @start) * 100.0 / F64(@length)}%"
        ></div>
      }
    </div>
  </div>
}
