// The replay's clock and buttons.
import icons { Icon }
import ../rules/day
import ../state/replay

pub view Transport() {
  <div class="transport">
    <button
      class="primary icon play"
      aria-label={if replay.is_playing { "Pause the replay" } else { "Play" }}
      on.click={replay.toggle()}
    >
      <Icon name={if replay.is_playing { icons.pause } else { icons.play }}/>
    </button>
    <b role="timer">{day.second_text(replay.second)}</b>
    <div class="speeds" role="group" aria-label="Replay speed">
      for times in replay.speeds {
        <button
          class="plain"
          aria-pressed={replay.speed == times}
          on.click={replay.set_speed(times)}
        >
          "{times}×"
        </button>
      }
    </div>
  </div>
}
