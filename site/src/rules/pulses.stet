// One pulse of feed: the pause before it, and how it falls through the water.
import ./clip { Clip, PulseSeconds, Rate }
import ./currents { Currents, Period }
import ./fall { Fall }
import ./ledger { gram }
import ./pen { Pen }

// After a pause of this many seconds, the fish have swallowed the last pulse. A longer one adds
// nothing to what they can take from the next.
pub const full_pause = 60

// The seconds since the pen's last pulse ended, as far as they count. That may be a clip's own
// pause, or the time between two clips. The operator's rest between meals is in starts.stet.
pub type Pause = Int where 0 <= it <= full_pause

// Its start is in seconds from midnight, and `pause` comes before it.
pub data Pulse { start: Int, seconds: PulseSeconds, rate: Rate, pause: Pause }

// The pause that these clips leave the fish before the clip's first pulse.
pub fn pause_before(clips: [Clip], clip: Clip) -> Pause {
  claim every other in clips { result <= pause_between(other, clip) }
  claim result == full_pause or any other in clips { result == pause_between(other, clip) }

  var pause: Pause = full_pause
  for other in clips { pause = min(pause, pause_between(other, clip)) }
  pause
}

// Only an earlier clip for the same pen can cut the pause short.
pub fn pause_between(other: Clip, clip: Clip) -> Pause {
  if other.pen != clip.pen or other.end() > clip.start() { return full_pause }
  min(clip.start() - other.end(), full_pause)
}

// The minutes in which feed that's sent between these two seconds may be in the water.
pub fn wet_period(pen: Pen, from: Int, to: Int) -> Period {
  last = to + pen.seconds_to_bottom()
  Period { from: (from + pen.pipe_seconds()) / 60, to: last.ceil_div(60) }
}

pub fn pulse_of(clip: Clip, first_pause: Pause, index: Int) -> Pulse {
  Pulse {
    start: clip.pulse_start(index),
    seconds: clip.pulse_seconds,
    rate: clip.rate,
    pause: if index == 0 { first_pause } else { min(clip.pause_seconds, full_pause) },
  }
}

pub fn pulse_fall(currents: Currents, pen: Pen, pulse: Pulse) -> Fall {
  claim result.amount == pulse.rate * gram and result.ends_in(pen)

  amount = pulse.rate * gram
  if not currents.covers(wet_period(pen, pulse.start, pulse.start + pulse.seconds)) {
    return Fall.unknown(pen, amount)
  }

  middle_lands = pulse.start + pulse.seconds / 2 + pen.pipe_seconds()
  drift = fall.drift_from(currents, pen, middle_lands) else panic("the readings cover the pulse")
  Fall(pen, amount, room_for(pen, pulse) / pulse.seconds, drift)
}

// The milligrams of a pulse that the fish can swallow.
pub fn room_for(pen: Pen, pulse: Pulse) -> Int {
  pen.appetite * gram * (pulse.seconds + pulse.pause)
}
