// A clip is a run of equal pulses of feed, with pauses between them, that all go to one pen.
import json { Json }
import ./day { Minute }

pub type Rate = Int where 10 <= it <= 1000
pub type PulseCount = Int where 1 <= it <= 120
pub type PulseSeconds = Int where 2 <= it <= 60
pub type PauseSeconds = Int where 0 <= it <= 180

pub data Clip {
  key id: Int,
  // The pen's position in the plan.
  pen: Size,
  minute: Minute,
  // Grams a second, while a pulse lasts.
  rate: Rate = 400,
  pulses: PulseCount = 60,
  pulse_seconds: PulseSeconds = 10,
  pause_seconds: PauseSeconds = 25,
  // Only the operator changes a pinned clip.
  is_pinned: Bool = false,
}

pub Clip is Json

// These times are in seconds from midnight.
pub fn Clip.start(self) -> Int { @minute * 60 }

pub fn Clip.pulse_start(self, index: Int) -> Int {
  @start() + index * (@pulse_seconds + @pause_seconds)
}

pub fn Clip.end(self) -> Int { @pulse_start(@pulses - 1) + @pulse_seconds }

// The latest pulse to have begun by this time, or the first if none has.
pub fn Clip.pulse_at(self, time: Int) -> Int {
  ((time - @start()) / (@pulse_seconds + @pause_seconds)).clamp(0, @pulses - 1)
}

// How much of one pulse has left the blower by this time.
pub fn Clip.seconds_sent(self, index: Int, time: Int) -> Int {
  spec begins = @minute * 60 + index * (@pulse_seconds + @pause_seconds)
  claim result == max(min(time, begins + @pulse_seconds) - begins, 0)

  (time - @pulse_start(index)).clamp(0, @pulse_seconds)
}

pub fn Clip.grams(self) -> Int { @pulses * @pulse_seconds * @rate }

test "no pause follows the last pulse" {
  clip = Clip {
    id: 1,
    pen: 0,
    minute: 2,
    rate: 50,
    pulses: 3,
    pulse_seconds: 10,
    pause_seconds: 20,
  }

  expect (clip.start(), clip.pulse_start(1), clip.end()) == (120, 150, 190)
  expect clip.grams() == 1500
}
