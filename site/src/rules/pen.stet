// A pen, with its pipe, its fish and its pellets.
import json { Json }
import ./clip { PauseSeconds, PulseSeconds, Rate }

pub const longest_name = 24
const deepest = 50

pub type Name = Text where not it.is_blank() and it.char_count() <= longest_name
pub type PipeLength = Int where 10 <= it <= 2000
pub type PipeSpeed = Int where 2 <= it <= 40
pub type Width = Int where 5 <= it <= 100
pub type Spread = Int where 0 <= it <= 90
pub type SinkSpeed = Int where 3 <= it <= 30
pub type CatchRate = Int where 1 <= it <= 100
pub type Appetite = Int where 1 <= it <= 5000
pub type Ration = Int where 1 <= it <= 50_000
pub type MealCount = Int where 1 <= it <= 12
pub type RestMinutes = Int where 0 <= it <= 720

// A pen's three depths are saved as Meters. The fish need at least a meter to feed in, which leaves
// Top for where they begin, and Bottom for where they or the net end.
pub type Meters = Int where 0 <= it <= deepest
pub type Top = Int where 0 <= it <= deepest - 1
pub type Bottom = Int where 1 <= it <= deepest

// How the operator wants a pen fed. The last three are the settings for planned meals.
pub data Meals {
  count: MealCount = 2,
  // From the end of one clip's last pulse to the next clip's start.
  rest_minutes: RestMinutes = 180,
  rate: Rate = 400,
  pulse_seconds: PulseSeconds = 10,
  pause_seconds: PauseSeconds = 25,
}

pub Meals is Json

// Lengths and depths are in meters.
pub data Pen {
  name: Name,
  pipe_length: PipeLength = 300,
  // Meters a second.
  pipe_speed: PipeSpeed = 12,
  width: Width = 30,
  net_depth: Meters = 15,
  // The fish feed between these two depths.
  feeding_top: Meters = 2,
  feeding_bottom: Meters = 11,
  // The percentage of the pen's width that the spreader covers.
  spread: Spread = 60,
  // Centimeters a second.
  sink_speed: SinkSpeed = 10,
  // The percentage of the pellets that hungry fish catch in each meter of their depths.
  catch_rate: CatchRate = 35,
  // The grams a second that the fish can go on swallowing.
  appetite: Appetite = 120,
  // The kilograms that they're meant to eat in the day.
  ration: Ration = 500,
  // This default is for a pen that was saved before there were rests. A new one gets `Meals {}`.
  meals: Meals = Meals { rest_minutes: 0 },
} where feeding_top < feeding_bottom <= net_depth

pub Pen is Json

// How long a pellet takes from the blower to the water.
pub fn Pen.pipe_seconds(self) -> Int {
  claim (result - 1) * @pipe_speed < @pipe_length <= result * @pipe_speed

  @pipe_length.ceil_div(@pipe_speed)
}

// How long a pellet takes from the surface to this depth.
pub fn Pen.sink_seconds(self, centimeters: Int) -> Int {
  claim (result - 1) * @sink_speed < centimeters <= result * @sink_speed

  centimeters.ceil_div(@sink_speed)
}

// How long a pellet takes from the blower to the bottom of the net.
pub fn Pen.seconds_to_bottom(self) -> Int { @pipe_seconds() + @sink_seconds(@net_depth * 100) }

// In millimeters, as drift is.
pub fn Pen.radius(self) -> Int { @width * 500 }

expect Pen { name: "A", pipe_length: 101, pipe_speed: 10 }.pipe_seconds() == 11
expect Pen { name: "A", sink_speed: 8 }.sink_seconds(300) == 38
expect Pen { name: "A", pipe_length: 120, net_depth: 20 }.seconds_to_bottom() == 10 + 200
