// The side view's layout. Every pen is stretched to fill the same part of it.
import ../rules/pen { Pen }
import ./pellets { Dot, Place }

pub const width = 900.0
pub const height = 350.0
pub const surface = 72.0
pub const middle = 490.0
pub const radius = 210.0
pub const net_height = 235.0

pub const pipe_start = 150.0
pub const pipe_level = surface - 6.0
pub const nozzle = surface - 28.0

// The throw from the spreader takes this last part of a pellet's time in the pipe.
const throw = 0.1
const throw_height = 22.0

pub fn y_of(pen: Pen, meters: Int) -> F64 {
  surface + net_height * F64(meters) / F64(pen.net_depth)
}

fn point(place: Place) -> (F64, F64) {
  match place {
    :wet(across, down) => (middle + across * radius, surface + down * net_height)
    :piped(progress, across) if progress < 1.0 - throw => {
      (pipe_start + (middle - pipe_start) * progress / (1.0 - throw), pipe_level + across * 2.0)
    }
    :piped(progress, across) => {
      flown = 1.0 - (1.0 - progress) / throw
      lift = 4.0 * throw_height * flown * (1.0 - flown)
      (middle + across * radius * flown, nozzle + (surface - nozzle) * flown - lift)
    }
  }
}

// One path draws them all, as lines of no length that have round ends.
pub fn dots_path(dots: [Dot]) -> Text {
  var path = ""
  for dot in dots {
    (x, y) = point(dot.place)
    path.add("M{x.to_fixed(1)} {y.to_fixed(1)}h0")
  }

  path
}

// An arrow that's centered on the origin, and as long as the current is fast.
pub fn arrow_path(millimeters_a_second: Int) -> Text {
  half = (millimeters_a_second / 9).clamp(-48, 48)
  barb = if millimeters_a_second < 0 { 5 } else { -5 }
  if half == 0 { "M0 0h0" } else { "M{-half} 0H{half}m{barb} -4L{half} 0l{barb} 4" }
}

// The outline of the water that a pulse with this drift sinks through.
pub fn plume_path(pen: Pen, drift: [Int]) -> Text {
  reach = F64(pen.spread) / 100.0
  "M{(plume_edge(pen, drift, -reach) + plume_edge(pen, drift, reach).reversed()).join("L")}z"
}

fn plume_edge(pen: Pen, drift: [Int], landing: F64) -> List<Text> {
  List.filled_by(drift.size, meters => {
    x = middle + (landing + F64(drift[meters]) / F64(pen.radius())) * radius
    "{x.to_fixed(0)} {y_of(pen, meters).to_fixed(0)}"
  })
}

test "an arrow points the way that the water runs" {
  expect arrow_path(180) == "M-20 0H20m-5 -4L20 0l-5 4"
  expect arrow_path(-90) == "M10 0H-10m5 -4L-10 0l5 4"
}
