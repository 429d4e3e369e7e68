// Where a clip's percentage goes, if the clip is too narrow to hold it.
import ../rules/clip { Clip }
import ../rules/day { seconds_in_day }
import ../rules/plan { Plan }

// This many seconds holds a label at any zoom, even on a phone.
const ample = 4 * 3600

pub type Side = before | after

// The seconds of its lane that a clip's label may use, counted from the clip's start.
pub data Room { side: Side, seconds: Int }

// A label follows its clip, unless that's tight and there's more room before. There it gets only
// half of a gap, since the clip before may want the other half.
pub fn room_beside(plan: Plan, clip: Clip) -> Room {
  var before = clip.start(), next = seconds_in_day
  for other in plan.clips {
    if other.pen != clip.pen { continue }
    if other.minute > clip.minute { next = min(next, other.start()) }
    if other.minute < clip.minute {
      before = min(before, (clip.start() - plan.cleared_at(other)) / 2)
    }
  }

  if min(before, ample) > next - plan.cleared_at(clip) {
    Room { side: :before, seconds: before }
  } else {
    Room { side: :after, seconds: next - clip.start() }
  }
}
