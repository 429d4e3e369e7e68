// When the page may start a clip, going by the operator's hours and rests.
import ./clip { Clip }
import ./currents { Currents, Period }
import ./pen { Pen }
import ./plan { Plan }
import ./pulses { wet_period }

// The page chooses only starts that are on a mark, and the marks are this many minutes apart.
pub const step = 5

// From the clip's first pulse until its last pellet could have reached the bottom of the net.
pub fn span(pen: Pen, clip: Clip) -> Period {
  Period { from: clip.minute, to: wet_period(pen, clip.start(), clip.end()).to }
}

// Every second that any of the clip's feed could be on its way has been measured.
pub spec fn is_all_measured(currents: Currents, pen: Pen, clip: Clip) -> Bool {
  every second in clip.start()
      ..clip.end() + pen.pipe_seconds() + pen.sink_seconds(pen.net_depth * 100) {
    currents.is_measured_at(second / 60)
  }
}

pub fn is_in_known_water(currents: Currents, pen: Pen, clip: Clip) -> Bool {
  claim result == is_all_measured(currents, pen, clip)

  prove every minute in span(pen, clip).from..span(pen, clip).to {
    if is_all_measured(currents, pen, clip) { currents.is_measured_at((minute * 60) / 60) }
  }

  currents.covers(span(pen, clip))
}

// The clip starts at or after opening, and its pipe is clear by closing.
pub spec fn keeps_hours(plan: Plan, clip: Clip) -> Bool {
  plan.hours.opens * 60 <= clip.start()
    and clip.end() + plan.pens[clip.pen].pipe_seconds() <= plan.hours.closes * 60
}

// On both sides, the clip is at least this many seconds from its pen's other clips.
pub spec fn keeps_gap(plan: Plan, clip: Clip, seconds: Int) -> Bool {
  every other in plan.clips {
    other.id == clip.id
      or other.pen != clip.pen
      or clip.start() - other.end() >= seconds
      or other.start() - clip.end() >= seconds
  }
}

pub spec fn keeps_rules(plan: Plan, clip: Clip) -> Bool {
  clip.minute % 5 == 0
    and keeps_hours(plan, clip)
    and keeps_gap(plan, clip, plan.pens[clip.pen].meals.rest_minutes * 60)
}

// Whether the page may put the clip here, in place of any that has its id, if the water is known.
pub fn is_allowed(plan: Plan, clip: Clip) -> Bool {
  require clip.pen < plan.pens.size
  claim result == (plan.has_room_for(clip) and keeps_rules(plan, clip))

  clip.minute % step == 0
    and is_in_hours(plan, clip)
    and plan.has_room_for(clip)
    and is_apart(plan, clip, rest_seconds(plan, clip))
}

pub fn is_in_hours(plan: Plan, clip: Clip) -> Bool {
  plan.hours.opens <= clip.minute and plan.cleared_at(clip) <= plan.hours.closes * 60
}

pub fn is_apart(plan: Plan, clip: Clip, seconds: Int) -> Bool {
  claim result == keeps_gap(plan, clip, seconds)

  not plan.clips.any(other => is_within(other, clip, seconds))
}

// The other is another of the pen's clips, and is less than this many seconds from the clip.
fn is_within(other: Clip, clip: Clip, seconds: Int) -> Bool {
  other.pen == clip.pen
    and other.id != clip.id
    and clip.start() < other.end() + seconds
    and other.start() < clip.end() + seconds
}

fn rest_seconds(plan: Plan, clip: Clip) -> Int { plan.pens[clip.pen].meals.rest_minutes * 60 }

// What the timeline and the schedule point out about a clip.
pub table Note  | label: Str {
  outside_hours | "outside hours"
  short_rest    | "short rest"
  pinned        | "pinned"
}

// Of two clips that are too close, it's the later that has the short rest.
pub fn notes(plan: Plan, clip: Clip) -> List<Note> {
  require clip.pen < plan.pens.size
  claim result.has(:outside_hours) == not keeps_hours(plan, clip)
  claim result.has(:pinned) == clip.is_pinned
  claim result.has(:short_rest) == any other in plan.clips {
    other.pen == clip.pen
      and other.id != clip.id
      and other.minute < clip.minute
      and clip.start() - other.end() < plan.pens[clip.pen].meals.rest_minutes * 60
  }

  rest = rest_seconds(plan, clip)
  var found = List<Note>()
  if not is_in_hours(plan, clip) { found.push(:outside_hours) }
  if plan.clips.any(other => other.minute < clip.minute and is_within(other, clip, rest)) {
    found.push(:short_rest)
  }

  if clip.is_pinned { found.push(:pinned) }
  found
}

pub fn notes_text(all: [Note]) -> Text { all.map(note => note.label).join(", ") }
