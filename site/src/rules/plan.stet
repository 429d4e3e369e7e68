// The day's plan, in which the pens take turns with one blower.
import json { Json }
import unicode { name_key }
import ./clip { Clip }
import ./day { Minute, minutes_in_day, seconds_in_day }
import ./pen { Name, Pen }

pub type Refusal = blower_busy(Clip) | past_midnight | no_such_pen | name_taken

// When the farm feeds.
pub data Hours { opens: Minute = 0, closes: Minute = minutes_in_day } where opens < closes

pub Hours is Json

// The hours bind only the page's own choices. The operator may put a clip outside them.
pub type Plan {
  pub readonly pens: List<Pen>,
  pub readonly clips: List<Clip>,
  pub readonly hours: Hours = Hours {},
}
  claim @pens.size >= 1
  claim every clip in @clips { is_in_day(@pens, clip) }
  // No clip starts until the one before it has ended and its pipe has cleared.
  // allow(slow-guard): Clips start on the minute, so a day can't hold many.
  claim every i, a in @clips {
    every j, b in @clips { i == j or (a.id != b.id and take_turns(@pens, a, b)) }
  }

pub Plan is Json

// When the clip's last pellet has left the pipe.
fn cleared_at(pens: [Pen], clip: Clip) -> Int { clip.end() + pens[clip.pen].pipe_seconds() }

fn is_in_day(pens: [Pen], clip: Clip) -> Bool {
  clip.pen < pens.size and cleared_at(pens, clip) <= seconds_in_day
}

fn take_turns(pens: [Pen], a: Clip, b: Clip) -> Bool {
  cleared_at(pens, a) <= b.start() or cleared_at(pens, b) <= a.start()
}

// Why the clip can't go among these, in place of any that has its id.
fn objection(pens: [Pen], clips: [Clip], clip: Clip) -> Refusal? {
  require every other in clips { other.pen < pens.size }
  claim (result is none)
    == (is_in_day(pens, clip)
      and every other in clips { other.id == clip.id or take_turns(pens, other, clip) })

  if clip.pen >= pens.size { return :no_such_pen }
  if cleared_at(pens, clip) > seconds_in_day { return :past_midnight }
  for other in clips {
    if other.id != clip.id and not take_turns(pens, other, clip) { return :blower_busy(other) }
  }

  none
}

pub fn Plan.new(take first: Pen) -> Plan { Plan { pens: [first], clips: [] } }

pub fn Plan.clip(self, id: Int) -> Clip? { @clips.first_where(clip => clip.id == id) }

pub fn Plan.cleared_at(self, clip: Clip) -> Int { cleared_at(@pens, clip) }

pub fn Plan.unused_id(self) -> Int {
  claim every clip in @clips { clip.id != result }

  (@clips.map(clip => clip.id).max() else 0) + 1
}

pub fn Plan.has_room_for(self, clip: Clip) -> Bool {
  claim result
    == (is_in_day(@pens, clip)
      and every other in @clips { other.id == clip.id or take_turns(@pens, other, clip) })

  objection(@pens, @clips, clip) is none
}

// Adds the clip, or replaces the one that has its id.
pub fn Plan.put(edit self, clip: Clip) {
  claim succeeds == old @has_room_for(clip)
  claim if fails { identical(self, old self) } else { @clips.has(clip) }
  claim every other in old @clips { other.id == clip.id or @clips.has(other) }
  claim if succeeds {
    match (old @clips).find_where(other => other.id == clip.id) {
      some(at) => @clips == (old @clips).with_item_at(at, clip)
      none => @clips == old @clips + [clip]
    }
  }

  claim @pens == old @pens and @hours == old @hours

  if objection(@pens, @clips, clip) is some(refusal) { fail refusal }
  if @clips.find_where(other => other.id == clip.id) is some(at) {
    @clips[at] = clip
  } else {
    @clips.push(clip)
  }
}

pub fn Plan.remove(edit self, id: Int) {
  claim @clips == (old @clips).filter(clip => clip.id != id)
  claim @pens == old @pens and @hours == old @hours

  @clips.retain(clip => clip.id != id)
}

pub fn Plan.without_unpinned(self) -> Plan {
  claim result.clips == @clips.filter(clip => clip.is_pinned)
  claim result.pens == @pens and result.hours == @hours

  Plan { ..self, clips: @clips.filter(clip => clip.is_pinned) }
}

pub fn Plan.set_hours(edit self, hours: Hours) {
  claim @hours == hours and @pens == old @pens and @clips == old @clips

  @hours = hours
}

// The clip at the nearest start to `wanted` for which the blower is free. A tie goes to the later.
pub fn Plan.place_near(self, clip: Clip, wanted: Int) -> Clip? {
  claim if result is some(placed) { @has_room_for(placed) }
  claim if result is some(placed) { placed == Clip { ..clip, minute: placed.minute } }
  claim every minute: Minute {
    if @has_room_for(Clip { ..clip, minute }) {
      result is some(placed) and (placed.minute - wanted).abs() <= (minute - wanted).abs()
    }
  }

  target = wanted.clamp(0, minutes_in_day)
  for distance in 0..=minutes_in_day {
    invariant every tried: Minute {
      if (tried - target).abs() < distance { not @has_room_for(Clip { ..clip, minute: tried }) }
    }

    for step in [distance, -distance] {
      minute = Minute.of(target + step) else continue
      moved = Clip { ..clip, minute }
      if @has_room_for(moved) { return moved }
    }
  }

  none
}

// The schedule knows a pen only by its name. This isn't a claim on Plan, since a saved plan that
// repeats a name still has to load.
spec fn Plan.has_distinct_names(self) -> Bool {
  every j in 0..@pens.size {
    every i in 0..j { name_key(@pens[i].name) != name_key(@pens[j].name) }
  }
}

fn Plan.has_pen_named(self, name: Str) -> Bool {
  @pens.any(pen => name_key(pen.name) == name_key(name))
}

pub fn Plan.unused_name(self) -> Name {
  claim not @has_pen_named(result)

  var number = @pens.size + 1
  while @has_pen_named("Pen {number}") { number += 1 }
  "Pen {number}"
}

pub fn Plan.add_pen(edit self, take pen: Pen) {
  claim if old @has_distinct_names() { @has_distinct_names() }
  claim fails == old @has_pen_named(pen.name)
  claim if fails { identical(self, old self) }
  claim if succeeds { @pens == old @pens + [pen] and @clips == old @clips }
  claim @hours == old @hours

  if @has_pen_named(pen.name) { fail Refusal.name_taken }
  @pens.push(pen)
}

// A longer or slower pipe is refused if it wouldn't clear before the next clip.
pub fn Plan.replace_pen(edit self, position: Size, take pen: Pen) {
  claim if old @has_distinct_names() { @has_distinct_names() }
  claim if fails { identical(self, old self) }
  claim @hours == old @hours
  claim if succeeds {
    @pens == (old @pens).with_item_at(position, pen) and @clips == old @clips
  }

  claim if (old @pens).get(position) is some(was) and pen.pipe_seconds() <= was.pipe_seconds() {
    succeeds == (name_key(pen.name) == name_key(was.name) or not old @has_pen_named(pen.name))
  }

  if position >= @pens.size { fail Refusal.no_such_pen }
  is_renamed = name_key(pen.name) != name_key(@pens[position].name)
  if is_renamed and @has_pen_named(pen.name) { fail Refusal.name_taken }
  var pens = @pens
  pens[position] = pen
  for clip in @clips {
    if objection(pens, @clips, clip) is some(refusal) { fail refusal }
  }

  @pens = pens
}

// The pen's clips go with it.
pub fn Plan.remove_pen(edit self, position: Size) {
  require position < @pens.size and @pens.size > 1
  spec kept = (old @clips).filter(clip => clip.pen != position)
  claim @pens == (old @pens).without(position) and @clips.size == kept.size
  claim @hours == old @hours

  // Each of the other clips still sends the same feed, at the same time, to the same pen.
  claim every i, clip in @clips {
    clip == Clip { ..kept[i], pen: clip.pen } and @pens[clip.pen] == (old @pens)[kept[i].pen]
  }

  // Two pens may have equal settings, so this says which of them it is.
  claim every i, clip in @clips {
    kept[i].pen == if clip.pen < position { clip.pen } else { clip.pen + 1 }
  }

  @clips.retain(clip => clip.pen != position)
  @clips =
    @clips.map(clip => if clip.pen > position { Clip { ..clip, pen: clip.pen - 1 } } else { clip })
  _ = @pens.remove(position)
}
