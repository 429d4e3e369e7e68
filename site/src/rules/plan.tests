// The first pen's pipe clears in 60 seconds, and the second's in 61.
fn two_pens() -> Plan {
  var plan = Plan(Pen { name: "Near", pipe_length: 600, pipe_speed: 10 })
  plan.add_pen(Pen { name: "Far", pipe_length: 601, pipe_speed: 10 })
  plan
}

// It blows for one minute.
fn short_clip(id: Int, pen: Size, minute: Minute) -> Clip {
  Clip { id, pen, minute, pulses: 1, pulse_seconds: 60 }
}

test "the blower may switch at the second that its pipe clears, and no sooner" {
  var plan = two_pens()
  plan.put(short_clip(1, 0, 100))
  expect plan.put(short_clip(2, 1, 101)) fails Refusal.blower_busy(_)
  plan.put(short_clip(2, 1, 102))
  expect plan.put(short_clip(3, 0, 104)) fails Refusal.blower_busy(_)
  plan.put(short_clip(3, 0, 105))
}

test "a clip that's put before another has to clear its own pipe" {
  var plan = two_pens()
  plan.put(short_clip(1, 0, 100))
  expect not plan.has_room_for(short_clip(2, 1, 98))
  expect plan.has_room_for(short_clip(2, 1, 97))
}

test "a clip doesn't get in its own way" {
  var plan = two_pens()
  plan.put(short_clip(1, 0, 100))
  plan.put(short_clip(1, 1, 101))
  expect plan.clips == [short_clip(1, 1, 101)]
}

test "the pipe has to be clear by midnight" {
  var plan = two_pens()
  expect plan.put(short_clip(1, 1, 1438)) fails Refusal.past_midnight
  plan.put(short_clip(1, 0, 1438))
}

test "a clip is placed at the nearest free start" {
  var plan = two_pens()
  plan.put(short_clip(1, 1, 100))
  (wanted, placed) = each((50, 50), (100, 98), (101, 103), (-7, 0), (5000, 1438))
  expect plan.place_near(short_clip(2, 0, 0), wanted)?.minute == placed
}

test "of two free starts that are equally near, the later is taken" {
  var plan = two_pens()
  plan.put(short_clip(1, 0, 100))
  expect plan.place_near(short_clip(2, 0, 0), 100)?.minute == 102
}

test "a pipe can't be lengthened into the next clip" {
  var plan = two_pens()
  plan.put(short_clip(1, 0, 100))
  plan.put(short_clip(2, 1, 102))
  expect plan.replace_pen(0, Pen { ..plan.pens[0], pipe_length: 601 }) fails Refusal.blower_busy(_)
  plan.replace_pen(1, Pen { ..plan.pens[1], pipe_length: 2000 })
  expect plan.pens.map(pen => pen.pipe_length) == [600, 2000]
}

test "when a pen is removed, the other clips stay with their pens" {
  var plan = two_pens()
  plan.put(short_clip(1, 0, 100))
  plan.put(short_clip(2, 1, 200))
  plan.remove_pen(0)
  expect plan.clips == [short_clip(2, 0, 200)] and plan.pens[0].name == "Far"
}

test "a saved plan that breaks the blower's rule isn't read" {
  var plan = two_pens()
  plan.put(short_clip(1, 0, 100))
  plan.put(short_clip(2, 1, 102))
  saved = json.encode(plan)
  expect json.try_decode<Plan>(saved) == plan
  expect json.try_decode<Plan>(saved.replace(":102", ":101")) is none
}

test "a saved plan that repeats a name is still read, and its pens can be changed" {
  var plan = json.decode<Plan>(json.encode(two_pens()).replace("Far", "Near"))
  plan.replace_pen(1, Pen { ..plan.pens[1], width: 40 })
  plan.replace_pen(1, Pen { ..plan.pens[1], name: "Far" })
  expect plan.pens.map(pen => (Text(pen.name), Int(pen.width))) == [("Near", 30), ("Far", 40)]
}
