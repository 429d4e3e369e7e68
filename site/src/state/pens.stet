// Adding, changing and removing pens.
import ../rules/pen { Meals, Pen }
import ./desk

// A pen as it was when its form opened. A new one has no position.
pub data Opened { position: Size?, pen: Pen }

var last_opened: Opened? = none

// The form closes if another tab changes its pen, since that position may now be another pen's.
pub live opened: Opened? = if @last_opened is some(it) and is_current(it) { it } else { none }

task forget_stale_form {
  run while @last_opened is not none and @opened is none

  close()
}

fn is_current(form: Opened) -> Bool {
  position = form.position else return true
  desk.farm.pens.get(position) == form.pen
}

pub fn open(position: Size) {
  @last_opened = Opened { position, pen: desk.farm.pens[position] }
}

// A farm's pens are much alike, so a new one starts as a copy of the last, but for its meals.
pub fn open_new() {
  count = desk.farm.pens.size
  @last_opened = Opened {
    position: none,
    pen: Pen { ..desk.farm.pens[count - 1], name: desk.farm.unused_name(), meals: Meals {} },
  }
}

pub fn close() { @last_opened = none }

pub fn save(take pen: Pen) {
  form = @opened else return
  var plan = desk.farm
  if form.position is some(position) { plan.replace_pen(position, pen) } else { plan.add_pen(pen) }
  close()
  desk.set_plan(plan)
}

pub fn remove() {
  var plan = desk.farm
  plan.remove_pen(@opened?.position else return)
  close()
  desk.set_plan(plan)
}
