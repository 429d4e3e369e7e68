// Opens the page on the small farm of rules/fixtures, whose figures can be worked out by hand.
import csv
import json
import test_tabs { BrowserTab, css, open_blank_tab, role, wait }
import ./rules/clip { Clip }
import ./rules/day
import ./rules/fixtures { small_clip, small_pen }
import ./rules/pen { Pen }
import ./rules/plan { Hours, Plan }
import ./state/desk { Log, Work }

// From 06:00 to 18:00 the water runs at 40 cm/s. But it's still from 11:00 to 11:10, and the
// reading at 12:10 is missing.
pub const small_log: Text = write_small_log()

// From 09:50 to 10:10, the current is 10 cm/s faster with each meter of depth.
pub const sheared_log = "time,0,4\n09:50,0,40\n10:10,0,40"

fn write_small_log() -> Text {
  var text = "time,2 m\n"
  for minute in 360..=1080 by 10 {
    speed = match minute {
      660 | 670 => "0"
      730 => ""
      else => "40"
    }

    text.add("{day.minute_text(minute)},{speed}\n")
  }

  text
}

// A whole day at one speed, in cm/s.
pub fn steady_log(speed: Int) -> Text {
  "time,2 m\n{List.filled_by(145, i => "{day.minute_text(i * 10)},{speed}").join("\n")}"
}

// The water runs at 40 cm/s all day, but is still at 09:30 and 09:40.
pub const tide_log: Text = steady_log(40).replace("09:30,40\n09:40,40", "09:30,0\n09:40,0")

// The same, but only from 06:00 to 18:00.
pub const daytime_log: Text = "time,2 m\n{tide_log.lines()[37..=109].join("\n")}"

// The second pen is like the first, except that its pipe takes a minute.
const small_pens: List<Pen> = [small_pen, Pen { ..small_pen, name: "Far", pipe_length: 600 }]

pub fn open_farm(
  clips: [Clip] = [small_clip],
  readings: Str = small_log,
  pens: [Pen] = small_pens,
  hours: Hours = Hours {},
) -> BrowserTab {
  var plan = Plan(pens[0])
  plan.set_hours(hours)
  for pen in pens[1..] { plan.add_pen(pen) }
  for clip in clips { plan.put(clip) }

  open_saved(json.encode(Work { plan, log: Log { text: readings, unit: :centimeters } }))
}

// A visit that finds this text saved.
pub fn open_saved(work: Str) -> BrowserTab {
  tab = open_blank_tab()
  tab.store(:local, "feed-plan", work)
  tab.visit("/")
  tab
}

// A first visit, which shows the sample farm.
pub fn open_sample(width: Int = 1440, height: Int = 900, has_touch: Bool = false) -> BrowserTab {
  tab = open_blank_tab()
  if has_touch { tab.add_touch_screen() }
  tab.resize(width, height)
  tab.visit("/")
  tab
}

// What a reload would show. Its clips are in the order that they were added.
pub fn saved_work(tab: BrowserTab) -> Work {
  json.decode<Work>(tab.stored(:local, "feed-plan") else panic("nothing is saved"))
}

// The schedule's cells, on the page or in its file.
data Table { headings: List<Text>, rows: List<List<Text>> }

// Each row's cells under these headings, with spaces between them.
fn Table.under(self, wanted: [Str]) -> List<Text> {
  places = wanted.map(heading => @headings.find(heading) else panic("there's no such column"))
  @rows.map(row => places.map(at => row[at]).join(" "))
}

pub fn rows(
  tab: BrowserTab,
  headings: [Str] = ["Start", "Pen", "Rate (g/s)", "Pulses"],
) -> List<Text> {
  all = tab.texts(css("thead th"))
  cells = tab.texts(css("tbody tr:has(button) > *"))
  Table { headings: all, rows: cells.chunks(all.size).map(row => row.list()) }.under(headings)
}

pub fn column(tab: BrowserTab, heading: Str) -> List<Text> { rows(tab, headings: [heading]) }

// The same column, in a new download.
pub fn file_column(tab: BrowserTab, heading: Str) -> List<Text> {
  tab.click("Download CSV")
  file = (tab.downloads().last() else panic("nothing was downloaded")).text()
  var reader = csv.reader(file, ','), lines = List<List<Text>>()
  while reader.next() { lines.push(reader.row.map(cell => Text(cell))) }
  Table { headings: lines[0], rows: lines[1..].list() }.under([heading])
}

pub const sample_rows: List<Text> = [
  "06:40 Inner 400 66",
  "08:10 Middle 400 66",
  "09:25 Outer 400 78",
  "13:25 Inner 400 64",
  "16:45 Middle 400 64",
  "19:10 Outer 400 76",
]

// The sample's rows, with one of them changed.
pub fn sample_rows_with(position: Size, row: Str) -> List<Text> {
  var changed = sample_rows
  changed[position] = row
  changed
}

// Drags the target this many pixels through the window, whatever the page does under the mouse.
pub fn drag_by(tab: BrowserTab, target: Str, right: F64, down: F64 = 0.0) {
  tab.hover(target)
  box = tab.bounding_box(target)
  tab.pointer_down()
  wait(100ms)
  page = tab.bounding_box(css("html"))
  (x, y) = (box.x + box.width / 2.0 + right, box.y + box.height / 2.0 + down)
  tab.point_at(css("html"), x - page.x, y - page.y)
  wait(100ms)
  tab.pointer_up()
}

// Rests a finger on a clip, which lifts well within a second, and lets go.
pub fn touch(tab: BrowserTab, clip: Str, time: Duration) {
  tab.finger_down(clip, 3.0, 15.0)
  wait(time)
  tab.finger_up()
}

// The `d` of the one path that matches.
pub fn path_of(tab: BrowserTab, selector: Str) -> Text {
  tab.attribute(css(selector), "d") else panic("that isn't a path")
}

pub fn clock(tab: BrowserTab) -> Text { tab.texts(role(:timer))[0] }

pub fn go_to(tab: BrowserTab, hour: Int, minute: Int, second: Int = 0) {
  tab.type("Time of day", "{(hour * 60 + minute) * 60 + second}")
}

pub fn set_start(tab: BrowserTab, start: Str) {
  tab.type("Start time", start)
  tab.press("enter")
}

pub fn set_hours(tab: BrowserTab, opening: Str, closing: Str) {
  tab.click(css("button", showing: "Hours "))
  tab.type("Opening", opening)
  tab.type("Closing", closing)
  tab.click("Save")
}

pub fn set_shift(tab: BrowserTab, minutes: Str) {
  tab.click("Paste currents")
  tab.type("Shift (minutes)", minutes)
  tab.click("Use these readings")
}
