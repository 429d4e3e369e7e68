// The day from left to right, with the currents on top and a lane for each pen.
import icons { Icon }
import page
import ../drawing/charts { across }
import ../rules/day { seconds_in_day }
import ../rules/ledger { kilogram }
import ../rules/pen { Pen }
import ../state/desk
import ../state/drag
import ../state/editing
import ../state/pens
import ../state/replay
import ../words
import ./day_total { DayTotal }
import ./lanes { Lanes }
import ./plan_notice { PlanNotice }
import ./range { Range }

const zoom_choices = [24, 8, 3]

// On a phone, a whole day would make the clips too narrow to touch.
var hours_in_view = if Window.size().0 < 700 { 8 } else { 24 }

task keep_playhead_in_view {
  restart on @hours_in_view, replay.second / 60

  // Scrolling would pull a clip from under the pointer, or move the playhead further still.
  if drag.is_under_way or page.exists("#tracks .scrubber:active") { return }
  await next_draw()
  frame = page.rect("#scroller") else return
  tracks = page.rect("#tracks") else return
  offset = tracks.width * across(replay.second) / 100.0
  if frame.x <= tracks.x + offset <= frame.x + frame.width { return }
  Window.scroll("scroller", (offset - frame.width / 2.0).round().to_int() else return, 0)
}

pub view Timeline() {
  <section class="panel timeline" aria-label="Timeline">
    <header>
      <DayTotal/>
      <div class="segmented" role="group" aria-label="Zoom">
        for hours in zoom_choices {
          <button
            class="small"
            aria-pressed={@hours_in_view == hours}
            on.click={@hours_in_view = hours}
          >
            "{hours} h"
          </button>
        }
      </div>
    </header>
    <PlanNotice/>
    <div class="frame">
      <div class="names">
        <div class="ruler"></div>
        <div class="currents">
          <b>"Current"</b><small class="muted">"0–{@deepest_net} m deep"</small>
        </div>
        for position, pen in desk.farm.pens key position {
          <PenName position={position} pen={pen}/>
        }
      </div>
      <div class="scroller" id="scroller">
        <div class="tracks" id="tracks" style.--zoom="{24 / @hours_in_view}">
          <Ruler/>
          <CurrentChart/>
          <Lanes/>
          <UnknownPeriods/>
          <Closed from={0} to={desk.farm.hours.opens}/>
          <Closed from={desk.farm.hours.closes} to={day.minutes_in_day}/>
          <Playhead/>
        </div>
      </div>
    </div>
    <Legend/>
  </section>
}

live deepest_net = desk.farm.pens.map(pen => pen.net_depth).max() else 0

view Legend() {
  <ul class="legend">
    <li>
      "slack"
      <span class="scale">
        for band in 0..charts.band_count { <i class="band-{band}"></i> }
      </span>
      "{(charts.band_count - 1) * charts.band_width / 10}+ cm/s"
    </li>
    <li><i class="swatch eaten"></i>"clip, with % lost"</li>
    <li><i class="swatch risk"></i>"would drift out"</li>
    <li><i class="swatch unknown"></i>"unknown"</li>
    <li><i class="swatch shade"></i>"closed"</li>
    <li><i class="mark pinned"><Icon name={icons.pin}/></i>"pinned"</li>
    <li><i class="mark rule-broken"><Icon name={icons.triangle_alert}/></i>"breaks your rules"</li>
  </ul>
}

view PenName(position: Size, pen: Pen) {
  live own = desk.forecasts.filter(it => it.clip.pen == position).map(it => it.outcome())
  live eaten = ledger.sum(@own).in_units(kilogram).eaten

  // Meals are whole pulses, so a little over the ration is to be expected.
  live is_overfed = @eaten * 100 > pen.ration * 105

  <div class="pen">
    <button
      class="plain"
      aria-label="Settings for {pen.name}"
      data-tip="Pen settings"
      on.click={pens.open(position)}
    >
      <b>{pen.name}<Icon name={icons.settings_2}/></b>
      <small class={if @is_overfed { "warning" } else { "muted" }}>
        "eats {@eaten.with_commas()} of {pen.ration.with_commas()} kg"
      </small>
    </button>
    <button
      class="ghost icon small"
      aria-label="Add a clip for {pen.name}"
      data-tip="Add a clip"
      on.click={editing.add(position, replay.second / 60)}
    >
      <Icon name={icons.plus}/>
    </button>
  </div>
}

view Ruler() {
  <div class="ruler" aria-hidden="true">
    // Twelve marks are in view at any zoom.
    for minute in 0..day.minutes_in_day by @hours_in_view * 5 {
      <span style.left="{across(minute * 60)}%">{day.minute_text(minute)}</span>
    }
  </div>
}

view CurrentChart() {
  live bands = charts.speed_bands(desk.water, @deepest_net)

  <svg
    class="currents"
    viewBox="0 0 {day.minutes_in_day} {charts.depth_rows}"
    preserveAspectRatio="none"
    role="img"
    aria-label="The current's speed by time and depth"
  >
    for band, path in @bands key band { <path class="band-{band}" d={path}/> }
  </svg>
}

view UnknownPeriods() {
  live periods = desk.water.unknown_periods()

  for period in @periods key period.from {
    <div
      class="gap"
      role="img"
      aria-label="Current unknown, {words.minutes(period.from, period.to)}"
      style.left="{across(period.from * 60)}%"
      style.width="{across((period.to - period.from) * 60)}%"
    >
      <span>"unknown"</span>
    </div>
  }
}

view Closed(from: Int, to: Int) {
  if from < to {
    <div
      class="closed"
      role="img"
      aria-label="Outside feeding hours, {words.minutes(from, to)}"
      style.left="{across(from * 60)}%"
      style.width="{across((to - from) * 60)}%"
    ></div>
  }
}

// An unseen slider lies over the ruler and the currents, for the pointer and the keys alike.
view Playhead() {
  <Range
    class="scrubber"
    aria-label="Time of day"
    aria-valuetext={day.second_text(replay.second)}
    min="0"
    max={seconds_in_day}
    amount={replay.second}
    on.slide={replay.seek(F64(value))}
  />
  <div class="playhead" style.left="{across(replay.second)}%"></div>
}
