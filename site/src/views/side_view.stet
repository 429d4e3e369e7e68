// The pen from the side, at the playhead.
import ../drawing/pellets { Dot }
import ../drawing/scene
import ../rules/fall { Fate }
import ../rules/forecast { Forecast }
import ../rules/pen { Pen }
import ../state/desk
import ../state/replay
import ../words
import ./scenery { Barge, Fjord, Net }

const most_arrows = 6

pub view SideView() {
  live position = replay.shown?.clip.pen else 0
  live pen = desk.farm.pens[@position]
  live blower = replay.shown?.blower_at(replay.second) else :idle
  live status = match @blower {
    :idle => "Blower idle"
    :blowing(pulse) => "Blowing pulse {pulse + 1}"
    :pausing(pulse) => "Pausing after pulse {pulse + 1}"
    :clearing(seconds) => "Clearing the pipe, {seconds} s to go"
  }

  <div class="side-view">
    <svg
      viewBox="0 0 {scene.width} {scene.height}"
      role="img"
      aria-label="Side view of {@pen.name}"
    >
      <Fjord/>
      <Net pen={@pen}/>
      if replay.shown is some(shown) { <Plume shown={shown}/> }
      <Barge is_blowing={@blower is :blowing(_)}/>
      <Pellets position={@position}/>
      <Arrows pen={@pen} minute={replay.second / 60}/>
    </svg>
    // This is outside the picture, since lost pellets sink to the bottom of that.
    <small class="caption">
      "{@pen.pipe_length} m pipe · {@pen.width} m across · "
      "fish feed at {@pen.feeding_top}–{@pen.feeding_bottom} m"
    </small>
    <p class="doing"><b>{@pen.name}</b>" · {@status}"</p>
    if not desk.water.is_known(replay.second / 60) {
      <div class="fog"><p>"Current unknown: readings are missing"</p></div>
    }
  </div>
}

// The way down for the pulse that landed last.
view Plume(shown: Forecast) {
  live sent = replay.second - shown.pen.pipe_seconds()
  live pulse = shown.falls[shown.clip.pulse_at(@sent)]

  if @sent > shown.clip.start() and replay.second < shown.settled_at() and @pulse.is_known() {
    <linearGradient id="plume" x2="0" y2="1">
      <stop offset="0" stop-color="#ffe9a8" stop-opacity="0.2"/>
      <stop offset="1" stop-color="#ffe9a8" stop-opacity="0"/>
    </linearGradient>
    <path class="plume" fill="url(#plume)" d={scene.plume_path(shown.pen, @pulse.drift)}/>
  }
}

view Arrows(pen: Pen, minute: Int) {
  for meters in 1..=pen.net_depth by pen.net_depth.ceil_div(most_arrows) {
    <g class="depth" transform="translate(0 {scene.y_of(pen, meters)})">
      <text x="44" y="4" text-anchor="end">"{meters} m"</text>
      if desk.water.speed_at(minute, meters * 100) is some(speed) {
        <path class="arrow" transform="translate(98 0)" d={scene.arrow_path(speed)}/>
        <text class="speed" x="152" y="4">{words.speed(speed)}</text>
      }
    </g>
  }
}

fn dots_in_pen(position: Size) -> List<Dot> {
  var dots = List<Dot>()
  for it in desk.forecasts {
    if it.clip.pen == position { dots.append(pellets.dots_at(it, replay.time)) }
  }

  dots
}

view Pellets(position: Size) {
  live dots = dots_in_pen(position)
  live piped = @dots.filter(dot => dot.place is :piped(_, _))
  live sinking = @dots.filter(dot => dot.place is :wet(_, _) and dot.fate is none)

  <g class="pellets">
    <path class="in-pipe" d={scene.dots_path(@piped)}/>
    <path class="sinking" d={scene.dots_path(@sinking)}/>
    for fate in Fate.all {
      <path class={fate.name} d={scene.dots_path(@dots.filter(dot => dot.fate == fate))}/>
    }
  </g>
}
