// The parts of the side view that don't depend on the time.
import ../drawing/pellets { scatter }
import ../drawing/scene { middle, net_height, radius, surface }
import ../rules/pen { Pen }

const fish_count = 34

pub view Fjord() {
  <defs>
    <linearGradient id="sky" x2="0" y2="1">
      <stop offset="0" stop-color="#b5d8e8"/>
      <stop offset="1" stop-color="#f6ecdc"/>
    </linearGradient>
    <linearGradient id="sea" x2="0" y2="1">
      <stop offset="0" stop-color="#14657d"/>
      <stop offset="0.45" stop-color="#0c3f58"/>
      <stop offset="1" stop-color="#071e31"/>
    </linearGradient>
  </defs>
  <rect width={scene.width} height={surface} fill="url(#sky)"/>
  <path
    fill="#a9c3d1"
    d="M0 72V40l50-16 44 14 62-22 70 30 60-12 90 26 120 4 90-18 56 6 74-32 50 18 58-24 78 26V72z"
  />
  <path fill="#8aabbd" d="M0 72V56l80-8 110 16 90 8h340l90-14 60 4 70-14 60 8v16z"/>
  <rect y={surface} width={scene.width} height={scene.height - surface} fill="url(#sea)"/>
}

pub view Net(pen: Pen) {
  live top = scene.y_of(pen, pen.feeding_top)
  live bottom = scene.y_of(pen, pen.feeding_bottom)

  <defs>
    <pattern id="mesh" width="14" height="14" patternUnits="userSpaceOnUse">
      <path class="mesh" d="M0 0l14 14M14 0L0 14"/>
    </pattern>
  </defs>
  <rect x={middle - radius} y={surface} width={2.0 * radius} height={net_height} fill="url(#mesh)"/>
  <rect class="feeding" x={middle - radius} y={@top} width={2.0 * radius} height={@bottom - @top}/>
  <path class="net" d="M{middle - radius} {surface}v{net_height}h{2.0 * radius}V{surface}"/>
  <path class="rail" d="M{middle - radius} {surface}v-17h{2.0 * radius}v17"/>
  for side in [middle - radius, middle + radius] key side > middle {
    <rect class="float" x={side - 11.0} y={surface - 4.0} width="22" height="9" rx="4.5"/>
    <path class="weight" d="M{side} {surface + net_height}v10l-4 9h8l-4-9"/>
  }
  for number in 0..fish_count {
    <Salmon
      number={number}
      y={@top + (@bottom - @top) * (F64(number) + 1.5) / F64(fish_count + 2)}
    />
  }
}

// It circles the pen, which from the side is back and forth.
view Salmon(number: Int, y: F64) {
  live size = 0.55 + 0.45 * scatter(number, 0.414214)

  <g transform="translate({middle} {y}) scale({@size})" opacity={@size * 0.6}>
    <g class="salmon" style.animation-delay="{-70.0 * scatter(number, 0.618034)}s">
      <path fill="#8fb3c4" d="M19 0C13-6 2-7-13-2l-8-5 2 7-2 7 8-5C2 7 13 5 19 0zM3-5l-6-4-2 5z"/>
      <path fill="#dfeaee" d="M18 1C12 5 2 6.5-12 2z"/>
      <circle cx="13.5" cy="-1.2" r="0.9" fill="#0b2736"/>
    </g>
  </g>
}

pub view Barge(is_blowing: Bool) {
  <path class="pipe" d="M{scene.pipe_start} {scene.pipe_level}H{middle}V{scene.nozzle}"/>
  <path class="bore" d="M{scene.pipe_start} {scene.pipe_level}H{middle}V{scene.nozzle}"/>
  <rect class="float" x={middle - 14.0} y={surface - 2.0} width="28" height="7" rx="3.5"/>
  <path
    fill="#f4f7f8"
    d="M24 60V32h34v28zM64 60V42l9-6 9 6v18zM85 60V42l9-6 9 6v18zM106 60V42l9-6 9 6v18z"
  />
  <path
    fill="#24485c"
    d="M28 37h7v7h-7zM38 37h7v7h-7zM48 37h7v7h-7zM22 30h38v3H22zM31 18h1.5v12H31z"
  />
  <path fill="#173243" d="M14 59h142l-8 22H22z"/>
  <circle class="blower" class.on={is_blowing} cx="141" cy="62" r="10"/>
}
