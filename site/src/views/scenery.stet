// The parts of the field that the ball can't move.
import ../rules/compass { Heading, stride }
import ../rules/plant { Plant, Prop, Surface, field_size }
import ../rules/vector { Vector }
import ./drawing { moved_to, pair, points }

pub const frame_width = 34

pub view Ground() {
  live outer = field_size + 2 * frame_width

  <defs>
    <linearGradient id="wood" x2="1" y2="1">
      <stop offset="0" stop-color="#b57c48"/>
      <stop offset="0.5" stop-color="#96602f"/>
      <stop offset="1" stop-color="#7c4a24"/>
    </linearGradient>
    <radialGradient id="vignette" r="0.75">
      <stop offset="0.2" stop-color="#fff" stop-opacity="0.07"/>
      <stop offset="1" stop-color="#001" stop-opacity="0.3"/>
    </radialGradient>
    <radialGradient id="glow">
      <stop offset="0" stop-color="#fff6cf" stop-opacity="0.95"/>
      <stop offset="0.35" stop-color="#ffcf52" stop-opacity="0.5"/>
      <stop offset="1" stop-color="#ffb52e" stop-opacity="0"/>
    </radialGradient>
    <pattern id="tufts" width="144" height="120" patternUnits="userSpaceOnUse">
      <path
        class="tuft"
        d="M22 32l-3-6m3 6v-8m0 8l4-6M104 92l-3-6m3 6v-8m0 8l4-6M84 20h1M40 96h1M130 52h1"
      />
    </pattern>
    <clipPath id="inside"><rect width={field_size} height={field_size}/></clipPath>
  </defs>
  <rect x={-frame_width} y={-frame_width} width={@outer} height={@outer} rx="26" fill="url(#wood)"/>
  <rect class="grain" x="-27" y="-27" width={field_size + 54} height={field_size + 54} rx="20"/>
  <rect class="cushion" x="-6" y="-6" width={field_size + 12} height={field_size + 12} rx="6"/>
  <rect class="felt" width={field_size} height={field_size}/>
  <rect width={field_size} height={field_size} fill="url(#tufts)"/>
  <rect width={field_size} height={field_size} fill="url(#vignette)"/>
}

table height_of(surface: Surface) -> F64 {
  :fence                       => 0.0
  :prop(:tower)                => 34.0
  :prop(:tank) or :prop(:shed) => 16.0
  else                         => 8.0
}

// Shadows are shortest at noon, when the sun's heading is 12.
fn shadow_of_a_pace(sun: Heading) -> Vector {
  Vector.from_point(stride(sun)) * (0.7 + 0.2 * F64((sun - 12).abs()))
}

// Each wall throws a parallelogram. They all wind the same way, so that overlaps don't cancel out.
fn shadow_path(plant: Plant) -> Text {
  var path = ""
  for wall in plant.walls() {
    thrown = shadow_of_a_pace(plant.sun) * height_of(wall.surface)
    (from, to) = (Vector.from_point(wall.from), Vector.from_point(wall.to))
    (first, second) = if (to - from).cross(thrown) > 0.0 { (from, to) } else { (to, from) }
    path.add("M{pair(first)} {pair(second)} {pair(second + thrown)} {pair(first + thrown)}z")
  }

  path
}

pub view Shadows(plant: Plant) {
  <path class="shadows" d={shadow_path(plant)} clip-path="url(#inside)"/>
}

pub view Building(prop: Prop) {
  <g class="prop-{prop.kind.name}">
    <polygon class="outline" points={points(prop.corners())}/>
    <g transform={moved_to(Vector.from_point(prop.center))}>
      match prop.kind {
        :tower => <circle class="gallery" r="27"/>
        :tank => <Water/>
        :shed => <Roof/>
        :hedge => <Leaves prop={prop}/>
      }
    </g>
  </g>
}

view Water() {
  <circle class="water" r="22"/>
  <path class="ripples" d="M-13-6q4-4 8 0t8 0M-4 7q4-4 8 0t8 0"/>
}

view Roof() {
  <rect class="slope" x="-47" width="94" height="31"/>
  <path class="tiles" d="M-32-31v62M-16-31v62M0-31v62M16-31v62M32-31v62"/>
  <path class="ridge" d="M-46 0h92"/>
  <rect class="chimney" x="18" y="-22" width="13" height="13" rx="2"/>
}

view Leaves(prop: Prop) {
  live bushes = (max(prop.width, prop.height) / 2 - 12) / 15

  <g transform="rotate({if prop.width > prop.height { 0 } else { 90 }})">
    for i in -@bushes..=@bushes {
      <circle class="bush" cx={i * 15} cy={i.floor_mod(2) * 4 - 2} r="9"/>
      if i.floor_mod(3) == 0 {
        <circle class="berry" cx={i * 15 - 2} cy={3 - i.floor_mod(2) * 6} r="2"/>
      }
    }
  </g>
}
