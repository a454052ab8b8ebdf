// The sunbeams, and the receiver on top of the tower.
import ../rules/compass { stride }
import ../rules/light { Beam, Light }
import ../rules/plant { Prop, field_size }
import ../rules/ray { Leg }
import ../rules/vector { Vector }
import ./drawing { moved_to, pair, points }
import ./scenery { frame_width }

pub fn beam_points(beam: Beam) -> Text {
  first = beam.legs.first() else return ""
  points([first.from] + beam.legs.map(leg => leg.end()))
}

// Back along the first leg, on the wooden frame. Its rays reach 16 paces, and have to stop short of
// the picture's edge, which comes nearer at its round corners.
fn lens_place(first: Leg) -> Vector {
  (entry, step) = (Vector.from_point(first.from), Vector.from_point(stride(first.toward)))
  place = entry - step * min(paces_to_frame(entry.x, step.x), paces_to_frame(entry.y, step.y))
  from_middle = place - F64(field_size) / 2.0
  is_in_corner = min(from_middle.x.abs(), from_middle.y.abs()) > F64(field_size) / 2.0 + 8.0
  if is_in_corner { place + step * 4.0 } else { place }
}

// How far back a beam is when it's midway across the frame, going by just one of x and y.
fn paces_to_frame(entry: F64, step: F64) -> F64 {
  to_fence = if step > 0.0 { entry } else { F64(field_size) - entry }
  ((if to_fence < 2.0 { 0.0 } else { to_fence }) + F64(frame_width) / 2.0 - 1.0) / step.abs()
}

pub view Sunbeam(beam: Beam, number: Int, is_credited: Bool) {
  first = beam.legs.first() else return

  <g class="beam" class.credited={is_credited}>
    <path class="core" d="M{pair(lens_place(first))} {pair(Vector.from_point(first.from))}"/>
    <polyline class="haze" points={beam_points(beam)}/>
    <polyline class="core" points={beam_points(beam)}/>
    // The key starts the motes afresh whenever the beam moves.
    <polyline key={beam_points(beam)} class="motes" points={beam_points(beam)}/>
    for i, leg in beam.legs key i {
      <circle r="20" fill="url(#glow)" transform={moved_to(Vector.from_point(leg.end()))}/>
    }
    <g transform={moved_to(lens_place(first))}>
      <circle class="rays" r="14"/>
      <circle class="lens" r="10.5"/>
      <text class="lens-number">"{number}"</text>
    </g>
  </g>
}

pub view Receiver(tower: Prop, light: Light, is_won: Bool) {
  // In the workshop, there may be no beams.
  live share = F64(light.credited.size) / F64(max(light.beams.size, 1))

  <g
    class="receiver"
    class.hot={@share > 0.0}
    transform={moved_to(Vector.from_point(tower.center))}
  >
    <circle class="halo" r="120" fill="url(#glow)" style.scale="{@share.sqrt()}"/>
    if is_won { <circle class="sunburst" r="56"/> }
    if @share == 0.0 { <text class="caption" y="-47">"TOWER"</text> }
    <circle class="boiler" r="20"/>
    <text class="tally">"{light.credited.size}/{light.beams.size}"</text>
  </g>
}
