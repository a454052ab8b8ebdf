// The drawing of a forecast: the ball's trail, and the mirrors and beams that it would move.
import ../rules/ball { ball_outline, radius }
import ../rules/forecast { Forecast }
import ../rules/light { Light }
import ../rules/plant { Plant }
import ./beams { beam_points }
import ./drawing { moved_to, pair }
import ./mirrors { Ghost }

// `plant` and `light` are as things stand, so that only what would change is drawn.
pub view Foresight(forecast: Forecast, plant: Plant, light: Light) {
  live foreseen = Light(forecast.plant)
  live stops = if forecast.comes_to_rest { forecast.trail.size } else { forecast.trail.size - 1 }

  for i, beam in @foreseen.beams key i {
    if light.beams.get(i) != beam {
      <polyline
        class="ghost-beam"
        class.on-target={@foreseen.credited.has(i)}
        points={beam_points(beam)}
      />
    }
  }
  for i, mirror in forecast.plant.mirrors key i {
    if plant.mirrors.get(i) != mirror { <Ghost mirror={mirror}/> }
  }
  <polyline class="trail" points={forecast.trail.map(place => pair(place)).join(" ")}/>
  for i in 1..@stops {
    <circle
      class="stop"
      r={radius}
      stroke-width={ball_outline}
      transform={moved_to(forecast.trail[i])}
    />
  }
}
