// The drawing of a forecast: the ball's trail, and the mirrors and beams that it would move.
import ../rules/ball { ball_outline, radius }
import ../rules/forecast { Forecast }
import ../rules/light { Light }
import ../rules/plant { Plant }
import ../rules/vector { Vector }
import ./beams { beam_points }
import ./drawing { moved_to, pair }
import ./mirrors { Ghost }
import ./tags { TagPlaces }

// Where the ball bounces, and where it comes to rest if the forecast goes that far.
pub fn stops(forecast: Forecast) -> List<Vector> {
  forecast.trail[1..forecast.trail.size - if forecast.comes_to_rest { 0 } else { 1 }]
}

// `plant` and `light` are as things stand, so that only what would change is drawn.
pub view Foresight(forecast: Forecast, plant: Plant, light: Light, tags: [TagPlaces]) {
  live foreseen = Light(forecast.plant)

  for i, beam in @foreseen.beams key i {
    if light.beams.get(i) != beam {
      <polyline
        class="ghost-beam"
        class.on-target={@foreseen.credited.has(i)}
        points={beam_points(beam)}
      />
    }
  }
  for i, mirror in forecast.plant.mirrors key i {
    if plant.mirrors.get(i) != mirror { <Ghost mirror={mirror} tag_place={tags[i].foreseen}/> }
  }
  <polyline class="trail" points={forecast.trail.map(place => pair(place)).join(" ")}/>
}

pub view Stop(place: Vector) {
  <circle class="stop" r={radius} stroke-width={ball_outline} transform={moved_to(place)}/>
}
