// The picture of the field that's being played, layer by layer.
import ../aiming
import ../hints
import ../play
import ../rules/plant { field_size }
import ../rules/vector { Vector }
import ./beams { Receiver, Sunbeam }
import ./foresight { Foresight, Stop, stops }
import ./keeper { Elastic, Keeper, Ripple, RubberBall }
import ./mirrors { ChartMark, Dial, Glass }
import ./scenery { Building, Ground, Shadows, frame_width }
import ./tags { place_tags }

const picture_size = field_size + 2 * frame_width

// An event gives pixels on the screen, and the field may be drawn at any size.
pub fn paces_a_pixel(event: PointerEvent) -> F64 { F64(picture_size) / event.width }

pub fn place_of(event: PointerEvent) -> Vector {
  corner = Vector { x: F64(frame_width), y: F64(frame_width) }
  Vector { x: event.x, y: event.y } * paces_a_pixel(event) - corner
}

pub view Picture(children: view(), ...svg) {
  <svg
    id="field"
    class="field"
    viewBox="{-frame_width} {-frame_width} {picture_size} {picture_size}"
    role="img"
    aria-label="The field"
    ...
  >
    <Ground/>
    children()
  </svg>
}

pub view Playfield() {
  live balls = aiming.forecast.map(forecast => stops(forecast)) else []
  live foreseen = aiming.forecast?.plant else play.plant
  live tags = List.filled_by(
    play.plant.mirrors.size,
    i => place_tags(
      play.plant.mirrors[i],
      @foreseen.mirrors[i].notch,
      hints.chart.map(chart => chart[i]),
      @balls,
    ),
  )

  <Picture
    on.pointerdown={if event.button == 0 { aiming.begin_pull(event.id, place_of(event)) }}
    on.pointermove={aiming.move_pull(event.id, place_of(event))}
    on.pointerup={aiming.release_pull(event.id)}
    on.pointercancel={aiming.lose_pointer(event.id)}
    on.contextmenu={if not event.touch { aiming.cancel_pull() }}
  >
    for i, mirror in play.plant.mirrors key i { <Dial mirror={mirror}/> }
    <Shadows plant={play.plant}/>
    for i, prop in play.plant.props key i { <Building prop={prop}/> }
    <Keeper ball={play.last_lie} aim={aiming.aim}/>
    for i, beam in play.light.beams key i {
      <Sunbeam beam={beam} number={i + 1} is_credited={play.light.credited.has(i)}/>
    }
    for i, prop in play.plant.props key i {
      if prop.kind == :tower {
        <Receiver tower={prop} light={play.light} is_won={play.is_won}/>
      }
    }
    if hints.chart is some(chart) {
      for i, notch in chart key i {
        <ChartMark pivot={play.plant.mirrors[i].pivot} notch={notch}/>
      }
    }
    if aiming.forecast is some(forecast) {
      <Foresight forecast={forecast} plant={play.plant} light={play.light} tags={@tags}/>
    }
    for i, mirror in play.plant.mirrors key i {
      <Glass mirror={mirror} index={i} tag_place={@tags[i].current}/>
    }
    for i, place in @balls key i { <Stop place={place}/> }
    for i, bump in play.bumps key i { <Ripple bump={bump}/> }
    <RubberBall position={play.round.ball.position} is_ready={play.can_shoot}/>
    if aiming.pull is some(pull) { <Elastic pull={pull} aim={aiming.pulled_aim}/> }
  </Picture>
}
