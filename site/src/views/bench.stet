// The picture of a field that's being built, with a mark on whatever is wrong.
import ../dragging
import ../rules/ball { radius }
import ../rules/layout { Layout, Piece }
import ../rules/mirror { dial_radius }
import ../rules/soundness { Flaw }
import ../rules/vector { Vector }
import ../workshop
import ./beams { Receiver, Sunbeam, beam_points }
import ./drawing { moved_to, points }
import ./keeper { RubberBall }
import ./mirrors { Dial, Glass }
import ./playfield { Picture, paces_a_pixel, place_of }
import ./scenery { Building, Shadows }
import ./tags { place_tags }

pub view Bench() {
  live layout = workshop.layout

  <Picture
    class="bench"
    tabindex="-1"
    on.pointerdown={
      if event.button == 0 { dragging.begin(event, place_of(event), paces_a_pixel(event)) }
    }
    on.pointermove={dragging.move(event)}
    on.pointerup={dragging.release(event.id)}
    on.pointercancel={dragging.lose_pointer(event.id)}
    on.contextmenu={if not event.touch { dragging.cancel() }}
  >
    for i, mirror in workshop.plant.mirrors key i { <Dial mirror={mirror}/> }
    <Shadows plant={workshop.plant}/>
    for i, prop in workshop.plant.props key i { <Building prop={prop}/> }
    for i, beam in workshop.light.beams key i {
      <Sunbeam beam={beam} number={i + 1} is_credited={workshop.light.credited.has(i)}/>
    }
    <Receiver tower={@layout.tower_prop()} light={workshop.light} is_won={false}/>
    for i, mirror in workshop.plant.mirrors key i {
      <Glass
        mirror={mirror}
        index={i}
        tag_place={place_tags(mirror, mirror.notch, none, []).current}
      />
    }
    <RubberBall position={Vector.from_point(@layout.tee.point())} is_ready={false}/>
    for i, piece in @layout.pieces() key i {
      if workshop.flaws.any(flaw => flaw.blames(piece)) {
        <Mark layout={@layout} piece={piece} class="flawed"/>
      }
    }
    for i, beam in workshop.light.beams key i {
      if workshop.flaws.any(flaw => flaw.blames_beam(@layout, i)) {
        <polyline class="flawed-beam" points={beam_points(beam)}/>
      }
    }
    <Mark layout={@layout} piece={workshop.piece} class="chosen"/>
  </Picture>
}

// A piece's edge, which gaps are measured from.
view Mark(layout: Layout, piece: Piece, ...g) {
  live middle = moved_to(Vector.from_point(layout.place_of(piece).point()))

  <g ...>
    match piece {
      :tee => <circle r={radius} transform={@middle}/>
      :mirror(_) => <circle r={dial_radius} transform={@middle}/>
      :tower => <polygon points={points(layout.tower_prop().corners())}/>
      :prop(index) => <polygon points={points(layout.props[index].prop().corners())}/>
    }
  </g>
}
