// The whole field, layer by layer.
import ../play
import ../rules/plant { field_size }
import ./beams { Receiver, Sunbeam }
import ./mirrors { Dial, Glass }
import ./scenery { Building, Ground, Shadows, frame_width }

const picture_size = field_size + 2 * frame_width

pub view Field() {
  <svg
    class="field"
    viewBox="{-frame_width} {-frame_width} {picture_size} {picture_size}"
    role="img"
    aria-label="The field"
  >
    <Ground/>
    for i, mirror in play.plant.mirrors key i { <Dial mirror={mirror}/> }
    <Shadows plant={play.plant}/>
    for i, prop in play.plant.props key i { <Building prop={prop}/> }
    for i, beam in play.light.beams key i {
      <Sunbeam beam={beam} number={i + 1} is_credited={play.light.credited.has(i)}/>
    }
    for i, prop in play.plant.props key i {
      if prop.kind == :tower { <Receiver tower={prop} light={play.light}/> }
    }
    for i, mirror in play.plant.mirrors key i { <Glass mirror={mirror} index={i}/> }
  </svg>
}
