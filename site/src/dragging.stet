// The piece that's being dragged in the workshop. The field only changes when it's let go.
import ./rules/footprint { piece_at }
import ./rules/layout { Layout, Piece, nearest_place }
import ./rules/vector { Vector }
import ./workshop

// A press wanders by this many paces without meaning to, and that mustn't cost a field its par.
const mouse_slack = 3.0
const finger_slack = 12.0

// `offset` is none for as long as this may be only a tap.
data Drag { pointer: Int, piece: Piece, from: Vector, slack: F64, offset: Vector? = none }

var drag: Drag? = none

// Moves the held piece to where it would be let go.
pub fn apply(edit layout: Layout) {
  held = @drag else return
  offset = held.offset else return
  start = Vector.from_point(layout.place_of(held.piece).point())
  layout.move(held.piece, nearest_place(start + offset))
}

// A second finger is ignored. The same pointer starts afresh, in case its release was never heard.
pub fn begin(pointer: Int, from: Vector, is_mouse: Bool) {
  if @drag is some(held) and held.pointer != pointer { return }
  slack = if is_mouse { mouse_slack } else { finger_slack }
  @drag = piece_at(workshop.layout, nearest_place(from))
    .map(piece => Drag { pointer, piece, from, slack })

  // A touch leaves the focus where it is, and what's half typed is for the piece that was chosen.
  Window.focus("field")
}

pub fn move(pointer: Int, to: Vector) {
  if edit @drag is some(held) and held.pointer == pointer {
    if held.offset is none and (to - held.from).length() < held.slack { return }
    held.offset = to - held.from
    workshop.choose(held.piece)
  }
}

pub fn release(pointer: Int) {
  held = @drag else return
  if held.pointer != pointer { return }
  workshop.choose(held.piece)
  workshop.change(it => apply(edit it))
  cancel()
}

pub fn lose_pointer(pointer: Int) {
  if @drag?.pointer == pointer { cancel() }
}

pub fn cancel() { @drag = none }

// A button that's let go in another window is never reported.
task cancel_on_blur {
  loop {
    await Window.wait_for(["blur"])
    cancel()
  }
}
