// The piece that's being dragged in the workshop. The field only changes when it's let go.
import browser
import ./rules/footprint { piece_at }
import ./rules/layout { Layout, Piece, nearest_place }
import ./rules/vector { Vector }
import ./workshop

// A press wanders by this many paces without meaning to, and that mustn't cost a field its par.
const mouse_slack = 3.0
const finger_slack = 12.0

// On a small field, a slip of a pixel each way is more paces than that.
const slack_in_pixels = 1.5

// `from` is in the window's pixels, since the page may move under the pointer. `offset` is in
// paces, and is none for as long as this may be only a tap.
data Drag {
  pointer: Int,
  piece: Piece,
  from: Vector,
  paces_a_pixel: F64,
  slack: F64,
  offset: Vector? = none,
}

var drag: Drag? = none

// Moves the held piece to where it would be let go.
pub fn apply(edit layout: Layout) {
  held = @drag else return
  offset = held.offset else return
  start = Vector.from_point(layout.place_of(held.piece).point())
  layout.move(held.piece, nearest_place(start + offset))
}

// A second finger is ignored. The same pointer starts afresh, in case its release was never heard.
pub fn begin(event: PointerEvent, place: Vector, paces_a_pixel: F64) {
  if @drag is some(held) and held.pointer != event.id { return }
  slack = if event.touch or event.pen { finger_slack } else { mouse_slack }
  @drag = piece_at(workshop.layout, nearest_place(place)).map(piece => Drag {
    pointer: event.id,
    piece,
    from: in_window(event),
    paces_a_pixel,
    slack: max(slack, slack_in_pixels * paces_a_pixel),
  })

  // A touch leaves the focus where it is, and what's half typed is for the piece that was chosen.
  if document.query_selector("#field") is some(field) { field.focus(prevent_scroll: true) }
}

fn in_window(event: PointerEvent) -> Vector { Vector { x: event.client_x, y: event.client_y } }

pub fn move(event: PointerEvent) {
  if edit @drag is some(held) and held.pointer == event.id {
    offset = (in_window(event) - held.from) * held.paces_a_pixel
    if held.offset is none and offset.length() < held.slack { return }
    held.offset = offset
    workshop.choose(held.piece)
  }
}

pub fn release(pointer: Int) {
  held = @drag else return
  if held.pointer != pointer { return }
  workshop.choose(held.piece)
  workshop.change(it => apply(edit it))
  cancel()
}

pub fn lose_pointer(pointer: Int) {
  if @drag?.pointer == pointer { cancel() }
}

pub fn cancel() { @drag = none }

// A button that's let go in another window is never reported.
task cancel_on_blur {
  loop {
    await Window.wait_for(["blur"])
    cancel()
  }
}
