// Turns the rules' places into the text of SVG attributes.
import ../rules/compass { Point }
import ../rules/vector { Vector }

pub fn pair(place: Vector) -> Text { "{place.x.round_to(1)},{place.y.round_to(1)}" }

pub fn points(places: [Point]) -> Text {
  places.map(place => pair(Vector.from_point(place))).join(" ")
}

pub fn moved_to(place: Vector) -> Text { "translate({pair(place)})" }
