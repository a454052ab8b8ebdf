// The words in which the page says what's happening.
import ./news { Refusal }
import ./rules/ball { Bump }
import ./rules/field { longest_name }
import ./rules/forecast { Forecast }
import ./rules/layout { Layout, Piece, longest_hedge, shortest_hedge }
import ./rules/light { Beam }
import ./rules/mirror { Blow }
import ./rules/plant { Surface, field_size }
import ./rules/soundness { Flaw, least_gap }

pub fn letter(mirror: Int) -> Text { "{Char(u8(65 + mirror))}" }

// What a beam lands on, in order, as in "A → C → tower".
pub fn route(beam: Beam) -> Text { beam.legs.map(leg => surface_name(leg.lands_on)).join(" → ") }

fn surface_name(surface: Surface) -> Text {
  match surface {
    :fence => "fence"
    :prop(kind) => kind.title
    :frame(mirror) => "edge of {letter(mirror)}"
    :glass(mirror, _) => letter(mirror)
  }
}

// What these bumps do to each mirror, in the order that the mirrors are first struck.
pub fn outcome(bumps: [Bump]) -> Text {
  var hits = Map<Int, List<Hit>>()
  for bump in bumps {
    if bump.target is :mirror(index, blow) {
      hits.get_or_insert(index, []).push(Hit { blow, speed: bump.speed })
    }
  }

  if hits.size == 0 { return "No mirror is struck." }
  hits.map((index, given) => "{letter(index)} {effect(given)}.").join(" ")
}

// A forecast that's cut short can't say that no mirror will be struck later.
pub fn prospect(forecast: Forecast) -> Text {
  meets_mirror = forecast.bumps.any(bump => bump.target is :mirror(_, _))
  if meets_mirror or forecast.comes_to_rest {
    outcome(forecast.bumps)
  } else {
    "No mirror in three bounces."
  }
}

data Hit { blow: Blow, speed: F64 }

// Less than half of the push is across the glass, even if the force was rounded down.
fn Hit.is_end_on(self) -> Bool {
  @blow is :on_glass(_, force) and F64(force).abs() + 1.0 < @speed / 2.0
}

fn effect(hits: [Hit]) -> Text {
  clicks = hits.sum(hit => hit.blow.clicks())
  if clicks != 0 {
    way = if clicks > 0 { "clockwise" } else { "counterclockwise" }
    return "turns {clicks.abs().with_noun("click", "clicks")} {way}"
  }

  if hits.any(hit => hit.blow.clicks() != 0) { return "turns, and is knocked back" }
  if hits.all(hit => hit.blow.is_on_pivot()) { return "is hit on its pivot, and holds" }
  if hits.any(hit => hit.is_end_on()) { return "is hit end on, and holds" }
  "is hit too lightly to turn"
}

pub fn against_par(shots: Int, par: Int) -> Text {
  taken = "That took {shots.with_noun("shot", "shots")}"
  if shots == par { return "{taken}, which is par." }
  "{taken}, {(shots - par).abs()} {if shots < par { "under" } else { "over" }} par."
}

// A prop is numbered among those of its kind, if there are several.
pub fn piece_name(piece: Piece, layout: Layout) -> Text {
  match piece {
    :tee => "the tee"
    :tower => "the tower"
    :mirror(index) => "mirror {letter(index)}"
    :prop(index) => {
      kinds = layout.props.map(fixture => fixture.prop().kind)
      kind = kinds[index]
      if kinds.count(other => other == kind) == 1 { return "the {kind.title}" }
      "{kind.title} {kinds[..=index].count(other => other == kind)}"
    }
  }
}

pub fn capitalized(words: Str) -> Text { words[..1].upper_ascii() + words[1..] }

pub fn complaint(flaw: Flaw, layout: Layout) -> Text {
  gap = "Leave {least_gap} paces."
  capitalized(match flaw {
    :near_fence(piece) => "{piece_name(piece, layout)} is too near the fence. {gap}"
    :too_near(piece, other) =>
      "{piece_name(piece, layout)} is too near {piece_name(other, layout)}. {gap}"
    :no_sunbeam => "no mirror has a sunbeam."
    :sunbeams_too_near(first, second) =>
      "the sunbeams to {letter(first)} and {letter(second)} are too near each other. {gap}"
    :starts_won => "it starts won, with every beam on the tower."
  })
}

pub fn what_is_allowed(refusal: Refusal) -> Text {
  match refusal {
    :place => "A place is a whole number of paces, from 0 to {field_size}."
    :length =>
      "A hedge's length is a whole number of paces, from {shortest_hedge} to {longest_hedge}."
    :name => "A name has 1 to {longest_name} characters."
  }
}
