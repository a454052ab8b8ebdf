// The words in which the page says what's happening.
import ./rules/ball { Bump }
import ./rules/forecast { Forecast }
import ./rules/light { Beam }
import ./rules/mirror { Blow }
import ./rules/plant { Surface }

pub fn letter(mirror: Int) -> Text { "{Char(u8(65 + mirror))}" }

// What a beam lands on, in order, as in "A → C → tower".
pub fn route(beam: Beam) -> Text { beam.legs.map(leg => surface_name(leg.lands_on)).join(" → ") }

fn surface_name(surface: Surface) -> Text {
  match surface {
    :fence => "fence"
    :prop(kind) => kind.title
    :frame(mirror) => "edge of {letter(mirror)}"
    :glass(mirror, _) => letter(mirror)
  }
}

// What these bumps do to each mirror, in the order that the mirrors are first struck.
pub fn outcome(bumps: [Bump]) -> Text {
  var blows = Map<Int, List<Blow>>()
  for bump in bumps {
    if bump.target is :mirror(index, blow) { blows.get_or_insert(index, []).push(blow) }
  }

  if blows.size == 0 { return "No mirror is struck." }
  blows.map((index, given) => "{letter(index)} {effect(given)}.").join(" ")
}

// A forecast that's cut short can't say that no mirror will be struck later.
pub fn prospect(forecast: Forecast) -> Text {
  meets_mirror = forecast.bumps.any(bump => bump.target is :mirror(_, _))
  if meets_mirror or forecast.comes_to_rest {
    outcome(forecast.bumps)
  } else {
    "No mirror in three bounces."
  }
}

fn effect(blows: [Blow]) -> Text {
  clicks = blows.sum(blow => blow.clicks())
  if clicks != 0 {
    way = if clicks > 0 { "clockwise" } else { "counterclockwise" }
    return "turns {clicks.abs().with_noun("click", "clicks")} {way}"
  }

  if blows.all(blow => blow.is_on_pivot()) { return "is hit on its pivot, and holds" }
  if blows.all(blow => blow.clicks() == 0) {
    "is hit too lightly to turn"
  } else {
    "turns, and is knocked back"
  }
}

pub fn against_par(shots: Int, par: Int) -> Text {
  taken = "That took {shots.with_noun("shot", "shots")}"
  if shots == par { return "{taken}, which is par." }
  "{taken}, {(shots - par).abs()} {if shots < par { "under" } else { "over" }} par."
}
