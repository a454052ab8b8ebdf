// Which way a shot goes, and how hard.
import json { Json }
import ./vector { Vector }

// In half degrees, clockwise from straight up.
pub type Bearing = Int where 0 <= it < 720

pub const least_power = 5
pub type Power = Int where least_power <= it <= 100

// A shorter pull than this, in paces, is a change of mind.
const slack = 16.0
const full_pull = 206.0

pub data Aim { bearing: Bearing, power: Power }
pub Aim is Json

// The ball goes the opposite way to the pull, as from a catapult.
pub fn Aim.from_pull(pull: Vector) -> Aim? {
  if pull.length() < slack { return none }
  stretch = (pull.length() - slack) / (full_pull - slack)
  power = F64(least_power) + stretch * F64(100 - least_power)
  Aim {
    bearing: nearest_bearing(pull.degrees() + 180.0),
    power: power.round().to_int_clamped(least_power, 100),
  }
}

pub fn nearest_bearing(degrees: F64) -> Bearing {
  (degrees * 2.0).round().to_int_clamped().floor_mod(720)
}

pub fn Aim.degrees(self) -> F64 { F64(@bearing) / 2.0 }
pub fn Aim.direction(self) -> Vector { Vector.from_degrees(@degrees()) }
pub fn Aim.velocity(self) -> Vector { @direction() * (10.0 * F64(@power)) }

pub fn Aim.nudged(self, half_degrees: Int = 0, power: Int = 0) -> Aim {
  Aim {
    bearing: (@bearing + half_degrees).floor_mod(720),
    power: (@power + power).clamp(least_power, 100),
  }
}
