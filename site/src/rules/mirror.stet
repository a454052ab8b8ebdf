// A mirror on a ratchet, and what a blow does to it.
import ./compass { Point }

// A mirror is silvered on both sides, so twelve notches of 15° bring it round to where it began.
// On notch n it lies along heading n: upright on 12, and level on 6.
pub type Notch = Int where 1 <= it <= 12

// These four are in paces, from the pivot.
pub const dial_radius = 73
pub const arm_length = 50
pub const half_thickness = 3
pub const hub_radius = 10

// The width of the line that's drawn round the brass hub. Half of it lies outside the radius.
pub const hub_outline = 1.5

pub const most_clicks = 4
const torque_per_click = 6500

pub type Lever = Int where -arm_length <= it <= arm_length

// A blow is on the pivot if the ball touches the brass as it strikes. Otherwise `lever` is how far
// along the mirror the ball landed, and `force` is its speed across the glass, in paces a second.
// When their signs agree, the blow pushes the mirror clockwise.
pub type Blow = on_pivot | on_glass(lever: Lever, force: i16)

pub fn Blow.is_on_pivot(self) -> Bool { self is :on_pivot }

// How many clicks this turns a mirror clockwise. It's negative for the other way.
pub fn Blow.clicks(self) -> Int {
  claim if @is_on_pivot() { result == 0 }
  claim -4 <= result <= 4

  // A mirror never swings against the push, and a firm blow on an outer half always turns it.
  claim if result > 0 { self is :on_glass(lever, force) and lever * force > 0 }
  claim if result < 0 { self is :on_glass(lever, force) and lever * force < 0 }
  claim if self is :on_glass(lever, force) and lever.abs() >= 25 and Int(force).abs() >= 300 {
    result != 0
  }

  match self {
    :on_pivot => 0
    :on_glass(lever, force) => (lever * force / torque_per_click).clamp(-most_clicks, most_clicks)
  }
}

pub proof fn harder_or_further_out_never_turns_less(near: Lever, far: Lever, soft: i16, hard: i16) {
  require near.abs() <= far.abs(), Int(soft).abs() <= Int(hard).abs()
  claim Blow.on_glass(near, soft).clicks().abs() <= Blow.on_glass(far, hard).clicks().abs()
}

pub fn notch_after(notch: Notch, clicks: Int) -> Notch {
  claim (result - notch - clicks) % 12 == 0

  (notch - 1 + clicks.floor_mod(12)) % 12 + 1
}

// A blow winds a mirror up, and it then pays out its clicks one at a time. So it's on a notch even
// while it's turning. Other files can't write these fields.
pub type Mirror { pub readonly pivot: Point, pub readonly notch: Notch, pub readonly owed: Int = 0 }

pub fn Mirror.new(pivot: Point, notch: Notch) -> Mirror { Mirror { pivot, notch } }

pub fn Mirror.is_turning(self) -> Bool { @owed != 0 }

// Where it will come to rest, unless it's struck again.
pub fn Mirror.final_notch(self) -> Notch { notch_after(@notch, @owed) }

pub fn Mirror.strike(edit self, blow: Blow) {
  claim if blow.is_on_pivot() { identical(self, old self) }
  claim @final_notch() == notch_after(old @final_notch(), blow.clicks())
  claim @pivot == old @pivot and @notch == old @notch

  // A notch is the same after twelve more clicks, so it doesn't say which way round, or how far.
  claim @owed == old @owed + blow.clicks()

  @owed += blow.clicks()
}

// Moves to the next notch, if a click is owed.
pub fn Mirror.click(edit self) {
  claim @final_notch() == old @final_notch() and @pivot == old @pivot
  claim @owed == old @owed - (old @owed).clamp(-1, 1)
  claim if old @owed == 0 { identical(self, old self) }
  claim @notch == notch_after(old @notch, (old @owed).clamp(-1, 1))

  step = @owed.clamp(-1, 1)
  @notch = notch_after(@notch, step)
  @owed -= step
}
