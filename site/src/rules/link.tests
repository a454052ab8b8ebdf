import ./course { crowded, long_win, short_win }
import ./field { after_taps }
import ./layout { Lie, Place, Shape, Stand, dogleg, place }

// A link made as the page makes one, whatever is in it.
pub fn forged(layout: Layout, round: [Aim], name: Name = "Dogleg") -> Text {
  sealed(bytes.encode(Parcel { name, layout, round }))
}

test "a link opens the field, the name and the round that were put in it" (name: Name) {
  for aims in [short_win, after_taps(9, short_win)] {
    mine = Field.with_round(:own("1"), name, dogleg(), aims)
    code = code_of(mine) else panic("it has no link")
    sent = field_in(code) else panic("it's refused")
    expect sent.name == name and sent.layout == dogleg() and sent.makers_round() == aims
    expect sent.par() == aims.size and sent.chart() == some([9, 10]) and code_of(sent) == code
  }
}

expect code_of(Field(:own("1"), "Dogleg", dogleg())) is none

test "a link that was sent by this version goes on opening" {
  code = "V6CfOoPfMDCtPrZGRG9nbGVnogIXNAnWFBg3GUgCGDKFpRBkGnRUcYMv34KLrfiyGUABGIyjAuVEKvrAAFSCi634"
    + "shk6AhiMwKFWgout-LIYbhiWwmtmwEN0GIKCi634shlOAhlOAoKLrfiyGPAZOgKiAx419GEq-gEHgout-LIZQAEZfAEB"
    + "DIKLrfiyGG4Z-AES"
  sent = field_in(code) else panic("it's refused")
  expect sent.name == "Dogleg" and sent.layout == dogleg() and sent.makers_round() == short_win
}

test "a link is refused if it's cut short, added to, or has any character changed" {
  code = forged(dogleg(), short_win)
  expect field_in(code) is not none
  for at in 0..code.size {
    expect field_in(code[..at]) is none and field_in(code[at + 1..]) is none
    for letter in "ABQgw09-_=%. ".chars {
      damaged = "{code[..at]}{letter}{code[at + 1..]}"
      expect damaged == code or field_in(damaged) is none
      expect field_in("{code}{letter}") is none
    }
  }
}

test "a link is refused unless its round wins on its last shot, in 20 at most" {
  for round in [short_win[..0], short_win[..1], short_win + long_win, after_taps(9, long_win)] {
    expect field_in(forged(dogleg(), round)) is none
  }
}

test "a link is refused if its field is unsound, even with a round that would win it" {
  var layout = dogleg()
  layout.move(:prop(0), place(643, 140))
  expect field_in(forged(layout, short_win)) is none
  layout.move(:prop(0), place(642, 140))
  expect field_in(forged(layout, short_win)) is not none
}

// These are written as a Parcel is, but have no limits.
data LoosePlace { x: Int, y: Int }
data LooseStand { place: LoosePlace, start: Int, sunlit: Bool }
type LooseShape = tank | shed | hedge(lie: Lie, length: Int)
data LooseFixture { place: LoosePlace, shape: LooseShape }

data LooseLayout {
  sun: Int,
  tee: LoosePlace,
  tower: LoosePlace,
  mirrors: List<LooseStand>,
  props: List<LooseFixture>,
}

data LooseParcel { name: Text, layout: LooseLayout, round: List<Aim> }
LooseParcel is Bytes

fn opens_after(change: fn(edit LooseParcel)) -> Bool {
  whole = bytes.encode(Parcel { name: "Dogleg", layout: dogleg(), round: short_win })
  var parcel = bytes.try_decode<LooseParcel>(whole) else panic("they aren't written alike")
  change(edit parcel)
  field_in(sealed(bytes.encode(parcel))) is not none
}

fn spare_tank(x: Int, y: Int) -> LooseFixture {
  LooseFixture { place: LoosePlace { x, y }, shape: :tank }
}

test "a link is refused just beyond each limit" {
  for (size, opens) in [(0, false), (1, true), (24, true), (25, false)] {
    expect opens_after(it => it.name = "é".repeat(size)) == opens
  }

  for (length, opens) in [(59, false), (60, true)] {
    expect opens_after(it => it.layout.props[2].shape = :hedge(:across, length)) == opens
  }

  // These are out of the way of the ball and the beams.
  tanks = [
    spare_tank(661, 250), spare_tank(573, 260), spare_tank(661, 470), spare_tank(573, 450),
    spare_tank(430, 59), spare_tank(210, 59),
  ]
  expect opens_after(it => it.layout.props.extend(tanks[..5]))
  expect not opens_after(it => it.layout.props.extend(tanks))

  expect not opens_after(it => it.layout.mirrors.clear())
  expect not opens_after(it => it.layout.mirrors[1].start = 24)
  expect not opens_after(it => it.layout.sun = 42)
  expect not opens_after(it => it.layout.tee.x = Int.max_value())
}

test "a link can't hold a seventh mirror" {
  whole = bytes.encode(Parcel { name: "Full", layout: crowded(), round: [] })
  var parcel = bytes.try_decode<LooseParcel>(whole) else panic("they aren't written alike")
  expect bytes.try_decode<Parcel>(bytes.encode(parcel)) is not none
  parcel.layout.mirrors.push(parcel.layout.mirrors[0])
  expect bytes.try_decode<Parcel>(bytes.encode(parcel)) is none
}

test "no bytes make a link panic, even with a true checksum" (junk: List<u8>, at: u8, byte: u8) {
  expect field_in(sealed(junk)) is none
  var contents = bytes.encode(Parcel { name: "Dogleg", layout: dogleg(), round: short_win })
  contents[at % contents.size] = byte
  if field_in(sealed(contents)) is some(field) { expect field.course() is not none }
}

test "the longest link is short enough to send" {
  round = List.filled(20, Aim { bearing: 719, power: 100 })
  expect forged(crowded(), round, name: "🌞".repeat(24)).size < 1000
}
