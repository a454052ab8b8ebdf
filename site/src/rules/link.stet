// The code in a link, which holds a whole field.
import bytes { Bytes }
import codec
import crc
import ./aim { Aim }
import ./field { Field, Name, is_win_on }
import ./layout { Layout }

// Links that have been sent have to go on opening, so this is a saved type.
data Parcel { name: Name, layout: Layout, round: List<Aim> }
Parcel is Bytes

// It's none until the field has a maker's round.
pub fn code_of(field: Field) -> Text? {
  win = try field.makers_win
  sealed(bytes.encode(Parcel { name: field.name, layout: field.layout, round: win.aims }))
}

// It's none if the link is refused.
pub fn field_in(code: Str) -> Field? {
  // Whatever the code, a field that it opens is sound, and a player's own shots win it in its par.
  claim if result is some(field) {
    field.id == :sent(code)
      and field.best is none
      and field.makers_win is some(win)
      and is_win_on(win, field.id, field.layout)
      and field.par() == win.round.shots
  }

  parcel = try bytes.try_decode<Parcel>(try unsealed(code))
  field = Field.with_round(:sent(code), parcel.name, parcel.layout, parcel.round)
  if field.par() is none { none } else { field }
}

// A link that's been copied opens, with the same name, layout and maker's round.
pub proof fn opens_as_it_was_sent(mine: Field) {
  claim if code_of(mine) is some(code) {
    field_in(code) is some(sent)
      and sent.name == mine.name
      and sent.layout == mine.layout
      and sent.makers_round() == mine.makers_round()
  }
}

// A checksum goes first, since damage could leave another field that's just as sound.
fn sealed(contents: [u8]) -> Text {
  codec.base64_url(concat([crc.crc32(0, contents).be_bytes(), contents]))
}

fn unsealed(code: Str) -> List<u8>? {
  whole = try codec.from_base64_exact(code, codec.base64_url_safe)
  checksum = try whole.be32(0)
  if checksum == crc.crc32(0, whole[4..]) { whole[4..].list() } else { none }
}
