// Takes the player to a level or a field. Each is shown from the top of the page, where its story
// or its name is.
import ./commands { let_go }
import ./play
import ./rules/field { Field }
import ./scores

pub fn open_level(index: Int) { go(() => play.open_level(index)) }

pub fn open_day() { open_level(scores.first_unfinished else 0) }

pub fn play_field(field: Field) { go(() => play.open_field(field)) }

pub fn build_field(field: Field) { go(() => play.build(field)) }

fn go(open: fn()) {
  let_go()
  open()
  Window.scroll("html", 0, 0)
}
