// The field that's being built, and the changes that the player makes to it.
import ./dragging
import ./fields
import ./news
import ./opening
import ./play
import ./rounds
import ./rules/draft { Draft }
import ./rules/field { Field, Name, Win }
import ./rules/history { History, Revision }
import ./rules/layout { Fixture, Layout, Piece, Place, Shape, Stand }
import ./rules/light { Light }
import ./rules/soundness
import ./rules/trail { trail }

const middle = Place { x: 360, y: 360 }

var history = History()
var chosen = Piece.mirror(0)

// While a level is open, this is its layout, for a copy to be made of.
pub live layout = {
  var shown = fields.open?.layout else Layout.of_level(play.level else panic("nothing is open"))
  dragging.apply(edit shown)
  shown
}

pub live plant = @layout.plant()
pub live light = Light(@plant)
pub live flaws = soundness.flaws(@layout)
pub live can_undo = @history.can_undo()

// Undo can take the chosen piece away.
pub live piece = if @layout.pieces().has(@chosen) { @chosen } else { Piece.mirror(0) }

pub fn begin(field: Field) {
  forget_history()
  @chosen = :mirror(0)
  opening.build_field(field)
}

pub fn forget_history() { @history = History() }

pub fn choose(piece: Piece) { @chosen = piece }

fn open_draft() -> Draft? {
  field = try fields.open
  Draft { field, round: rounds.on_field(field.id) }
}

// Every change to the open field comes through here, to be saved and told of.
fn revise(revision: Revision) {
  before = open_draft() else return
  if not @history.is_change(before, revision) { return }
  var after = copy before
  win = @history.revise(edit after, revision)
  if after.round != before.round { rounds.set_on_field(before.field.id, after.round) }
  fields.save_open(after.field)
  news.note(:revised(before.field, after.field, win, revision == :undo))
}

pub fn rename(name: Name) { revise(:rename(name)) }

pub fn change(make_change: fn(edit Layout)) {
  field = fields.open else return
  var changed = copy field.layout
  make_change(edit changed)
  revise(:lay_out(changed))
}

pub fn take_back() {
  dragging.cancel()
  revise(:undo)
}

// An unsound field can't be played.
pub fn start_playing() {
  field = fields.open else return
  if field.course() is none { return }
  news.note(:began_playing)
  opening.play_field(field)
}

pub fn note_win(win: Win) {
  @history.note_win(win)
  news.note(:won)
}

pub fn move(place: Place) { change(it => it.move(@piece, place)) }

pub fn remove() {
  dragging.cancel()
  change(it => it.remove(@piece))
  @chosen = :mirror(0)
}

pub fn add_mirror() {
  add(:mirror(@layout.mirrors.size), [], it => it.mirrors.push(Stand {
    place: middle,
    start: 12,
    sunlit: true,
  }))
}

pub fn add_prop(shape: Shape) {
  draft = open_draft() else return
  games = [draft.field.makers_win, draft.resumed()].filter_map(game => game)
  add(:prop(@layout.props.size), games.flat_map(trail), it => it.props.push(Fixture {
    place: middle,
    shape,
  }))
}

// A new piece goes where there's room for it, if there is any, and off the trails if it can.
fn add(piece: Piece, trails: [Place], push: fn(edit Layout)) {
  change(it => {
    push(edit it)
    if soundness.free_place(it, piece, trail: trails) is some(place) { it.move(piece, place) }
  })

  @chosen = piece
}
