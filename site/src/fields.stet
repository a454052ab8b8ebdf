// The fields that the browser keeps, and the one that's open. Each has a key of its own, so that
// neither damage nor another tab can reach from one to the rest.
import json { Json }
import storage
import uuid
import ./rounds
import ./rules/aim { Aim }
import ./rules/course { FieldId }
import ./rules/field { Field, Name }
import ./rules/game { Game }
import ./rules/layout { Layout }
import ./rules/link
import ./rules/progress { Shots }
import ./sending

pub const most_fields = 20

data OwnField { name: Name, layout: Layout, round: List<Aim>, best: Shots? }
OwnField is Json { is_saved = true }

pub type AddError = too_many | not_stored

// It's none while a level is open.
pub var open: Field? = first_open()

// What the browser has refused to store still lasts for as long as the field is open.
pub var is_unsaved = false

// A link comes first. As with a level, the page otherwise goes back to a field that has a kept
// round, and a reload also goes back to the workshop.
fn first_open() -> Field? {
  if sending.linked_field() is some(field) { return field }
  field = try find(try FieldId.parse(try rounds.last_open()))
  if rounds.was_building() or rounds.resume(try field.course()) is not none { field } else { none }
}

const key_prefix = "field/"

fn key_of(id: FieldId) -> Text { key_prefix + id.text() }

// Hears when another tab may have stored or deleted any field.
pub helper watch(on.outside_change) {
  live stored = storage.watch(key_prefix, on.outside_change: on.outside_change())
}

pub fn find(id: FieldId) -> Field? {
  if id is :sent(code) { find_sent(code) } else { find_own(id) }
}

// All that's stored of a sent field is the best score, since its link has the rest.
fn find_sent(code: Str) -> Field? {
  var field = try link.field_in(code)
  text = Storage.get(:local, key_of(field.id)) else return field
  if json.try_decode<Shots>(text) is some(shots) { field.note_score(shots) }
  field
}

// The maker's round is played again, so one that's damaged costs the field only its par.
fn find_own(id: FieldId) -> Field? {
  stored = try json.try_decode<OwnField>(try Storage.get(:local, key_of(id)))
  Field.with_round_and_best(id, stored.name, stored.layout, stored.round, stored.best)
}

fn serials() -> List<Text> {
  Storage.keys(:local).filter_map(key => key.strip_prefix(key_of(:own(""))))
}

// A field as it now is, with whatever the browser has refused to store.
pub fn latest(id: FieldId) -> Field? {
  if @is_unsaved and @open?.id == id { @open } else { find(id) }
}

// The oldest comes first, and any that's damaged is left out.
pub fn all_own() -> List<Field> { serials().filter_map(serial => latest(:own(serial))) }

fn text_of(field: Field) -> Text? {
  if not field.is_own() { return field.best.map(shots => json.encode(shots)) }
  json.encode(OwnField {
    name: field.name,
    layout: field.layout,
    round: field.aims,
    best: field.best,
  })
}

// Returns false if the browser refuses.
fn store(field: Field) -> Bool {
  claim before Storage.set(_, key, _) { key == "field/{field.id.text()}" }

  Storage.set(:local, key_of(field.id), text_of(field))
}

pub fn add(name: Name, layout: Layout) -> Field {
  claim before store(_) { last all_own returned own and own.size < 20 }

  if all_own().size >= most_fields { fail AddError.too_many }
  newest = serials().filter_map(serial => uuid.parse(serial)).last()
  field = Field(:own("{uuid.v7_after(newest, Clock.now(), Random.bytes(16))}"), name, layout)
  if not store(field) { fail AddError.not_stored }
  field
}

pub fn delete(id: FieldId) {
  claim before Storage.set(_, key, _) {
    key == "field/{id.text()}" or key == "field-round/{id.text()}"
  }

  _ = Storage.set(:local, key_of(id), none)
  rounds.set_on_field(id, none)
}

pub fn show(take field: Field?) {
  if field != @open { @is_unsaved = false }
  @open = field
}

pub fn save_open(field: Field) {
  @open = field
  @is_unsaved = not store(field)
}

// What's stored is read afresh, so that a win undoes nothing that another tab has done.
pub fn record_win(game: Game) {
  // A win on a sent field can't reach one of the player's own.
  claim before store(field) { game.course is :field(id, _) and field.id == id }

  if edit @open is some(field) { field.record_win(game) }
  :field(id, _) = game.course else return
  var stored = find(id) else return
  stored.record_win(game)
  if not store(stored) { @is_unsaved = true }
}
