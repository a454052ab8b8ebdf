// The unfinished rounds that the browser keeps. Each level's or field's has a key of its own, so
// that neither damage nor another tab can reach from one to the rest.
import json
import ./rules/course { Course, FieldId }
import ./rules/day { levels }
import ./rules/game { Game }
import ./rules/kept { KeptRound }

const last_open_key = "last-open"
const building_key = "building"

// What the browser has refused to store still lasts until the page is closed.
var refused = Map<Text, Text>()

fn key_of(course: Course) -> Text {
  if course is :field(id, _) { field_key(id) } else { "round/{course.label()}" }
}

fn field_key(id: FieldId) -> Text { "field-round/{id.text()}" }

pub spec fn is_players_turn(game: Game) -> Bool {
  game.shooter == :player and not game.round.is_moving() and not game.round.is_won()
}

pub fn is_refused(course: Course) -> Bool { @refused.has(key_of(course)) }

pub fn resume(course: Course) -> Game? {
  claim if result is some(game) { game.course == course and is_players_turn(game) }

  (try kept_at(key_of(course))).resume(course)
}

// It's there even while scenery keeps it from being resumed.
pub fn on_field(id: FieldId) -> KeptRound? { kept_at(field_key(id)) }

fn kept_at(key: Text) -> KeptRound? {
  json.try_decode<KeptRound>(Storage.get(:local, key) else try @refused.get(key))
}

// Puts this in place of its course's round. One that's won, or on the tee, leaves that with none.
pub fn keep(game: Game) {
  // The keeper's round, or a shot that's still rolling, leaves what's kept as it is.
  claim if game.shooter == :keeper or game.round.is_moving() { Storage.set never called }

  claim before Storage.set(_, _, text) {
    text is none or text == KeptRound.of(game).map(kept => json.encode(kept))
  }

  // It can't reach the stars, or another level's round, and a field's can't reach any level's.
  claim before Storage.set(_, key, _) {
    match game.course {
      :level(index) => key == "round/{levels[index].name}"
      :field(id, _) => key == "field-round/{id.text()}"
    }
  }

  if game.shooter == :keeper or game.round.is_moving() { return }
  store(key_of(game.course), KeptRound.of(game))
}

// Drops a field's round, or puts one back.
pub fn set_on_field(id: FieldId, round: KeptRound?) {
  claim before Storage.set(_, key, _) { key == "field-round/{id.text()}" }

  store(field_key(id), round)
}

fn store(key: Text, round: KeptRound?) {
  text = round.map(kept => json.encode(kept))
  _ = @refused.swap_remove(key)
  if not Storage.set(:local, key, text) and text is some(unsaved) {
    @refused[key] = unsaved

    // An older round mustn't come back in its place.
    _ = Storage.set(:local, key, none)
  }
}

// A tab has its own note, so that a reload doesn't take it to another tab's level.
pub fn note_open(label: Str, is_building: Bool) {
  claim before Storage.set(_, key, _) { key == "last-open" or key == "building" }

  _ = Storage.set(:session, last_open_key, label)
  _ = Storage.set(:local, last_open_key, label)
  _ = Storage.set(:session, building_key, if is_building { "yes" } else { none })
}

pub fn last_open() -> Text? {
  Storage.get(:session, last_open_key) else try Storage.get(:local, last_open_key)
}

pub fn was_building() -> Bool { Storage.get(:session, building_key) is not none }

pub fn resume_last_level() -> Game? {
  claim if result is some(game) { is_players_turn(game) }

  name = try last_open()
  resume(:level(try levels.find_where(level => level.name == name)))
}
