// The unfinished rounds that the browser keeps. Each level's has a key of its own, so that neither
// damage nor another tab can reach from one to the rest.
import json
import ./rules/day { levels }
import ./rules/game { Game, LevelIndex }
import ./rules/kept { KeptRound }

const last_open_key = "last-open"

// What the browser has refused to store still lasts until the page is closed.
var refused = Map<LevelIndex, Text>()

fn key_of(index: LevelIndex) -> Text { "round/{levels[index].name}" }

pub spec fn is_players_turn(game: Game) -> Bool {
  game.shooter == :player and not game.round.is_moving() and not game.round.is_won()
}

pub fn is_refused(index: LevelIndex) -> Bool { @refused.has(index) }

pub fn resume(index: LevelIndex) -> Game? {
  claim if result is some(game) { game.level_index == index and is_players_turn(game) }

  text = Storage.get(:local, key_of(index)) else try @refused.get(index)
  (try json.try_decode<KeptRound>(text)).resume(index)
}

// Puts this in place of its level's round. One that's won, or on the tee, leaves that with none.
pub fn keep(game: Game) {
  // The keeper's round, or a shot that's still rolling, leaves what's kept as it is.
  claim if game.shooter == :keeper or game.round.is_moving() { Storage.set never called }

  claim before Storage.set(_, _, text) {
    text is none or text == KeptRound.of(game).map(kept => json.encode(kept))
  }

  // It can't reach the stars, or another level's round.
  claim before Storage.set(_, key, _) { key == "round/{levels[game.level_index].name}" }

  if game.shooter == :keeper or game.round.is_moving() { return }
  index = game.level_index
  text = KeptRound.of(game).map(kept => json.encode(kept))
  _ = @refused.swap_remove(index)
  if not Storage.set(:local, key_of(index), text) and text is some(unsaved) {
    @refused[index] = unsaved

    // An older round mustn't come back in its place.
    _ = Storage.set(:local, key_of(index), none)
  }
}

// A tab has its own note, so that a reload doesn't take it to another tab's level.
pub fn note_open(index: LevelIndex) {
  claim before Storage.set(_, key, _) { key == "last-open" }

  _ = Storage.set(:session, last_open_key, levels[index].name)
  _ = Storage.set(:local, last_open_key, levels[index].name)
}

pub fn resume_last_open() -> Game? {
  claim if result is some(game) { is_players_turn(game) }

  name = Storage.get(:session, last_open_key) else try Storage.get(:local, last_open_key)
  resume(try levels.find_where(level => level.name == name))
}
