import test_tabs { BrowserTab, css, wait }
import ./helpers {
  aim_at, copy_level, enter, line_up, marked_level, move_piece, my_fields, notches, open_copy,
  open_dogleg, open_dogleg_with_par, open_game, open_game_having_won, open_half_played_dogleg,
  open_in_another_tab, play_long_win, play_short_win, score, stars_in_day, take_shot, when_played,
}
import ./rules/course { crowded }
import ./rules/day { levels }
import ./rules/field { after_taps }
import ./rules/layout { Fixture, place }

with test_tabs

fn field_keys(tab: BrowserTab) -> List<Text> {
  tab.stored_keys(:local).filter(key => key.starts_with("field")).sorted()
}

fn all_stored(tab: BrowserTab) -> List<(Text, Text?)> {
  field_keys(tab).map(key => (key, tab.stored(:local, key)))
}

test "a copy is of the level as it starts, and a reload comes back to it in the workshop" {
  tab = open_game()
  expect my_fields(tab) == []
  tab.click("5. High Noon")
  take_shot(tab, "61", "95")
  tab.click("Copy to the workshop")
  for _ in 0..2 {
    expect tab.is_visible("Workshop") and marked_level(tab) == []
    expect notches(tab) == ["8", "5", "7", "3"] and tab.is_visible("This field is sound.")
    tab.reload()
  }

  expect my_fields(tab) == ["High Noon: No par yet"]
  tab.click("5. High Noon")
  expect notches(tab) == ["8", "2", "7", "3"] and score(tab)[1] == "1"
}

test "fields are listed oldest first, and open from the list" {
  tab = open_game()
  for title in ["6. Siesta", "1. First Light", "9. Last Light"] { copy_level(tab, title) }
  expect my_fields(tab)
    == ["Siesta: No par yet", "First Light: No par yet", "Last Light: No par yet"]
  tab.click("My fields")
  tab.click("Open Siesta")
  expect notches(tab) == ["4", "7", "9"] and not tab.is_visible("Close")
}

test "deleting asks first, and takes just that field" {
  tab = open_game()
  for title in ["6. Siesta", "1. First Light", "9. Last Light"] { copy_level(tab, title) }
  tab.click("My fields")
  tab.click("Delete Siesta")
  expect tab.is_visible("Delete Siesta?")
  tab.click("Cancel")
  expect field_keys(tab).size == 3

  tab.click("Delete Siesta")
  tab.click("Delete")
  expect tab.texts(css(".shelf .name")) == ["First Light", "Last Light"]
  expect tab.count(css(".bench")) == 1

  // This one is open.
  tab.click("Delete Last Light")
  tab.click("Delete")
  tab.click("Close")
  expect marked_level(tab) == ["1"] and tab.is_visible("Shoot")
  tab.reload()
  expect my_fields(tab) == ["First Light: No par yet"]
}

test "a 21st field is refused with a message, and leaves the 20 as they were" {
  set_time_limit(120s)
  tab = open_game()
  for _ in 0..20 { tab.click("Copy to the workshop") }
  before = all_stored(tab)
  expect before.size == 20 and tab.has_text(css(".toasts"), "now building a copy of First Light")
  wait(2m)
  expect tab.count(css(".toast")) == 0
  copy_level(tab, "6. Siesta")
  expect tab.has_text(css(".toast"), "You have 20 fields already.")
  expect all_stored(tab) == before and marked_level(tab) == ["6"]
}

test "a copy that the browser won't save is refused with a message" {
  tab = open_game()
  tab.set_storage_full(true)
  tab.click("Copy to the workshop")
  expect tab.has_text(css(".toast"), "wouldn't save") and marked_level(tab) == ["1"]
}

test "a damaged field is left out, and costs no other field and no stars" {
  set_time_limit(120s)
  tab = open_game()
  take_shot(tab, "10", "55")
  for title in ["6. Siesta", "1. First Light"] { copy_level(tab, title) }
  key = field_keys(tab)[1]
  whole = tab.stored(:local, key) else ""
  for damaged in [
    "",
    "null",
    "[".repeat(100_000),
    whole[..whole.size - 10],
    whole.replace(`"x":320`, `"x":-320`),
    whole.replace(`"start":7`, `"start":13`),
  ] {
    tab.store(:local, key, damaged, is_heard: false)
    tab.reload()
    expect my_fields(tab) == ["Siesta: No par yet"]
    expect stars_in_day(tab) == 3 and marked_level(tab) == ["2"]
  }
}

test "a winning shot that's still rolling when the workshop opens earns nothing" {
  tab = open_game()
  line_up(tab, "10", "55")
  tab.click("Shoot")
  wait(900ms)
  tab.click("Copy to the workshop")
  wait(4s)
  tab.click("1. First Light")
  expect stars_in_day(tab) == 0 and notches(tab) == ["7"]
}

test "in the workshop, no key reaches the level that was left" {
  tab = open_game()
  tab.click("5. High Noon")
  take_shot(tab, "61", "95")
  kept = tab.stored(:local, "round/High Noon")
  tab.click("Copy to the workshop")
  tab.reload()
  for key in ["r", "z", "up", "left", "space", "c"] { tab.press(key) }
  wait(4s)
  expect kept is not none and tab.stored(:local, "round/High Noon") == kept
  expect tab.stored_keys(:local).filter(key => key.starts_with("round/")).size == 1
}

fn prize(tab: BrowserTab) -> Int { tab.count(css(".prize .earned")) }

test "Dogleg's par and chart come from its maker's shortest win" {
  set_time_limit(120s)
  tab = open_dogleg()
  tab.click("Play")
  tab.press("c")
  expect score(tab) == ["0 of 2", "0", "–"] and tab.count(css(".field-stars")) == 0
  expect tab.is_disabled("Chart") and tab.count(css(".charted")) == 0
  for (degrees, power, turned) in [
    ("10", "55", "9 12"), ("-75", "40", "9 11"), ("-104", "40", "9 10"),
  ] {
    take_shot(tab, degrees, power)
    expect notches(tab).join(" ") == turned
  }

  expect score(tab) == ["2 of 2", "3", "3"] and prize(tab) == 3
  tab.click("Play again")
  play_short_win(tab)
  tab.click("Play again")
  tab.click("Chart")
  expect score(tab)[2] == "2" and tab.texts(css(".charted")) == ["9", "10"]
  play_long_win(tab)
  expect score(tab) == ["2 of 2", "3", "2"] and prize(tab) == 2
  expect tab.texts(css("#verdict")) == ["That took 3 shots, 1 over par. Your best is 2."]
  expect tab.count(css(".field-stars .earned")) == 3

  tab.reload()
  expect my_fields(tab) == ["Dogleg: Par 2"]
  expect marked_level(tab) == ["1"] and notches(tab) == ["7"] and stars_in_day(tab) == 0
}

test "an unsound field can't be played, until it's mended" {
  tab = open_copy()
  if each(false, true) { tab.type("Notch", "9") } else { tab.click("Sunbeam") }
  expect tab.is_disabled("Play")
  tab.press_in("Play", "enter")
  expect tab.count(css(".bench")) == 1
  tab.click("Undo")
  tab.click("Play")
  expect tab.count(css(".bench")) == 0 and tab.is_visible("Shoot")
}

test "a win of 21 shots is kept as the best, but gives no par, stars or maker's round" {
  set_time_limit(120s)
  tab = open_copy()
  tab.click("Play")
  for count in 0..20 {
    line_up(tab, if count % 2 == 0 { "90" } else { "-90" }, "5")
    tab.click("Shoot")
    wait(1s)
  }

  take_shot(tab, "10", "55")
  expect tab.texts(css("#verdict")) == ["That took 21 shots, and a par needs 20 or fewer."]
  expect tab.count(css(".prize")) == 0 and tab.texts(css(".choices button")) == ["Play again"]
  tab.click("Back to building")
  tab.reload()
  tab.click("Play")
  expect score(tab)[2] == "–" and tab.has_text(css(".briefing"), "Your best is 21.")
}

test "a change to more than scenery drops the par and the half-played round, and Undo restores both" {
  set_time_limit(120s)
  tab = open_half_played_dogleg()
  enter(tab, "Name", "Elbow")
  move_piece(tab, "The shed", 570, 140)
  expect when_played(tab) == "9 12, 1, 2"
  for change in 0..7 {
    tab.type("Piece", ["The tower", "The tee", "Mirror B"][min(change, 2)])
    match change {
      0 => enter(tab, "Across", "321")
      1 => enter(tab, "Down", "571")
      2 => tab.type("Notch", "11")
      3 => tab.click("Remove")
      4 => tab.click("Sunbeam")
      5 => tab.click("Add a mirror")
      else => tab.type("Sun", "15°")
    }

    starts = ["7 12", "7 12", "7 11", "7", "7 12", "7 12 12", "7 12"][change]
    expect when_played(tab) == "{starts}, 0, –" and my_fields(tab) == ["Elbow: No par yet"]
    tab.click("Undo")
    expect when_played(tab) == "9 12, 1, 2"
  }

  tab.reload()
  expect when_played(tab) == "9 12, 1, 2"
}

test "Undo drops what was played since the tower moved, but not what was played since a new name" {
  set_time_limit(120s)
  tab = open_dogleg()
  enter(tab, "Name", "Elbow")
  tab.click("Play")
  play_long_win(tab)
  tab.click("Back to building")
  move_piece(tab, "The tower", 321, 140)
  tab.click("Play")
  play_short_win(tab)
  tab.press("z")
  tab.click("Back to building")
  expect when_played(tab) == "9 12, 1, 2"
  tab.click("Undo")
  expect when_played(tab) == "7 12, 0, 3"

  tab.click("Play")
  take_shot(tab, "10", "55")
  tab.click("Back to building")
  tab.click("Undo")
  expect tab.value("Name") == "Dogleg" and when_played(tab) == "9 12, 1, 3"
}

test "a field's round outlasts a reload, and isn't shared with a copy, or kept once it's deleted" {
  tab = open_half_played_dogleg()
  tab.click("Play")
  tab.reload()
  expect tab.texts(css(".briefing .name")) == ["Dogleg"] and score(tab) == ["1 of 2", "1", "2"]
  tab.click("Copy to the workshop")
  expect when_played(tab) == "7 12, 0, –"
  enter(tab, "Name", "Copy")
  tab.click("My fields")
  tab.click("Delete Dogleg")
  tab.click("Delete")
  expect field_keys(tab).size == 1
}

test "a win on a field counts for nothing in the day, even under a level's name" {
  set_time_limit(120s)
  is_day_saved = each(false, true)
  tab = open_game_having_won(levels[if is_day_saved { 0 } else { 1 }..].map(level => level.name))
  progress = tab.stored(:local, "progress")
  tab.click("5. High Noon")
  take_shot(tab, "61", "95")
  tab.click("Copy to the workshop")
  expect notches(tab) == ["8", "5", "7", "3"]
  copy_level(tab, "1. First Light")
  enter(tab, "Name", "First Light")
  tab.click("Play")
  take_shot(tab, "10", "55")
  expect tab.has_text(css(".victory h2"), "The tower is lit!") and score(tab)[2] == "1"
  expect tab.texts(css("#verdict")) == ["That took 1 shot, which is par."]
  expect tab.texts(css(".choices button")) == ["Play again", "Watch the maker"]
  expect tab.stored(:local, "progress") == progress
  expect tab.count(css("#stars-0 .earned")) == if is_day_saved { 3 } else { 0 }
  tab.click("5. High Noon")
  expect notches(tab) == ["8", "2", "7", "3"] and score(tab)[1] == "1"
}

test "a maker's round that no longer wins costs the field its par, and nothing more" {
  tab = open_dogleg_with_par()
  key = field_keys(tab)[0]
  tab.store(:local, key, tab.stored(:local, key)?.replace("584", "100"), is_heard: false)
  tab.reload()
  expect my_fields(tab) == ["Dogleg: No par yet"]
}

test "two tabs that build different fields keep both, and share the room for 20" {
  set_time_limit(120s)
  (first, second) = (open_dogleg(), open_game())
  copy_level(second, "6. Siesta")
  first.type("Notch", "3")
  second.type("Notch", "5")
  first.click("My fields")
  for _ in 0..18 { second.click("Copy to the workshop") }
  expect first.count(css(".shelf .name")) == 20
  first.click("Close")
  first.click("Copy to the workshop")
  expect first.has_text(css(".toasts"), "You have 20 fields already.")
  expect first.is_enabled("Undo") and notches(open_in_another_tab("Dogleg")) == ["7", "3"]
}

test "of two tabs that win one field at the same time, the shorter win stands" {
  set_time_limit(120s)
  first = open_dogleg()
  second = open_in_another_tab("Dogleg")
  for tab in [first, second] { tab.click("Play") }
  for tab in [first, second] { take_shot(tab, "10", "55") }
  take_shot(second, "-75", "40")
  line_up(first, "-68", "50")
  line_up(second, "-104", "40")
  (early, late) = each((first, second), (second, first))
  early.click("Shoot")
  wait(each(0s, 1s))
  late.click("Shoot")
  wait(4s)
  expect score(first) == ["2 of 2", "2", "2"] and score(second) == ["2 of 2", "3", "2"]
}

test "a field that another tab changes or deletes is left, and a shot that's rolling earns nothing" {
  builder = open_dogleg()
  player = open_in_another_tab("Dogleg")
  player.type("Piece", "The tee")
  enter(player, "Name", "Elbow")
  player.click("Play")
  take_shot(player, "10", "55")
  expect builder.value("Name") == "Elbow" and builder.is_disabled("Undo")
  line_up(player, "-68", "50")
  player.click("Shoot")
  move_piece(builder, "The tower", 321, 140)
  wait(4s)
  expect player.has_text(css(".toasts"), "Elbow was changed in another tab.")
  expect player.is_disabled("Undo") and when_played(player) == "7 12, 0, –"

  builder.click("My fields")
  builder.click("Delete Elbow")
  builder.click("Delete")
  expect player.has_text(css(".toasts"), "Elbow was deleted in another tab.")
  expect marked_level(player) == ["1"] and field_keys(player) == []
}

test "a win gives no par to a field that was changed unheard, and doesn't bring back a deleted one" {
  tab = open_dogleg()
  tab.click("Play")
  key = field_keys(tab)[0]
  changed: Text? = each(tab.stored(:local, key)?.replace(`"x":570`, `"x":571`), none)
  tab.store(:local, key, changed, is_heard: false)
  play_short_win(tab)
  expect tab.stored(:local, key) == changed
}

// It has every piece that it can, the longest name, and a par of 20.
fn largest(serial: Int) -> Field {
  var layout = Layout { ..crowded(), sun: 12, tee: place(367, 191), tower: place(643, 340) }
  for index in 0..6 { layout.mirrors[index].sunlit = index == 1 }
  layout.mirrors[1].start = 9
  layout.props[0] = Fixture { place: place(360, 660), shape: :hedge(:across, 419) }
  round = after_taps(9, [Aim { bearing: 180, power: 5 }, Aim { bearing: 640, power: 60 }])
  Field.with_round(:own("{serial}"), "{"🌞".repeat(22)}{serial}", layout, round)
}

test "twenty of the largest fields are listed, and one is sent and played in another browser" {
  set_time_limit(120s)
  tab = open_game()
  own = List.filled_by(20, count => largest(10 + count))
  for field in own {
    tab.store(:local, key_of(field.id), text_of(field), is_heard: false)
  }

  expect my_fields(tab) == own.map(field => "{field.name}: Par 20")
  tab.click("My fields")
  tab.click("Open {own[19].name}")
  tab.click("Copy link")

  friend = open_game(address: "/#{tab.copied()?.cut('#').1 else ""}", browser: "friend")
  expect friend.texts(css(".briefing .name")) == [own[19].name]
  for aim in own[19].makers_round() {
    aim_at(friend, aim)
    friend.click("Shoot")
    wait(if aim.power == 5 { 1s } else { 4s })
  }

  expect score(friend) == ["1 of 1", "20", "20"] and prize(friend) == 3
}

// The winning shot is still rolling when this returns.
fn start_short_win(tab: BrowserTab) {
  take_shot(tab, "10", "55")
  line_up(tab, "-68", "50")
  tab.click("Shoot")
}

test "a win that lands while My fields is open is listed, and outlasts a nudged shed and a reload" {
  tab = open_dogleg()
  tab.click("Play")
  start_short_win(tab)
  tab.click("My fields")
  expect tab.texts(css(".shelf .standing")) == ["No par yet"]
  wait(4s)
  expect tab.texts(css(".shelf .standing")) == ["Par 2"]
  tab.click("Open Dogleg")
  move_piece(tab, "The shed", 571, 140)
  tab.reload()
  tab.click("Play")
  tab.click("Chart")
  expect score(tab)[2] == "2" and tab.texts(css(".charted")) == ["9", "10"]
  expect tab.is_visible("Copy link") and tab.has_text(css(".briefing"), "Your best is 2.")
}

test "a shorter win that lands while My fields is open outlasts a new name and a reload" {
  set_time_limit(120s)
  tab = open_dogleg()
  tab.click("Play")
  play_long_win(tab)
  tab.click("Play again")
  start_short_win(tab)
  tab.click("My fields")
  expect tab.texts(css(".shelf .standing")) == ["Par 3"]
  wait(4s)
  expect tab.texts(css(".shelf .standing")) == ["Par 2"]
  tab.click("Open Dogleg")
  enter(tab, "Name", "Elbow")
  tab.reload()
  expect my_fields(tab) == ["Elbow: Par 2"]
}

test "whoever wins it, and whenever, the list and the field that it opens have the best win so far" {
  set_time_limit(120s)
  (is_won_here, is_full) = each((true, false), (true, true), (false, false))
  tab = open_dogleg()
  winner = if is_won_here { tab } else { open_in_another_tab("Dogleg") }
  winner.click("Play")
  tab.set_storage_full(is_full)
  start_short_win(winner)
  wait(each(0s, 4s))
  tab.click("My fields")
  is_asked_to_delete = each(false, true)
  if is_asked_to_delete { tab.click("Delete Dogleg") }
  wait(4s)
  expect tab.texts(css(".shelf .standing")) == ["Par 2"]
  if is_asked_to_delete { tab.click("Cancel") }

  tab.click("Open Dogleg")
  expect tab.count(css(".unsaved-field")) == if is_full { 1 } else { 0 }
  tab.set_storage_full(false)
  enter(tab, "Name", "Elbow")
  tab.reload()
  expect my_fields(tab) == ["Elbow: Par 2"]
}

// Opens a field in the workshop without the wait for building and winning it.
pub fn open_stored(tab: BrowserTab, field: Field) {
  tab.store(:local, key_of(field.id), text_of(field), is_heard: false)
  tab.click("My fields")
  tab.click("Open {field.name}")
}
