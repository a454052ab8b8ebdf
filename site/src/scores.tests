import test_tabs { BrowserTab, css, wait }
import ./helpers { line_up, open_game, open_game_having_won, play_record, score, take_shot }

with test_tabs

fn stars_shown(tab: BrowserTab, index: Int) -> Int { tab.count(css("#stars-{index} .earned")) }

// Each pair of taps leaves the ball where it was.
fn win_first_level_after_wasting(tab: BrowserTab, pairs: Int) {
  for _ in 0..pairs {
    take_shot(tab, "90", "5")
    take_shot(tab, "-90", "5")
  }

  take_shot(tab, "10", "55")
}

test "a win shows its stars, and the next visit opens the next level" {
  tab = open_game()
  win_first_level_after_wasting(tab, 0)
  expect tab.texts(css("#verdict")) == ["That took 1 shot, 1 under par."]
  expect tab.count(css(".prize .earned")) == 3 and stars_shown(tab, 0) == 3
  expect tab.is_focused("Next: Two to Turn")

  tab.reload()
  expect tab.has_text(css(".briefing h2"), "Two to Turn")
  expect stars_shown(tab, 0) == 3 and stars_shown(tab, 1) == 0
}

test "a better round replaces the best, and a worse one doesn't" {
  tab = open_game()
  win_first_level_after_wasting(tab, 1)
  expect stars_shown(tab, 0) == 2
  tab.click("Play again")
  win_first_level_after_wasting(tab, 0)
  tab.click("Play again")
  win_first_level_after_wasting(tab, 2)
  expect tab.texts(css("#verdict")) == ["That took 5 shots, 3 over par. Your best is 1."]
  expect tab.count(css(".prize .earned")) == 1 and stars_shown(tab, 0) == 3
}

test "a winning shot that's taken back before it stops earns nothing" {
  tab = open_game()
  line_up(tab, "10", "55")
  tab.click("Shoot")
  wait(900ms)
  expect score(tab)[0] == "1 of 1"
  tab.click("Undo")
  wait(4s)
  expect stars_shown(tab, 0) == 0
}

test "two tabs that win at the same time keep both wins" {
  (first, second) = (open_game(), open_game())
  second.click("2. Two to Turn")
  take_shot(second, "89", "70")
  line_up(second, "-65", "90")
  line_up(first, "10", "55")
  second.click("Shoot")
  first.click("Shoot")
  wait(4s)
  expect [first, second].all(tab => stars_shown(tab, 0) == 3 and stars_shown(tab, 1) == 3)
}

test "damaged progress is set aside, and the game opens at the start" {
  tab = open_game()
  tab.store(:local, "progress", each("[", `{"best":{"First Light":-4}}`))
  tab.reload()
  expect tab.has_text(css(".briefing h2"), "First Light") and stars_shown(tab, 0) == 0
}

test "what an earlier visit saved is read, and a win adds just its own level and shots" {
  tab = open_game()
  before = `{"best":{"Siesta":9,"First Light":3}}`
  tab.store(:local, "progress", before)
  tab.reload()
  expect [0, 1, 5].map(index => stars_shown(tab, index)) == [2, 0, 1]
  expect tab.attribute(css("#stars-0"), "aria-label") == "2 of 3 stars"

  // The shot that's taken back isn't counted.
  take_shot(tab, "180", "20")
  tab.click("Undo")
  take_shot(tab, "89", "70")
  expect tab.stored(:local, "progress") == before
  take_shot(tab, "-65", "90")
  expect tab.stored(:local, "progress") == `{"best":{"Siesta":9,"First Light":3,"Two to Turn":2}}`
}

test "winning the last level leads back to one that was skipped" {
  tab = open_game()
  win_first_level_after_wasting(tab, 0)
  tab.click("9. Last Light")
  play_record(tab, levels[8])
  expect tab.is_visible("Next: Two to Turn") and tab.has_text(css(".victory"), "The tower is lit!")
}

test "a skipped level that's won last saves the day, and so does every win after it" {
  tab = open_game_having_won(levels.map(level => level.name).filter(name => name != "Two to Turn"))
  take_shot(tab, "89", "70")
  take_shot(tab, "-65", "90")
  expect tab.has_text(css(".victory h2"), "The day is saved!")
  expect tab.texts(css("#verdict"))
    == ["That took 2 shots, 1 under par. You have 27 of the day's 27 stars."]
  tab.click("Next: Behind the Hedge")
  play_record(tab, levels[2])
  expect tab.has_text(css(".victory h2"), "The day is saved!")
    and tab.is_visible("Next: Pass It On")

  // The keeper's win isn't the player's.
  tab.click("Watch the keeper")
  wait(11s)
  expect score(tab)[0] == "2 of 2" and not tab.has_text(css(".victory"), "The day is saved!")
}

test "until the day is saved, Next passes over the levels that are won" {
  tab = open_game_having_won(["Two to Turn"])
  take_shot(tab, "10", "55")
  expect tab.has_text(css(".victory h2"), "The tower is lit!")
  expect tab.texts(css("#verdict")) == ["That took 1 shot, 1 under par."]
  expect tab.is_visible("Next: Behind the Hedge")
}

test "eight levels don't save the day, and Next goes round to the one that's left" {
  tab = open_game_having_won(levels[2..].map(level => level.name))
  tab.click("2. Two to Turn")
  play_record(tab, levels[1])
  expect tab.has_text(css(".victory h2"), "The tower is lit!")
    and tab.is_visible("Next: First Light")
}

test "the whole day can be played through the page, for all 27 stars" {
  set_time_limit(120s)
  tab = open_game()
  for index, level in levels {
    if index > 0 { tab.click("Next: {level.name}") }
    play_record(tab, level)
    expect score(tab)[0] == "{level.beam_count()} of {level.beam_count()}"
    expect tab.texts(css(".current")) == level.posts.map(post => "{post.charted}")
  }

  expect tab.has_text(css(".victory"), "The day is saved!")
  expect tab.texts(css("#verdict"))
    == ["That took 4 shots, 3 under par. You have 27 of the day's 27 stars."]
  expect tab.texts(css(".choices button")) == ["Play again", "Watch the keeper"]
}

test "the keeper's round plays itself, takes no help, and isn't saved as the player's" {
  tab = open_game()
  win_first_level_after_wasting(tab, 1)
  tab.click("Watch the keeper")
  tab.point_at(css(".field"), 360.0, 360.0)
  tab.pointer_down()
  tab.point_at(css(".field"), 460.0, 360.0)
  tab.pointer_up()
  for key in ["up", "up", "left", "space"] { tab.press(key) }
  expect score(tab) == ["0 of 1", "0", "2"]
  wait(5s)
  tab.press("z")
  expect score(tab) == ["1 of 1", "1", "2"] and stars_shown(tab, 0) == 2
  expect tab.texts(css("#verdict"))
    == ["The keeper does this one in 1 shot. A turns 2 clicks clockwise."]
}

test "the keeper plays shot after shot, and stops when the player takes over" {
  tab = open_game()
  tab.click("2. Two to Turn")
  play_record(tab, levels[1])
  tab.click("Watch the keeper")
  wait(11s)
  expect score(tab) == ["2 of 2", "2", "3"]

  tab.click("Try it yourself")
  play_record(tab, levels[1])
  tab.click("Watch the keeper")
  wait(1s)
  tab.click("Try it yourself")
  wait(5s)
  expect score(tab) == ["0 of 2", "0", "3"]
}
