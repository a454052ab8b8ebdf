// What an Undo of scenery keeps of the rounds that were played since, through the page.
import test_tabs { css }
import ./fields { open_stored }
import ./helpers {
  enter, expect_par, gains, losses, move_piece, open_copy, open_dogleg, open_game,
  open_half_played_dogleg, open_in_another_tab, par_of_one, place_of, play_shots, score,
  when_played,
}
import ./rules/course { long_win, short_win, shot }
import ./rules/field { Field }
import ./rules/layout { dogleg }

with test_tabs

test "undoing a change to the scenery keeps a shorter win that was made since" {
  set_time_limit(120s)
  tab = open_dogleg()
  play_shots(tab, long_win)
  move_piece(tab, "The shed", 600, 140)
  expect_par(tab, 3)
  play_shots(tab, short_win)
  tab.click("Undo")
  expect place_of(tab, "The shed") == "570, 140"
  expect_par(tab, 2)
}

test "undoing a typed move of the hedge keeps a shorter win that's good before and after it" {
  set_time_limit(120s)
  tab = open_copy()
  play_shots(tab, [shot(90, 5), shot(-90, 5), shot(10, 55)])
  move_piece(tab, "The hedge", 120, 280)
  play_shots(tab, [shot(-135, 100)])
  for _ in 0..2 { tab.click("Undo") }
  for _ in 0..2 {
    expect place_of(tab, "The hedge") == "590, 590" and losses(tab) == []
    tab.click("Play")
    expect score(tab)[2] == "1" and tab.has_text(css(".briefing"), "Your best is 1.")
    tab.click("Back to building")
    tab.reload()
  }
}

test "Undo keeps a win that another tab made since the change" {
  set_time_limit(120s)
  builder = open_dogleg()
  move_piece(builder, "The shed", 400, 600)
  player = open_in_another_tab("Dogleg")
  play_shots(player, short_win)
  for _ in 0..2 { builder.click("Undo") }
  expect place_of(builder, "The shed") == "570, 140"
  expect_par(builder, 2)
  expect_par(player, 2)
}

test "undoing a change to the scenery leaves a round as it's been played on or won since" {
  set_time_limit(120s)
  (aim, standing) = each((long_win[1], "9 11, 2, 2"), (short_win[1], "7 12, 0, 2"))
  tab = open_half_played_dogleg()
  move_piece(tab, "The shed", 600, 140)
  play_shots(tab, [aim])
  tab.click("Undo")
  expect when_played(tab) == standing
}

test "undoing a typed move of the shed keeps the shots that were played since" {
  set_time_limit(120s)
  tab = open_dogleg()
  play_shots(tab, [shot(10, 55)])
  move_piece(tab, "The shed", 400, 600)
  play_shots(tab, [shot(-75, 40)])
  for _ in 0..2 { tab.click("Undo") }
  expect place_of(tab, "The shed") == "570, 140" and when_played(tab) == "9 11, 2, –"
}

test "Undo brings back a half-played round that a shed spoiled, in place of one begun since" {
  set_time_limit(120s)
  tab = open_dogleg()
  move_piece(tab, "The shed", 340, 650)
  play_shots(tab, [shot(90, 30)])
  enter(tab, "Down", "570")
  play_shots(tab, [shot(10, 55)])
  expect when_played(tab) == "9 12, 1, –"
  tab.click("Undo")
  expect when_played(tab) == "7 12, 1, –"
}

test "an Undo that spoils the shots played since a change goes back to the round from before it" {
  set_time_limit(120s)
  tab = open_dogleg()
  move_piece(tab, "The shed", 340, 650)
  play_shots(tab, [shot(0, 5)])
  enter(tab, "Down", "570")
  play_shots(tab, [shot(90, 30)])
  expect when_played(tab) == "7 12, 2, –"
  tab.click("Undo")
  expect when_played(tab) == "7 12, 1, –"
}

// The shed goes straight there, or by a beam, or by the fence, a new name and the ball's way.
const detours: List<List<(Text, Text)>> = [
  [],
  [("Down", "380"), ("Down", "140")],
  [
    ("Across", "720"),
    ("Name", "Elbow"),
    ("Down", "480"),
    ("Across", "200"),
    ("Across", "720"),
    ("Down", "140"),
  ],
]

test "whatever way the shed went, undoing all its moves keeps what undoing one move would" {
  set_time_limit(120s)
  (aim, standing) = each((long_win[1], "9 11, 2, 3"), (short_win[1], "7 12, 0, 2"))
  tab = open_game()
  open_stored(tab, Field.with_round(:own("1"), "Dogleg", dogleg(), long_win))
  play_shots(tab, [shot(10, 55)])
  tab.type("Piece", "The shed")
  for (box, text) in detours[each(0..detours.size)] { enter(tab, box, text) }
  enter(tab, "Across", "600")
  play_shots(tab, [aim])
  while tab.is_enabled("Undo") { tab.click("Undo") }
  expect place_of(tab, "The shed") == "570, 140" and when_played(tab) == standing
  expect losses(tab) == []
}

test "an Undo that takes the shed out of the beam's way gives the par, and says so" {
  tab = open_copy()
  tab.type("Piece", "The shed")
  enter(tab, "Down", "240")
  enter(tab, "Across", "320")
  play_shots(tab, [shot(10, 55)])
  tab.click("Undo")
  expect place_of(tab, "The shed") == "570, 240" and gains(tab) == par_of_one
  expect when_played(tab) == "7, 0, 1"
  tab.click("Play")
  tab.click("Chart")
  expect tab.texts(css(".charted")) == ["9"] and tab.has_text(css(".briefing"), "Your best is 1.")
}
