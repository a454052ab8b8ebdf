// Changes to the scenery, through the page.
import test_tabs { BrowserTab, css, wait }
import ./fields { open_stored }
import ./helpers {
  ball_place, copy_link_in, enter, gains, loss_of_two, losses, move_piece, my_fields, notches,
  open_copy, open_dogleg, open_dogleg_with_par, open_game, open_half_played_dogleg,
  open_in_another_tab, par_of_one, place_of, play_long_win, play_short_win, play_shots, score,
  take_shot, when_played,
}
import ./rules/course { long_win, short_win, shot }
import ./rules/field { Field, off_the_shed, there_and_back }
import ./rules/layout { Stand, dogleg, first_light, place }

with test_tabs

fn build_dogleg_with_par() -> BrowserTab {
  tab = open_dogleg_with_par()
  tab.click("Back to building")
  tab
}

fn expect_par(tab: BrowserTab, par: Int) {
  expect losses(tab) == [] and tab.has_text(css(".advice"), "Its par is {par}. Only a new name, or")
  expect my_fields(tab) == ["Dogleg: Par {par}"] and tab.is_visible("Copy link")
}

fn expect_no_par(tab: BrowserTab) {
  expect my_fields(tab) == ["Dogleg: No par yet"] and not tab.is_visible("Copy link")
  tab.click("Play")
  expect score(tab)[2] == "–" and tab.is_disabled("Chart")
  expect not tab.has_text(css(".briefing"), "Your best")
  tab.click("Back to building")
}

test "a nudged shed keeps the par, the link, the chart and the best score, through a reload" {
  tab = build_dogleg_with_par()
  move_piece(tab, "The shed", 571, 140)
  expect_par(tab, 2)
  tab.reload()
  expect_par(tab, 2)
  tab.click("Play")
  tab.click("Chart")
  expect tab.texts(css(".charted")) == ["9", "10"]
  expect tab.has_text(css(".briefing"), "Your best is 2.")
}

test "scenery is removed, moved, shortened and laid down, and the maker's round still plays" {
  set_time_limit(120s)
  tab = build_dogleg_with_par()
  for change in 0..4 {
    tab.type("Piece", ["The shed", "The water tank", "The hedge", "The hedge"][change])
    match change {
      0 => tab.click("Remove")
      1 => enter(tab, "Down", "90")
      2 => enter(tab, "Length", "60")
      else => tab.type("Lies", "down")
    }

    expect_par(tab, 2)
  }

  tab.click("Play")
  play_long_win(tab)
  expect tab.count(css(".prize .earned")) == 2
  tab.click("Watch the maker")
  wait(11s)
  expect score(tab) == ["2 of 2", "2", "2"] and tab.is_visible("The maker's round")
}

test "scenery that's added keeps the par and the half-played round" {
  set_time_limit(120s)
  tab = build_dogleg_with_par()
  play_shots(tab, [shot(90, 100)])
  for button in ["Add a tank", "Add a shed", "Add a hedge", "Add a tank", "Add a shed"] {
    tab.click(button)
    expect_par(tab, 2)
  }

  expect when_played(tab) == "7 12, 1, 2"
}

test "a link has a dragged shed where it now is, and one that was sent before has it where it was" {
  set_time_limit(120s)
  tab = build_dogleg_with_par()
  first = copy_link_in(tab)
  tab.point_at(css(".field"), 570.0, 140.0)
  tab.pointer_down()
  tab.point_at(css(".field"), 600.0, 140.0)
  tab.pointer_up()
  expect tab.count(css(".address")) == 0
  for (address, across) in [(first, 570), (copy_link_in(tab), 600)] {
    friend = open_game(address: address, browser: "friend")
    expect friend.count(css(".prop-shed > [transform='translate({across},140)']")) == 1
    play_short_win(friend)
    expect score(friend) == ["2 of 2", "2", "2"]
    friend.close()
  }
}

test "undoing a change to the scenery keeps a shorter win that was made since" {
  set_time_limit(120s)
  tab = open_dogleg()
  play_shots(tab, long_win)
  move_piece(tab, "The shed", 600, 140)
  expect_par(tab, 3)
  play_shots(tab, short_win)
  tab.click("Undo")
  expect place_of(tab, "The shed") == "570, 140"
  expect_par(tab, 2)
}

test "a shed in a beam's way leaves no par or link, until it's undone or moved on" {
  set_time_limit(120s)
  tab = build_dogleg_with_par()
  move_piece(tab, "The shed", 570, 380)
  expect losses(tab) == loss_of_two and tab.has_text(css(".advice"), "This scenery spoils")
  expect_no_par(tab)
  tab.click("Undo")
  expect_par(tab, 2)

  move_piece(tab, "The shed", 570, 380)
  tab.reload()
  expect_no_par(tab)
  move_piece(tab, "The shed", 570, 300)
  expect_par(tab, 2)
}

test "a place that's typed keeps the par, though the field is unsound between Across and Down" {
  tab = build_dogleg_with_par()
  tab.type("Piece", "The shed")
  enter(tab, "Across", "400")
  expect my_fields(tab) == ["Dogleg: Can't be played"] and not tab.is_visible("Copy link")
  expect losses(tab) == loss_of_two and tab.count(css(".flaw")) == 1
  enter(tab, "Down", "600")
  expect_par(tab, 2)
}

test "a half-played round outlasts a moved shed and a reload, and still goes back to the tee" {
  tab = open_dogleg()
  tab.click("Play")
  take_shot(tab, "10", "55")
  lie = ball_place(tab)
  tab.click("Back to building")
  move_piece(tab, "The shed", 600, 140)
  expect losses(tab) == []
  if each(false, true) { tab.reload() }
  tab.click("Play")
  expect notches(tab) == ["9", "12"] and score(tab) == ["1 of 2", "1", "–"]
  expect ball_place(tab) == lie and tab.is_disabled("Chart") and not tab.is_visible("Copy link")
  tab.click("Undo")
  expect notches(tab) == ["7", "12"] and ball_place(tab) == "translate(240,570)"
}

test "a shed in the ball's way sets a half-played round aside, until it's moved on" {
  set_time_limit(120s)
  tab = open_dogleg()
  play_shots(tab, [shot(90, 30)])
  move_piece(tab, "The shed", 340, 570)
  expect when_played(tab) == "7 12, 0, –"

  // A change that drops even a round that's set aside is undone whole.
  tab.type("Sun", "15°")
  tab.click("Undo")
  move_piece(tab, "The shed", 570, 140)
  expect when_played(tab) == "7 12, 1, –"
}

test "Undo brings back a half-played round that a shed spoiled, in place of one begun since" {
  set_time_limit(120s)
  tab = open_dogleg()
  move_piece(tab, "The shed", 340, 650)
  play_shots(tab, [shot(90, 30)])
  enter(tab, "Down", "570")
  play_shots(tab, [shot(10, 55)])
  expect when_played(tab) == "9 12, 1, –"
  tab.click("Undo")
  expect when_played(tab) == "7 12, 1, –"
}

test "undoing a change to the scenery leaves a round as it's been played on or won since" {
  set_time_limit(120s)
  (aim, standing) = each((long_win[1], "9 11, 2, 2"), (short_win[1], "7 12, 0, 2"))
  tab = open_half_played_dogleg()
  move_piece(tab, "The shed", 600, 140)
  play_shots(tab, [aim])
  tab.click("Undo")
  expect when_played(tab) == standing
}

test "an Undo that spoils the shots played since a change goes back to the round from before it" {
  set_time_limit(120s)
  tab = open_dogleg()
  move_piece(tab, "The shed", 340, 650)
  play_shots(tab, [shot(0, 5)])
  enter(tab, "Down", "570")
  play_shots(tab, [shot(90, 30)])
  expect when_played(tab) == "7 12, 2, –"
  tab.click("Undo")
  expect when_played(tab) == "7 12, 1, –"
}

test "a change to a mirror, the tee, the tower or the sun is said to cost the par, until its Undo" {
  set_time_limit(120s)
  tab = build_dogleg_with_par()
  move_piece(tab, "The shed", 571, 140)
  for change in 0..4 {
    match change {
      0 => move_piece(tab, "Mirror B", 111, 504)
      1 => move_piece(tab, "The tee", 241, 570)
      2 => move_piece(tab, "The tower", 321, 140)
      else => tab.type("Sun", "15°")
    }

    expect losses(tab) == loss_of_two and tab.has_text(css(".advice"), "win it, to set its par")
    expect_no_par(tab)
    tab.click("Undo")
    expect_par(tab, 2)
    expect place_of(tab, "The shed") == "571, 140"
  }
}

test "a lost par is no longer told of after its Undo or a win, or on another field" {
  set_time_limit(120s)
  tab = build_dogleg_with_par()
  for next in 0..4 {
    move_piece(tab, "The tower", 321, 140)
    expect losses(tab) == loss_of_two
    match next {
      0 => tab.click("Undo")
      1 => enter(tab, "Across", "322")
      2 => play_shots(tab, long_win)
      else => tab.click("Copy to the workshop")
    }

    expect losses(tab) == if next == 1 { loss_of_two } else { [] }
    for _ in 0..[0, 2, 1, 0][next] { tab.click("Undo") }
  }
}

test "a par that's lost to a half-typed place is told of, though Play was what took it in" {
  tab = build_dogleg_with_par()
  tab.type("Piece", "Mirror B")
  tab.type("Across", "111")
  tab.click("Play")
  expect losses(tab) == loss_of_two and score(tab)[2] == "–"
  tab.click("Back to building")
  expect losses(tab) == loss_of_two
}

test "an Undo is said to cost the par if it leaves none or a longer one" {
  set_time_limit(120s)
  had_par = each(false, true)
  tab = open_dogleg()
  if had_par { play_shots(tab, long_win) }
  move_piece(tab, "The tower", 321, 140)
  play_shots(tab, short_win)
  tab.click("Undo")
  expect losses(tab) == loss_of_two
  expect my_fields(tab) == [if had_par { "Dogleg: Par 3" } else { "Dogleg: No par yet" }]
}

test "undoing a change to the scenery is said to cost a par that needed it" {
  tab = open_copy()
  move_piece(tab, "The shed", 340, 650)
  enter(tab, "Down", "570")
  play_shots(tab, off_the_shed)
  tab.click("Undo")
  expect losses(tab) == loss_of_two and not tab.is_visible("Copy link")
}

test "another tab follows the scenery, keeps the half-played round, and is told of a lost par" {
  set_time_limit(120s)
  builder = open_half_played_dogleg()
  other = open_in_another_tab("Dogleg")
  other.click("Play")
  move_piece(builder, "The shed", 571, 140)
  expect_par(other, 2)
  expect when_played(other) == "9 12, 1, 2" and place_of(other, "The shed") == "571, 140"
  enter(other, "Down", "380")
  expect losses(builder) == loss_of_two and losses(other) == loss_of_two
  enter(builder, "Down", "300")
  expect_par(other, 2)
}

test "on a phone, the advice is in view whole, beside the news of a lost par" {
  tab = build_dogleg_with_par()
  tab.resize(375, 667)
  for (piece, across, down) in [
    ("The shed", 570, 140), ("The shed", 570, 380), ("The tee", 241, 570),
  ] {
    if across == 241 { tab.click("Undo") }
    move_piece(tab, piece, across, down)
    (advice, findings) = (tab.bounding_box(css(".advice")), tab.bounding_box(css(".findings")))
    expect advice.y + advice.height <= findings.y + findings.height
  }
}

test "undoing a typed move of the hedge keeps a shorter win that's good before and after it" {
  set_time_limit(120s)
  tab = open_copy()
  play_shots(tab, [shot(90, 5), shot(-90, 5), shot(10, 55)])
  move_piece(tab, "The hedge", 120, 280)
  play_shots(tab, [shot(-135, 100)])
  for _ in 0..2 { tab.click("Undo") }
  for _ in 0..2 {
    expect place_of(tab, "The hedge") == "590, 590" and losses(tab) == []
    tab.click("Play")
    expect score(tab)[2] == "1" and tab.has_text(css(".briefing"), "Your best is 1.")
    tab.click("Back to building")
    tab.reload()
  }
}

test "undoing a typed move of the shed keeps the shots that were played since" {
  set_time_limit(120s)
  tab = open_dogleg()
  play_shots(tab, [shot(10, 55)])
  move_piece(tab, "The shed", 400, 600)
  play_shots(tab, [shot(-75, 40)])
  for _ in 0..2 { tab.click("Undo") }
  expect place_of(tab, "The shed") == "570, 140" and when_played(tab) == "9 11, 2, –"
}

// The shed goes straight there, or by a beam, or by the fence, a new name and the ball's way.
const detours: List<List<(Text, Text)>> = [
  [],
  [("Down", "380"), ("Down", "140")],
  [
    ("Across", "720"),
    ("Name", "Elbow"),
    ("Down", "480"),
    ("Across", "200"),
    ("Across", "720"),
    ("Down", "140"),
  ],
]

test "whatever way the shed went, undoing all its moves keeps what undoing one move would" {
  set_time_limit(120s)
  (aim, standing) = each((long_win[1], "9 11, 2, 3"), (short_win[1], "7 12, 0, 2"))
  tab = open_game()
  open_stored(tab, Field(:own("1"), "Dogleg", dogleg(), aims: long_win))
  play_shots(tab, [shot(10, 55)])
  tab.type("Piece", "The shed")
  for (box, text) in detours[each(0..detours.size)] { enter(tab, box, text) }
  enter(tab, "Across", "600")
  play_shots(tab, [aim])
  while tab.is_enabled("Undo") { tab.click("Undo") }
  expect place_of(tab, "The shed") == "570, 140" and when_played(tab) == standing
  expect losses(tab) == []
}

// One shot has left A on 9, with its beam on the shed.
fn open_with_beam_on_shed() -> BrowserTab {
  tab = open_copy()
  move_piece(tab, "The shed", 320, 240)
  play_shots(tab, [shot(10, 55)])
  tab
}

test "a shed that's dragged out of a beam's way lets the half-played round win, until its Undo" {
  set_time_limit(120s)
  tab = open_with_beam_on_shed()
  tab.point_at(css(".field"), 320.0, 240.0)
  tab.pointer_down()
  tab.point_at(css(".field"), 570.0, 140.0)
  tab.pointer_up()
  expect my_fields(tab) == ["First Light: Par 1"] and gains(tab) == par_of_one
  friend = open_game(address: copy_link_in(tab), browser: "friend")
  expect score(friend)[2] == "1"
  tab.click("Play")
  tab.click("Chart")
  expect tab.texts(css(".charted")) == ["9"] and tab.has_text(css(".briefing"), "Your best is 1.")
  tab.click("Back to building")

  tab.click("Undo")
  expect place_of(tab, "The shed") == "320, 240" and when_played(tab) == "9, 1, –"
  expect gains(tab) == [] and tab.has_text(css(".advice"), "win it, to set its par")
}

test "removing a shed shortens a maker's round that then wins sooner, until its Undo" {
  set_time_limit(120s)
  var layout = first_light()
  layout.remove(:prop(1))
  layout.move(:tower, place(320, 120))
  layout.move(:prop(0), place(320, 240))
  layout.mirrors.push(Stand { place: place(170, 120), start: 2, sunlit: false })
  tab = open_game()
  open_stored(tab, Field(:own("1"), "Copy", layout))
  play_shots(tab, [shot(10, 55), shot(48, 40)])
  expect my_fields(tab) == ["Copy: Par 2"]
  tab.type("Piece", "The shed")
  tab.click("Remove")
  expect my_fields(tab) == ["Copy: Par 1"] and gains(tab) == par_of_one and losses(tab) == []

  tab.click("Play")
  tab.click("Chart")
  expect tab.texts(css(".charted")) == ["9", "2"]
  take_shot(tab, "10", "55")
  tab.click("Watch the maker")
  wait(6s)
  expect score(tab) == ["1 of 1", "1", "1"] and tab.is_visible("The maker's round")
  tab.click("Back to building")
  tab.click("Undo")
  expect my_fields(tab) == ["Copy: Par 2"] and losses(tab) == ["The par of 1 is lost."]
}

test "a new par is told of through a later change, even by the click that took the place in" {
  tab = open_with_beam_on_shed()
  tab.type("Across", "570")
  tab.click("Add a tank")
  expect gains(tab) == par_of_one
  tab.type("Sun", "15°")
  expect gains(tab) == [] and losses(tab) == ["The par of 1 is lost."]
}

test "a win that scenery lets a longer round make is told of, whether or not it sets the par" {
  set_time_limit(120s)
  tab = open_game()
  open_stored(tab, Field(:own("1"), "Copy", first_light(), aims: there_and_back))
  move_piece(tab, "The shed", 320, 240)
  play_shots(tab, [shot(0, 5), shot(180, 5), shot(0, 5), shot(180, 5), shot(10, 55)])
  enter(tab, "Across", "570")
  expect gains(tab) == ["This scenery lets your round win, in 5 shots."]
  expect losses(tab) == [] and when_played(tab) == "7, 0, 3"

  tab.click("Undo")
  expect gains(tab) == [] and losses(tab) == ["The par of 3 is lost."]
  move_piece(tab, "The hedge", 380, 570)
  move_piece(tab, "The shed", 570, 240)
  expect gains(tab) == ["This scenery lets your round win, so the par is now 5."]
  expect losses(tab) == []
}

test "Undo keeps a win that another tab made since the change" {
  set_time_limit(120s)
  builder = open_dogleg()
  move_piece(builder, "The shed", 400, 600)
  player = open_in_another_tab("Dogleg")
  play_shots(player, short_win)
  for _ in 0..2 { builder.click("Undo") }
  expect place_of(builder, "The shed") == "570, 140"
  expect_par(builder, 2)
  expect_par(player, 2)
}

test "scenery that spoils the maker's round and lets a longer one win is said to do both" {
  tab = open_game()
  var layout = first_light()
  layout.move(:prop(0), place(340, 570))
  open_stored(tab, Field(:own("1"), "Copy", layout, aims: off_the_shed))
  play_shots(tab, there_and_back)
  tab.type("Piece", "The shed")
  tab.click("Remove")
  expect gains(tab) == ["This scenery lets your round win, so the par is now 3."]
  expect losses(tab) == loss_of_two
}
