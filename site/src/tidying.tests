// What a change of scenery keeps, spoils or lets win, through the page.
import test_tabs { css, wait }
import ./fields { open_stored }
import ./helpers {
  ball_place, copy_link_in, enter, expect_no_par, expect_par, gains, loss_of_two, losses,
  move_piece, my_fields, notches, open_copy, open_dogleg, open_dogleg_to_tidy, open_game,
  open_half_played_dogleg, open_in_another_tab, open_with_beam_on_shed, par_of_one, place_of,
  play_long_win, play_short_win, play_shots, score, take_shot, when_played,
}
import ./rules/course { shot }
import ./rules/field { Field, after_taps }
import ./rules/layout { Stand, first_light, place }

with test_tabs

test "a nudged shed keeps the par, the link, the chart and the best score, through a reload" {
  tab = open_dogleg_to_tidy()
  move_piece(tab, "The shed", 571, 140)
  expect_par(tab, 2)
  tab.reload()
  expect_par(tab, 2)
  tab.click("Play")
  tab.click("Chart")
  expect tab.texts(css(".charted")) == ["9", "10"]
  expect tab.has_text(css(".briefing"), "Your best is 2.")
}

test "scenery is removed, moved, shortened and laid down, and the maker's round still plays" {
  set_time_limit(120s)
  tab = open_dogleg_to_tidy()
  for change in 0..4 {
    tab.type("Piece", ["The shed", "The water tank", "The hedge", "The hedge"][change])
    match change {
      0 => tab.click("Remove")
      1 => enter(tab, "Down", "90")
      2 => enter(tab, "Length", "60")
      else => tab.type("Lies", "down")
    }

    expect_par(tab, 2)
  }

  tab.click("Play")
  play_long_win(tab)
  expect tab.count(css(".prize .earned")) == 2
  tab.click("Watch the maker")
  wait(11s)
  expect score(tab) == ["2 of 2", "2", "2"] and tab.is_visible("The maker's round")
}

test "scenery that's added keeps the par and the half-played round" {
  set_time_limit(120s)
  tab = open_dogleg_to_tidy()
  play_shots(tab, [shot(90, 100)])
  for button in ["Add a tank", "Add a shed", "Add a hedge", "Add a tank", "Add a shed"] {
    tab.click(button)
    expect_par(tab, 2)
  }

  expect when_played(tab) == "7 12, 1, 2"
}

test "a link has a dragged shed where it now is, and one that was sent before has it where it was" {
  set_time_limit(120s)
  tab = open_dogleg_to_tidy()
  first = copy_link_in(tab)
  tab.point_at(css(".field"), 570.0, 140.0)
  tab.pointer_down()
  tab.point_at(css(".field"), 600.0, 140.0)
  tab.pointer_up()
  expect tab.count(css(".address")) == 0
  for (address, across) in [(first, 570), (copy_link_in(tab), 600)] {
    friend = open_game(address: address, browser: "friend")
    expect friend.count(css(".prop-shed > [transform='translate({across},140)']")) == 1
    play_short_win(friend)
    expect score(friend) == ["2 of 2", "2", "2"]
    friend.close()
  }
}

test "a shed in a beam's way leaves no par or link, until it's undone or moved on" {
  set_time_limit(120s)
  tab = open_dogleg_to_tidy()
  move_piece(tab, "The shed", 570, 380)
  expect losses(tab) == loss_of_two and tab.has_text(css(".advice"), "This scenery spoils")
  expect_no_par(tab)
  tab.click("Undo")
  expect_par(tab, 2)

  move_piece(tab, "The shed", 570, 380)
  tab.reload()
  expect_no_par(tab)
  move_piece(tab, "The shed", 570, 300)
  expect_par(tab, 2)
}

test "a place that's typed keeps the par, though the field is unsound between Across and Down" {
  tab = open_dogleg_to_tidy()
  tab.type("Piece", "The shed")
  enter(tab, "Across", "400")
  expect my_fields(tab) == ["Dogleg: Can't be played"] and not tab.is_visible("Copy link")
  expect losses(tab) == loss_of_two and tab.count(css(".flaw")) == 1
  enter(tab, "Down", "600")
  expect_par(tab, 2)
}

test "a half-played round outlasts a moved shed and a reload, and still goes back to the tee" {
  tab = open_dogleg()
  tab.click("Play")
  take_shot(tab, "10", "55")
  lie = ball_place(tab)
  tab.click("Back to building")
  move_piece(tab, "The shed", 600, 140)
  expect losses(tab) == []
  if each(false, true) { tab.reload() }
  tab.click("Play")
  expect notches(tab) == ["9", "12"] and score(tab) == ["1 of 2", "1", "–"]
  expect ball_place(tab) == lie and tab.is_disabled("Chart") and not tab.is_visible("Copy link")
  tab.click("Undo")
  expect notches(tab) == ["7", "12"] and ball_place(tab) == "translate(240,570)"
}

test "a shed in the ball's way sets a half-played round aside, until it's moved on" {
  set_time_limit(120s)
  tab = open_dogleg()
  play_shots(tab, [shot(90, 30)])
  move_piece(tab, "The shed", 340, 570)
  expect when_played(tab) == "7 12, 0, –"

  // A change that drops even a round that's set aside is undone whole.
  tab.type("Sun", "15°")
  tab.click("Undo")
  move_piece(tab, "The shed", 570, 140)
  expect when_played(tab) == "7 12, 1, –"
}

test "a half-played round that's set aside doesn't come back once another has been begun" {
  set_time_limit(120s)
  tab = open_dogleg()
  play_shots(tab, [shot(90, 30)])
  move_piece(tab, "The shed", 340, 570)
  expect when_played(tab) == "7 12, 0, –"
  play_shots(tab, [shot(0, 5)])
  move_piece(tab, "The shed", 570, 140)
  tab.click("Play")
  expect score(tab)[1] == "1" and ball_place(tab) == "translate(240,561.5)"
}

test "another tab follows the scenery, keeps the half-played round, and is told of a lost par" {
  set_time_limit(120s)
  builder = open_half_played_dogleg()
  other = open_in_another_tab("Dogleg")
  other.click("Play")
  move_piece(builder, "The shed", 571, 140)
  expect_par(other, 2)
  expect when_played(other) == "9 12, 1, 2" and place_of(other, "The shed") == "571, 140"
  enter(other, "Down", "380")
  expect losses(builder) == loss_of_two and losses(other) == loss_of_two
  enter(builder, "Down", "300")
  expect_par(other, 2)
}

test "a shed that's dragged out of a beam's way lets the half-played round win, until its Undo" {
  set_time_limit(120s)
  tab = open_with_beam_on_shed()
  tab.point_at(css(".field"), 320.0, 240.0)
  tab.pointer_down()
  tab.point_at(css(".field"), 570.0, 140.0)
  tab.pointer_up()
  expect my_fields(tab) == ["First Light: Par 1"] and gains(tab) == par_of_one
  friend = open_game(address: copy_link_in(tab), browser: "friend")
  expect score(friend)[2] == "1"
  tab.click("Play")
  tab.click("Chart")
  expect tab.texts(css(".charted")) == ["9"] and tab.has_text(css(".briefing"), "Your best is 1.")
  tab.click("Back to building")

  tab.click("Undo")
  expect place_of(tab, "The shed") == "320, 240" and when_played(tab) == "9, 1, –"
  expect gains(tab) == [] and tab.has_text(css(".advice"), "win it, to set its par")
}

test "removing a shed shortens a maker's round that then wins sooner, until its Undo" {
  set_time_limit(120s)
  var layout = first_light()
  layout.remove(:prop(1))
  layout.move(:tower, place(320, 120))
  layout.move(:prop(0), place(320, 240))
  layout.mirrors.push(Stand { place: place(170, 120), start: 2, sunlit: false })
  tab = open_game()
  open_stored(tab, Field(:own("1"), "Copy", layout))
  play_shots(tab, [shot(10, 55), shot(48, 40)])
  expect my_fields(tab) == ["Copy: Par 2"]
  tab.type("Piece", "The shed")
  tab.click("Remove")
  expect my_fields(tab) == ["Copy: Par 1"] and gains(tab) == par_of_one and losses(tab) == []

  tab.click("Play")
  tab.click("Chart")
  expect tab.texts(css(".charted")) == ["9", "2"]
  take_shot(tab, "10", "55")
  tab.click("Watch the maker")
  wait(6s)
  expect score(tab) == ["1 of 1", "1", "1"] and tab.is_visible("The maker's round")
  tab.click("Back to building")
  tab.click("Undo")
  expect my_fields(tab) == ["Copy: Par 2"] and losses(tab) == ["The par of 1 is lost."]
}

test "a round of 21 shots that scenery lets win is a best score but no par, until its Undo" {
  set_time_limit(120s)
  tab = open_copy()
  move_piece(tab, "The shed", 320, 240)
  play_shots(tab, after_taps(10, [shot(10, 55)]))
  tab.click("Remove")
  expect gains(tab) == ["This scenery lets your round win, in 21 shots."]
  expect not tab.is_visible("Copy link") and when_played(tab) == "7, 0, –"
  tab.click("Play")
  expect tab.has_text(css(".briefing"), "Your best is 21.")
  tab.click("Back to building")

  tab.click("Undo")
  expect losses(tab) == [] and gains(tab) == [] and when_played(tab) == "9, 21, –"
  tab.click("Play")
  expect not tab.has_text(css(".briefing"), "Your best")
}
