import test_tabs { css, wait }
import ./helpers { ball_place, line_up, notches, open_game, score, take_shot }

with test_tabs

test "the score, the routes and the commentary follow a round" {
  tab = open_game()
  expect score(tab) == ["0 of 1", "0", "2"] and tab.texts(css(".route")) == ["A → fence"]
  expect tab.texts(css(".commentary dd")) == ["–", "A turns 1 click clockwise."]

  take_shot(tab, "10", "45")
  expect score(tab) == ["0 of 1", "1", "2"]
  expect tab.texts(css(".last-shot")) == ["A turns 1 click clockwise."]

  tab.click("Undo")
  take_shot(tab, "10", "55")
  expect score(tab) == ["1 of 1", "1", "2"] and tab.texts(css(".home .route")) == ["A → tower"]
}

test "a full-strength shot at the pivot leaves the mirror where it was" {
  tab = open_game()
  line_up(tab, "23.5", "100")
  expect tab.texts(css(".this-aim")) == ["A is hit on its pivot, and holds."]
  tab.click("Shoot")
  wait(600ms)
  expect notches(tab) == ["7"] and tab.texts(css(".last-shot")) == ["Rolling…"]
}

test "a shot at the pivot of noon's one good mirror leaves its beam on the tower" {
  tab = open_game()
  tab.click("5. High Noon")
  line_up(tab, "-123", "100")
  expect tab.texts(css(".this-aim")) == ["C is hit on its pivot, and holds."]
  expect tab.count(css(".ghost-mirror")) == 0 and tab.count(css(".ghost-beam")) == 0
  take_shot(tab, "-123", "100")
  expect notches(tab) == ["8", "5", "7", "3"] and score(tab)[0] == "1 of 4"
}

test "a ball that lands against the brass is foreseen and reported as a blow at the pivot" {
  (title, degrees, words, held) = each(
    ("1. First Light", "26.5", "A is hit on its pivot, and holds.", "7"),
    ("1. First Light", "20", "A is hit on its pivot, and holds.", "7"),
    ("1. First Light", "23", "A is hit on its pivot, and holds.", "7"),
    ("2. Two to Turn", "77.5", "B is hit on its pivot, and holds.", "12 11"),
  )
  tab = open_game()
  tab.click(title)
  line_up(tab, degrees, "100")
  expect tab.texts(css(".this-aim")) == [words] and tab.count(css(".ghost-mirror")) == 0
  take_shot(tab, degrees, "100")
  expect notches(tab).join(" ") == held and tab.texts(css(".last-shot")) == [words]
}

test "a ball that lands clear of the brass turns the mirror, even if it was heading for the pivot" {
  (title, degrees, words, notch) = each(
    ("1. First Light", "29", "A turns 2 clicks counterclockwise.", "5"),
    ("2. Two to Turn", "-27", "A turns 1 click clockwise.", "1"),
  )
  tab = open_game()
  tab.click(title)
  line_up(tab, degrees, "100")
  expect tab.texts(css(".this-aim")) == [words] and tab.texts(css(".foreseen")) == [notch]
  expect tab.count(css(".ghost-mirror")) == 1
  take_shot(tab, degrees, "100")
  expect notches(tab)[0] == notch and tab.texts(css(".last-shot")) == [words]
}

test "a full-strength shot at a mirror's end isn't said to be too light" {
  tab = open_game()
  tab.click("4. Pass It On")
  line_up(tab, "30", "100")
  expect tab.texts(css(".this-aim")) == ["B is hit end on, and holds."]
  take_shot(tab, "30", "100")
  expect tab.texts(css(".last-shot")) == ["B is hit end on, and holds."]
}

test "a beam is retraced at every click of a turning mirror" {
  tab = open_game()
  tab.set_frame_rate(60)
  line_up(tab, "10", "100")
  tab.click("Shoot")
  var seen = List<Text>()
  for _ in 0..50 {
    now = "{notches(tab)[0]}: {score(tab)[0]}"
    if seen.last() != now { seen.push(now) }
    wait(16ms)
  }

  expect seen == ["7: 0 of 1", "8: 0 of 1", "9: 1 of 1", "10: 0 of 1", "11: 0 of 1"]
}

test "Undo takes back one shot at a time, even one that's still rolling" {
  tab = open_game()
  expect tab.is_disabled("Undo")
  take_shot(tab, "10", "45")
  lie = ball_place(tab)
  line_up(tab, "90", "100")
  tab.click("Shoot")
  wait(500ms)
  tab.click("Undo")
  wait(1s)
  expect ball_place(tab) == lie and notches(tab) == ["8"] and score(tab)[1] == "1"

  tab.press("z")
  tab.press("z")
  expect ball_place(tab) == "translate(240,570)" and notches(tab) == ["7"] and score(tab)[1] == "0"
}

test "leaving a level in the middle of a shot carries nothing over" {
  tab = open_game()
  tab.click("Shoot")
  wait(300ms)
  tab.click("2. Two to Turn")
  tab.press("z")
  wait(2s)
  expect notches(tab) == ["12", "11"] and ball_place(tab) == "translate(270,600)"
  expect score(tab) == ["0 of 2", "0", "3"] and tab.texts(css(".last-shot")) == ["–"]
}

test "Restart puts the level back as it began" {
  tab = open_game()
  take_shot(tab, "10", "45")
  tab.click("Restart")
  expect notches(tab) == ["7"] and score(tab)[1] == "0" and tab.is_disabled("Undo")
}

test "an aim is only said to miss every mirror if it's followed until the ball stops" {
  tab = open_game()
  line_up(tab, "90", "10")
  expect tab.texts(css(".this-aim")) == ["No mirror is struck."]
  tab.click("3. Behind the Hedge")
  line_up(tab, "0", "100")
  expect tab.texts(css(".this-aim")) == ["No mirror in three bounces."]
}
