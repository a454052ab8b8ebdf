import test_tabs { BrowserTab, css, open_tab, wait }
import ./helpers { ball_place, line_up, notches, open_game, score, take_shot }

with test_tabs

const field = css(".field")
const tee = "translate(240,570)"

fn readings(tab: BrowserTab) -> List<Text> { tab.texts(css(".reading")) }

fn pull_by(tab: BrowserTab, across: F64, down: F64) {
  tab.point_at(field, 360.0, 360.0)
  tab.pointer_down()
  tab.point_at(field, 360.0 + across, 360.0 + down)
}

test "a pull aims the opposite way, and letting go shoots" {
  tab = open_game()
  pull_by(tab, -20.1, 114.2)
  expect readings(tab) == ["10.0°", "55%"] and ball_place(tab) == tee
  tab.pointer_up()
  wait(4s)
  expect notches(tab) == ["9"] and tab.texts(css(".tally")) == ["1/1"]
}

test "a click, a pull that's brought back, and one that's escaped from don't shoot" {
  tab = open_game()
  tab.click(field)
  pull_by(tab, 0.0, 100.0)
  tab.point_at(field, 363.0, 360.0)
  tab.pointer_up()
  pull_by(tab, 100.0, 0.0)
  expect tab.count(css(".elastic")) == 1
  tab.press("escape")
  tab.pointer_up()
  wait(1s)
  expect ball_place(tab) == tee and readings(tab) == ["10.0°", "45%"]
  expect tab.count(css(".elastic")) == 0
}

test "a second finger doesn't take over a pull, and a touch that's cut off doesn't shoot" {
  tab = open_game()
  tab.finger_down(field, 200.0, 200.0)
  tab.finger_move(field, 100.0, 200.0)
  tab.finger_down(field, 300.0, 300.0, finger: 2)
  tab.finger_move(field, 300.0, 400.0, finger: 2)
  tab.finger_up(finger: 2)
  expect readings(tab)[0] == "90.0°"
  tab.cancel_touch()
  wait(1s)
  expect ball_place(tab) == tee and tab.count(css(".elastic")) == 0
}

test "a hand that brushes the screen, and is rejected, doesn't drop the pull that's being made" {
  tab = open_game()
  pull_by(tab, -20.1, 114.2)
  tab.finger_down(field, 600.0, 600.0)
  tab.cancel_touch()
  tab.pointer_up()
  expect score(tab)[1] == "1"
}

type TouchEnding = stays | lifts | is_canceled

test "whatever another pointer does meanwhile, a pull is shot just as it was lined up" {
  (slides, ending) = (each(false, true), TouchEnding.all[each(0..3)])
  tab = open_game()
  pull_by(tab, -20.1, 114.2)
  tab.finger_down(field, 600.0, 600.0)
  if slides { tab.finger_move(field, 500.0, 600.0) }
  match ending {
    :stays => {}
    :lifts => tab.finger_up()
    :is_canceled => tab.cancel_touch()
  }

  expect readings(tab) == ["10.0°", "55%"] and score(tab)[1] == "0"
  tab.pointer_up()
  expect readings(tab) == ["10.0°", "55%"] and score(tab)[1] == "1"
}

test "the arrows aim, and Space then shoots, whichever button was used last" {
  tab = open_game()
  tab.click("1. First Light")
  for key in ["left", "shift+left", "shift+left", "shift+right", "up", "up", "down"] {
    tab.press(key)
  }

  expect readings(tab) == ["7.5°", "47%"]
  tab.press("space")
  wait(1s)
  expect ball_place(tab) != tee
}

test "a slider that has the focus keeps the arrows" {
  tab = open_game()
  tab.press_in("Power", "right")
  expect readings(tab) == ["10.0°", "46%"] and tab.is_focused("Power")
}

test "Space shoots when nothing has the focus, and from a slider" {
  tab = open_game()
  if each(false, true) { tab.focus("Power") }
  tab.press("space")
  wait(1s)
  expect ball_place(tab) != tee
}

test "a shot ends in the same place at any frame rate, and can't be struck again on its way" {
  tab = open_game()
  take_shot(tab, "30", "90")
  (place, turned) = (ball_place(tab), notches(tab))

  tab.click("Restart")
  tab.set_frame_rate(47)
  tab.click("Shoot")
  wait(500ms)
  line_up(tab, "-160", "100")
  tab.press("space")
  wait(4s)
  expect ball_place(tab) == place and notches(tab) == turned
}

test "aiming shows the ball's trail, and where the mirror and its beam would go" {
  tab = open_game()
  line_up(tab, "10", "55")
  expect tab.texts(css(".foreseen")) == ["9"] and notches(tab) == ["7"]
  expect tab.attribute(css(".ghost-beam.on-target"), "points") == "719,380 325,380 325,175"

  // Going 10° right of straight up, the ball is 15 paces from the mirror's middle line here.
  expect tab.attribute(css(".stop"), "transform") == "translate(272.9,382.9)"
  expect tab.count(css(".trail[points^='240,570 272.9,382.9 ']")) == 1

  line_up(tab, "10", "45")
  expect tab.texts(css(".foreseen")) == ["8"]
  expect tab.count(css(".ghost-beam")) == 1 and tab.count(css(".on-target")) == 0

  tab.click("Shoot")
  expect tab.count(css(".trail")) == 0
  wait(4s)
  expect notches(tab) == ["8"] and tab.count(css(".trail")) == 1
}

test "a pull that's let go while the ball rolls doesn't shoot, and one that's held until it stops does" {
  tab = open_game()
  take_shot(tab, "90", "5")
  tab.click("Shoot")
  pull_by(tab, -20.0, 0.0)
  tab.pointer_up()
  expect score(tab)[1] == "2"
  pull_by(tab, -20.0, 0.0)
  wait(1s)
  tab.pointer_up()
  expect score(tab)[1] == "3"
}

test "restarting drops a pull, and a won field takes none" {
  tab = open_game()
  pull_by(tab, 0.0, 100.0)
  tab.press("r")
  tab.pointer_up()
  expect score(tab)[1] == "0"

  take_shot(tab, "10", "55")
  pull_by(tab, 0.0, 100.0)
  expect tab.count(css(".elastic")) == 0
}

test "holding Space shoots once, and Shoot looks ready only while the ball is still" {
  tab = open_game()
  if each(false, true) { tab.focus("Power") }
  tab.key_down("space")
  expect tab.attribute(css("#shoot"), "aria-disabled") == "true"
  wait(4s)
  expect tab.attribute(css("#shoot"), "aria-disabled") != "true"
  tab.key_repeat("space")
  tab.key_up("space")
  expect score(tab)[1] == "1"
}

// A real browser presses a button when Space is let go, even if it went down somewhere else.
test "Space that's held through a winning shot doesn't skip the stars" {
  tab = open_game()
  line_up(tab, "10", "55")
  tab.key_down("space")
  wait(4s)
  tab.key_repeat("space")
  tab.key_up("space")
  expect tab.texts(css("#verdict")) == ["That took 1 shot, 1 under par."]
}

// All that the page says and where the field is, once Space has been down for a whole shot.
fn after_holding_space(focus: Str?, power: Str, repeats: Bool) -> (Text, F64) {
  tab = open_tab("/", browser: if repeats { "repeating" } else { "plain" })
  tab.set_frame_rate(10)
  tab.resize(683, 650)
  line_up(tab, "10", power)
  if focus is some(control) { tab.focus(control) } else { tab.click(field) }
  tab.key_down("space")
  for _ in 0..4 {
    wait(1s)
    if repeats { tab.key_repeat("space") }
  }

  tab.key_up("space")
  wait(4s)
  (tab.screen(), tab.bounding_box(field).y)
}

test "wherever the focus is, and whether or not the shot wins, Space's repeats change nothing" {
  set_time_limit(120s)
  focus: Str? = each(none, "Power", "Shoot")
  power = each("45", "55")
  expect after_holding_space(focus, power, true) == after_holding_space(focus, power, false)
}

test "a pull is dropped when the window loses the focus" {
  tab = open_game()
  pull_by(tab, 0.0, 100.0)
  expect tab.count(css(".elastic")) == 1
  tab.hide()
  tab.show()
  tab.pointer_up()
  expect tab.count(css(".elastic")) == 0 and score(tab)[1] == "0"
}

test "a right click doesn't shoot, and drops a pull that's begun" {
  tab = open_game()
  tab.right_click(field)
  expect tab.count(css(".elastic")) == 0
  pull_by(tab, 0.0, 100.0)
  tab.fire_event(field, "contextmenu")
  tab.pointer_up()
  expect score(tab)[1] == "0"
}
