import test_tabs { wait }
import ./helpers { line_up, open_game, score }

with test_tabs

test "turning the sound off is remembered" {
  tab = open_game()
  tab.click("Turn sound off")
  tab.reload()
  expect tab.is_visible("Turn sound on")
  tab.press("m")
  expect tab.is_visible("Turn sound off")
}

// The touch moves this test to Chromium, which has real audio.
test "a real browser accepts every sound of a winning shot" {
  tab = open_game()
  line_up(tab, "10", "55")
  tab.finger_down("Shoot", 10.0, 10.0)
  tab.finger_up()
  wait(4s)
  expect score(tab)[0] == "1 of 1" and tab.browser_messages().is_empty()
}
