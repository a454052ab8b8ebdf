import test_tabs { css, role, wait }
import ./helpers { open_game, score, take_shot }

with test_tabs

test "the chart marks each mirror's right notch, and doesn't give the next level away" {
  tab = open_game()
  tab.click("2. Two to Turn")
  expect tab.count(css(".charted")) == 0
  tab.click("Chart")
  expect tab.texts(css(".charted")) == ["10", "8"]
  expect ["150", "120"].all(
    degrees => tab.count(css(".chart-line[transform='rotate({degrees})']")) == 1
  )
  tab.click("3. Behind the Hedge")
  expect tab.count(css(".charted")) == 0
  tab.press("c")
  expect tab.texts(css(".charted")) == ["8", "5"]
  tab.press("c")
  expect tab.count(css(".charted")) == 0
}

test "a new player is told how to shoot, until they've shot or have ever won" {
  tab = open_game()
  expect tab.count(css(".coach")) == 1
  take_shot(tab, "10", "55")
  expect tab.count(css(".coach")) == 0
  tab.reload()
  expect tab.count(css(".coach")) == 0
}

test "the game's keys do nothing while the help is open" {
  tab = open_game()
  tab.click("How to play")
  expect tab.is_visible(role(:dialog))
  tab.press("up")
  tab.press("space")
  tab.press("escape")
  wait(1s)
  expect not tab.is_visible(role(:dialog))
  expect score(tab)[1] == "0" and tab.value("Power") == "45"
}
