import test_tabs { css, open_tab }

with test_tabs

test "the first level's mirror is drawn on notch 7, and its beam misses the tower" {
  tab = open_tab("/")
  expect tab.attribute(css(".arms"), "transform") == "rotate(105)"
  expect tab.texts(css(".current")) == ["7"]
  expect tab.texts(css(".tally")) == ["0/1"] and tab.count(css(".credited")) == 0

  // The beam meets the glass 11.6 paces before the pivot, and leaves 30° above level.
  expect tab.attribute(css("polyline.core"), "points") == "719,380 332,380 0.3,188.5"
}

test "at noon, only the third beam starts on the tower" {
  tab = open_tab("/")
  tab.click("5. High Noon")
  expect tab.texts(css(".current")) == ["8", "5", "7", "3"]
  expect tab.texts(css(".credited")) == ["3"] and tab.texts(css(".tally")) == ["1/4"]
}
