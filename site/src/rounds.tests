import test_tabs { BrowserTab, becomes_true, css, wait }
import ./helpers {
  ball_place, line_up, notches, open_game, play_record, score, stars_in_day, take_shot,
}

with test_tabs

// The notches, the beams on the tower and the shots.
fn standing(tab: BrowserTab) -> Text {
  "{notches(tab).join(" ")}, {score(tab)[0]}, {score(tab)[1]}"
}

fn marked_title(tab: BrowserTab) -> Text? {
  tab.attribute(css("nav [aria-current='true']"), "aria-label")
}

fn begin_last_light(tab: BrowserTab) {
  tab.click("9. Last Light")
  take_shot(tab, "33", "100")
  take_shot(tab, "-91", "95")
}

fn begin_high_noon(tab: BrowserTab) {
  tab.click("5. High Noon")
  take_shot(tab, "61", "95")
}

fn standing_at(tab: BrowserTab, title: Str) -> Text {
  tab.click(title)
  standing(tab)
}

const last_light_begun = "8 11 2 5 1, 3 of 4, 2"
const last_light_tee = "11 1 11 5 1, 0 of 4, 0"
const high_noon_begun = "8 2 7 3, 2 of 4, 1"
const high_noon_tee = "8 5 7 3, 1 of 4, 0"

test "a round outlasts a reload and a click on its number, and Undo goes back to the tee" {
  tab = open_game()
  begin_last_light(tab)
  lie = ball_place(tab)
  tab.reload()
  expect marked_title(tab) == "9. Last Light"
  expect standing(tab) == last_light_begun and ball_place(tab) == lie
  expect tab.count(css(".ripple")) == 0
  expect standing_at(tab, "9. Last Light") == last_light_begun and ball_place(tab) == lie

  for after_undo in ["11 11 2 5 1, 2 of 4, 1", last_light_tee] {
    tab.click("Undo")
    expect standing(tab) == after_undo
    tab.reload()
    expect standing_at(tab, "9. Last Light") == after_undo
  }
}

test "each level keeps its own round, until it's won" {
  tab = open_game()
  begin_last_light(tab)
  begin_high_noon(tab)
  tab.click("9. Last Light")
  take_shot(tab, "112", "40")
  take_shot(tab, "171", "70")
  expect tab.texts(css("#verdict")) == ["That took 4 shots, 3 under par."]
  expect standing_at(tab, "5. High Noon") == high_noon_begun
  expect standing_at(tab, "9. Last Light") == last_light_tee
  expect tab.count(css("#stars-8 .earned")) == 3 and stars_in_day(tab) == 3
}

test "Restart and R end that level's round for good, even while a shot rolls" {
  set_time_limit(120s)
  tab = open_game()
  begin_last_light(tab)
  begin_high_noon(tab)
  if each(false, true) { tab.click("Shoot") }
  if each(false, true) { tab.click("Restart") } else { tab.press("r") }
  tab.reload()
  expect marked_title(tab) == "1. First Light"
  expect standing_at(tab, "5. High Noon") == high_noon_tee
  expect standing_at(tab, "9. Last Light") == last_light_begun
}

test "a winning shot that's still rolling isn't kept, and earns nothing" {
  tab = open_game()
  line_up(tab, "10", "55")
  tab.click("Shoot")
  wait(900ms)
  expect score(tab)[0] == "1 of 1"
  if each(false, true) {
    tab.reload()
  } else {
    tab.click("2. Two to Turn")
    tab.click("1. First Light")
  }

  wait(4s)
  expect standing(tab) == "7, 0 of 1, 0" and ball_place(tab) == "translate(240,570)"
  expect stars_in_day(tab) == 0
}

test "a round that's left in the middle of a shot comes back as it was before that shot" {
  tab = open_game()
  begin_last_light(tab)
  lie = ball_place(tab)
  line_up(tab, "112", "40")
  tab.click("Shoot")
  wait(500ms)
  if each(false, true) { tab.reload() } else { tab.click("5. High Noon") }
  expect standing_at(tab, "9. Last Light") == last_light_begun and ball_place(tab) == lie
}

test "a click on the open level's number lets a shot roll on, and starts a won level afresh" {
  tab = open_game()
  line_up(tab, "10", "55")
  tab.click("Shoot")
  wait(300ms)
  tab.click("1. First Light")
  wait(4s)
  expect standing(tab) == "9, 1 of 1, 1" and stars_in_day(tab) == 3
  expect standing_at(tab, "1. First Light") == "7, 0 of 1, 0"
}

test "a win that's taken back leaves a round to keep, and its stars" {
  tab = open_game()
  tab.click("2. Two to Turn")
  play_record(tab, levels[1])
  tab.press("z")
  before = standing(tab)
  tab.reload()
  expect standing_at(tab, "2. Two to Turn") == before and score(tab)[1] == "1"
  expect stars_in_day(tab) == 3
}

test "the keeper's round isn't kept" {
  tab = open_game()
  tab.click("2. Two to Turn")
  play_record(tab, levels[1])
  tab.click("Watch the keeper")

  // The verdict tells of a shot once it has stopped.
  expect becomes_true(6s, () => tab.has_text(css("#verdict"), "turns")) and score(tab)[1] == "1"
  if each(false, true) { tab.reload() }
  expect standing_at(tab, "2. Two to Turn") == "12 11, 0 of 2, 0" and tab.is_visible("Shoot")
}

test "a damaged round is dropped, and costs no stars and no other round" {
  set_time_limit(120s)
  tab = open_game()
  play_record(tab, levels[0])
  begin_high_noon(tab)
  begin_last_light(tab)
  (other, own) =
    (tab.stored(:local, key_of(:level(4))) else "", tab.stored(:local, key_of(:level(8))) else "")
  for damaged in [
    "",
    "[",
    "null",
    `{}`,
    "[".repeat(100_000),
    other,
    own.replace(`"bearing":66`, `"bearing":67`),
    own.replace(`"power":100`, `"power":101`),
  ] {
    tab.store(:local, key_of(:level(8)), damaged)
    tab.reload()
    expect standing_at(tab, "9. Last Light") == last_light_tee and stars_in_day(tab) == 3
    expect standing_at(tab, "5. High Noon") == high_noon_begun
  }
}

test "damaged stars cost no round" {
  tab = open_game()
  begin_high_noon(tab)
  tab.store(:local, "progress", "[")
  tab.reload()
  expect standing_at(tab, "5. High Noon") == high_noon_begun
}

test "two tabs that shoot at the same time on different levels keep both rounds" {
  (first, second) = (open_game(), open_game())
  first.click("9. Last Light")
  take_shot(first, "33", "100")
  line_up(first, "-91", "95")
  second.click("5. High Noon")
  line_up(second, "61", "95")
  first.click("Shoot")
  second.click("Shoot")
  wait(4s)
  expect standing_at(first, "5. High Noon") == high_noon_begun
  expect standing_at(second, "9. Last Light") == last_light_begun
}

test "on one level the later change stands, whatever else the other tab does" {
  (first, second) = (open_game(), open_game())
  second.click("5. High Noon")
  first.click("5. High Noon")
  take_shot(first, "90", "5")
  take_shot(second, "61", "95")
  first.click("5. High Noon")
  first.click("1. First Light")
  expect standing_at(first, "5. High Noon") == high_noon_begun

  first.press("r")
  second.reload()
  expect standing_at(second, "5. High Noon") == high_noon_tee

  // On the tee there's nothing to undo, so that's no change.
  take_shot(second, "61", "95")
  first.press("z")
  first.reload()
  expect standing_at(first, "5. High Noon") == high_noon_begun
}

test "watching the keeper leaves another tab's round alone" {
  (first, second) = (open_game(), open_game())
  play_record(first, levels[0])
  take_shot(second, "10", "45")
  first.click("Watch the keeper")
  wait(6s)
  first.press("z")
  expect standing_at(first, "1. First Light") == "8, 0 of 1, 1"
}

test "a round that can't be stored says so, lasts the visit, and isn't replaced by an older one" {
  tab = open_game()
  tab.click("9. Last Light")
  take_shot(tab, "33", "100")
  expect tab.count(css(".unsaved")) == 0
  tab.set_storage_full(true)
  take_shot(tab, "-91", "95")
  tab.click("5. High Noon")
  expect tab.count(css(".unsaved")) == 0
  expect standing_at(tab, "9. Last Light") == last_light_begun and tab.count(css(".unsaved")) == 1

  if each(false, true) { tab.reload() } else { tab.click("Restart") }
  tab.click("5. High Noon")
  expect standing_at(tab, "9. Last Light") == last_light_tee and tab.count(css(".unsaved")) == 0
}

test "the page opens on the last open level if that has a round, or else the first that isn't won" {
  set_time_limit(120s)
  (last_open, opened, round) = each(
    ("5. High Noon", "5. High Noon", high_noon_begun),
    ("6. Siesta", "1. First Light", "8, 0 of 1, 1"),
  )
  var tab = open_game()
  take_shot(tab, "10", "45")
  begin_high_noon(tab)
  begin_last_light(tab)
  tab.click(last_open)
  if each(false, true) {
    tab.reload()
  } else {
    tab.close()
    tab = open_game()
  }

  expect marked_title(tab) == opened and standing(tab) == round
}

test "a damaged round, or a damaged note of the last open level, opens the page as usual" {
  tab = open_game()
  play_record(tab, levels[0])
  begin_high_noon(tab)
  key = each(key_of(:level(4)), last_open_key)
  tab.store(:local, key, "[")
  tab.close()
  expect marked_title(open_game()) == "2. Two to Turn"
}

test "each tab reloads on its own level, and a new one opens where the last shot was taken" {
  (first, second) = (open_game(), open_game())
  first.click("9. Last Light")
  begin_high_noon(second)
  take_shot(first, "33", "100")
  expect marked_title(open_game()) == "9. Last Light"
  second.reload()
  first.reload()
  expect marked_title(first) == "9. Last Light" and marked_title(second) == "5. High Noon"
}
