import ./compass { at }

expect Blow.on_glass(50, 129).clicks() == 0
expect Blow.on_glass(50, 130).clicks() == 1
expect Blow.on_glass(-25, 600).clicks() == -2
expect Blow.on_glass(-25, -800).clicks() == 3
expect Blow.on_glass(50, 1000).clicks() == 4

test "the hub takes any blow, and just clear of it the mirror gives" {
  expect Blow.on_pivot.clicks() == 0
  expect Blow.on_glass(18, 600).clicks() == 1
}

fn notches_passed(start: Notch, blow: Blow) -> List<Int> {
  var mirror = Mirror(at(0, 0), start), passed = List<Int>()
  mirror.strike(blow)
  while mirror.is_turning() {
    mirror.click()
    passed.push(mirror.notch)
  }

  passed
}

test "a mirror clicks through each notch in turn, and 1 comes after 12" {
  expect notches_passed(11, Blow.on_glass(50, 400)) == [12, 1, 2]
  expect notches_passed(2, Blow.on_glass(-50, 400)) == [1, 12, 11]
}
