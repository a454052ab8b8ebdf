import ./compass { at }

expect Blow { lever: 50, force: 129 }.clicks() == 0
expect Blow { lever: 50, force: 130 }.clicks() == 1
expect Blow { lever: -25, force: 600 }.clicks() == -2
expect Blow { lever: -25, force: -800 }.clicks() == 3
expect Blow { lever: 50, force: 1000 }.clicks() == 4

test "the hub takes even the hardest blow, and just outside it the mirror gives" {
  expect Blow { lever: 10, force: 30_000 }.clicks() == 0
  expect Blow { lever: 11, force: 600 }.clicks() == 1
}

fn notches_passed(start: Notch, blow: Blow) -> List<Int> {
  var mirror = Mirror(at(0, 0), start), passed = List<Int>()
  mirror.strike(blow)
  while mirror.is_turning() {
    mirror.click()
    passed.push(mirror.notch)
  }

  passed
}

test "a mirror clicks through each notch in turn, and 1 comes after 12" {
  expect notches_passed(11, Blow { lever: 50, force: 400 }) == [12, 1, 2]
  expect notches_passed(2, Blow { lever: -50, force: 400 }) == [1, 12, 11]
}
