// What a rule lets through, in the order: fast out, fast in, slow out, slow in.
fn verdicts(rule: Rule) -> List<Bool> {
  var demon = Demon { rule }
  [
    demon.decide(:fast, :outward),
    demon.decide(:fast, :inward),
    demon.decide(:slow, :outward),
    demon.decide(:slow, :inward),
  ]
}

test "each rule does what its title says" {
  expect verdicts(:sort) == [true, false, false, true]
  expect verdicts(:vent) == [true, false, false, false]
  expect verdicts(:chill) == [false, false, false, true]
  expect verdicts(:sieve) == [false, false, true, true]
  expect verdicts(:pump) == [true, false, true, false]
}

test "a demon keeps its orders through a wipe" (rule: Rule, wipes_when_full: Bool) {
  var demon = Demon()
  demon.instruct(Orders { rule, wipes_when_full })
  _ = demon.decide(:fast, :outward)
  demon.wipe()
  expect (demon.rule, demon.wipes_when_full) == (rule, wipes_when_full)
}

test "a demon sorts 48 particles, and then none until its tape is wiped" {
  var demon = Demon()
  for _ in 0..48 { expect not demon.decide(:fast, :inward) }
  expect demon.decide(:fast, :inward)
  expect demon.decisions == 48

  demon.wipe()
  expect not demon.decide(:fast, :inward)
  expect demon.tape == [Square { speed: :fast, was_admitted: false }]
}

test "a demon counts the fast particles that pass its door, awake or asleep" {
  var demon = Demon { rule: :pump }
  for way in [Way.outward, :inward, :outward] {
    for speed in Speed.all { _ = demon.decide(speed, way) }
  }

  expect (demon.decisions, demon.carried) == (6, 2)

  while not demon.is_full() { _ = demon.decide(:slow, :inward) }
  for way in [Way.inward, :inward, :outward, :inward, :inward] {
    for speed in Speed.all { _ = demon.decide(speed, way) }
  }

  demon.wipe()
  expect (demon.decisions, demon.carried) == (48, -1)
}
