test "ice warms to zero before it melts, and then melts away" {
  var ice = Ice()
  expect ice.degrees() == -10
  for _ in 0..80 { _ = ice.touch(:fast, 0) }
  expect (ice.degrees(), ice.percent_left()) == (0, 100)

  for _ in 0..599 { _ = ice.touch(:fast, 0) }
  expect ice.percent_left() == 1 and not ice.is_gone()
  expect ice.touch(:fast, 0) == :slow and ice.is_gone()
  expect ice.touch(:fast, 0) == :fast and ice.touch(:slow, 0) == :slow
}

test "slow particles cool the ice, but don't bring back what has melted" {
  var ice = Ice()
  for _ in 0..230 { _ = ice.absorb() }
  for _ in 0..1000 { _ = ice.touch(:slow, 0) }
  expect (ice.degrees(), ice.percent_left()) == (-25, 75)
}
