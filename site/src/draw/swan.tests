test "the swan's head sinks as it melts, and it gets thinner" {
  heads = [F32(1), 0.6, 0.3, 0.01].map(left => posed_spine(left)[head_joint])
  for k in 1..heads.size {
    expect heads[k].at.y > heads[k - 1].at.y + 0.5 and heads[k].radius < heads[k - 1].radius
  }
}
