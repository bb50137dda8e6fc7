// How far east of its cell's center a particle is drawn.
fn offset(one: Particle, moment: F32) -> F32 {
  path_of(one, moment).0.x - geometry.center_of(one.cell).x
}

const eastward = Particle { cell: 60, heading: :east, speed: :fast }

test "a fast hop is shown over one tick, and a slow one over two" {
  expect [offset(eastward, 0), offset(eastward, 0.25), offset(eastward, 1)] == [-1, -0.75, 0]
  slow = Particle { ..eastward, speed: :slow }
  expect offset(Particle { ..slow, is_midway: true }, 0.5) == -0.75
  expect offset(slow, 0.5) == -0.25
}

test "a bounce goes halfway to the wall, and comes back" {
  bounced = Particle { ..eastward, has_bounced: true }
  expect [offset(bounced, 0), offset(bounced, 0.5), offset(bounced, 1)] == [0, -0.5, 0]
}
