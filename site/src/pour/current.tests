import shading { direction }

const no_spring = Spring { at: vec2(0, 0), area: 0 }

fn pushed_down() -> Current {
  var current = Current()
  current.push(vec2(0.2, 0), vec2(0, 0.01), distance => 1 / (1 + distance * distance * 16))
  current
}

test "a spring spreads the surface away from itself, and a drain draws it in" {
  var current = Current()
  current.step(Spring { at: vec2(0.2, 0), area: 0.01 })
  expect current.motion_at(vec2(0.4, 0)).velocity.x > 0.005
  expect current.motion_at(vec2(0, 0)).velocity.x < -0.005

  current.step(Spring { at: vec2(0.2, 0), area: -0.01 })
  expect current.motion_at(vec2(0.4, 0)).velocity.x < -0.005
}

test "a push carries the surface along, and it comes back up the sides" {
  var current = pushed_down()
  current.step(no_spring)
  expect (current.motion_at(vec2(0.2, 0)).velocity - vec2(0, 0.01)).length() < 0.001
  expect current.motion_at(vec2(-0.6, 0)).velocity.y < 0
  expect current.motion_at(vec2(0.8, 0)).velocity.y < 0
}

test "next to nothing flows toward the wall" {
  var current = pushed_down()
  current.step(Spring { at: vec2(0.2, -0.3), area: 0.01 })
  for k in 0..63 {
    outward = direction(F32(k) / 10)
    expect current.motion_at(outward * 0.995).velocity.dot(outward).abs() < 0.0002
  }
}

test "eddies outlast their push, and then die away" {
  var current = pushed_down()
  for _ in 0..5 { current.step(no_spring) }
  expect current.motion_at(vec2(0.2, 0)).velocity.y > 0.005

  for _ in 0..55 { current.step(no_spring) }
  expect current.motion_at(vec2(0.2, 0)).velocity.length() < 0.0001
}
