fn impact(count: Int, place: Vec2, drift: Vec2) -> Impact {
  var total = Impact()
  for _ in 0..count { total.add(place, drift) }
  total
}

// A straight row of three specks, across the middle of the cup.
fn with_row() -> Surface {
  var surface = Surface()
  for k in -1..=1 { surface.add_foam(vec2(F32(k) * 0.4, 0)) }
  surface
}

test "floating milk pushes a row of earlier foam into a curve" {
  var surface = with_row()
  for _ in 0..40 {
    surface.step(impact(low_flow, vec2(0, -0.15), Vec2.zero()), Impact())
  }

  (left, middle, right) = (surface.foam[0].at(), surface.foam[1].at(), surface.foam[2].at())
  expect middle.y > left.y + 0.1 and middle.y > right.y + 0.1
  expect left.x < -0.45 and right.x > 0.45
}

test "a plunging stream drags the surface after it" {
  way = F32(each(-1, 1))
  var surface = with_row()
  stride = vec2(0, 0.02 * way)
  for k in -25..25 {
    surface.step(Impact(), impact(high_flow, stride * F32(k), stride))
  }

  expect surface.foam[1].at().y * way > 0.15
  expect surface.foam[0].at().y.abs() < 0.08
}

test "foam is deep where the specks are, and nowhere else" {
  var surface = Surface()
  spacing = sqrt(speck_area)
  for k in 0..400 {
    surface.add_foam(vec2(F32(k % 20), F32(k / 20)) * spacing + vec2(0.3, 0))
  }

  surface.step(impact(1, Vec2.zero(), Vec2.zero()), Impact())
  expect 90 < surface.depth_at(vec2(0.42, 0.12)) < 110
  expect surface.depth_at(vec2(0.12, 0.42)) == 0
}

test "the surface comes to rest a second after the last landing" {
  var surface = with_row()
  surface.step(impact(low_flow, vec2(0, -0.15), Vec2.zero()), Impact())
  expect not surface.is_still()

  for _ in 0..59 { surface.step(Impact(), Impact()) }
  settled = surface.foam
  surface.step(Impact(), Impact())
  expect surface.is_still() and surface.foam == settled
}
