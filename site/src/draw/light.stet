// The morning light that everything is seen by. It comes from a window at the top left.
import shading { Rgb, Vec2, Vec3, rgb, saturate, smoothstep, vec2, vec3 }

const toward_window = vec3(-0.5, -0.46, 0.73)
const daylight = rgb(0.8, 0.76, 0.7)
const room_light = rgb(0.4, 0.39, 0.41)

// How far a shadow falls for each unit of height.
pub const shadow_slant = vec2(0.68, 0.63)

// A glossy surface that climbs by `slope` for each unit of x and of y.
pub fn glossy(color: Rgb, slope: Vec2, gloss: F32) -> Rgb {
  normal = Vec3.of(slope * -1, 1).normalize_or_zero()
  mirrored = normal * (2 * normal.z) - vec3(0, 0, 1)
  alignment = saturate(mirrored.dot(toward_window))
  shine = smoothstep(0.93, 0.975, alignment) * 0.55 + alignment.powi(6) * 0.08
  color * (room_light + daylight * saturate(normal.dot(toward_window))) + daylight * (shine * gloss)
}

// How much of a pixel a shape covers, given the distance outside its edge.
pub fn cover(distance: F32, blur: F32) -> F32 { smoothstep(blur, -blur, distance) }

pub fn distance_to_line(at: Vec2, from: Vec2, to: Vec2) -> F32 {
  along = saturate((at - from).dot(to - from) / (to - from).length_squared())
  (at - from.mix(to, along)).length()
}
