// The wooden counter, the saucer and the empty cup, seen from above. `blur` is a pixel's width.
import shading { Rgb, Vec2, abs, clamp, floor, fract, noise, rgb, sin, smoothstep, vec2 }
import ./light { cover, glossy, shadow_slant }

pub const porcelain = rgb(0.86, 0.84, 0.8)
pub const cup_radius: F32 = 1.085
const saucer_radius: F32 = 1.45
const handle_heading = vec2(0.82, 0.572)

pub fn ground(at: Vec2, glaze: Rgb, blur: F32) -> Rgb {
  on_saucer = cover(at.length() - saucer_radius, blur)
  saucer_shadow = cover((at - shadow_slant * 0.08).length() - saucer_radius, 0.09)
  (counter(at) * (1 - saucer_shadow * 0.72)).mix(saucer(at, glaze), on_saucer)
}

pub fn cup_over(beneath: Rgb, at: Vec2, glaze: Rgb, blur: F32) -> Rgb {
  cup_shadow = cover((at - shadow_slant * 0.24).length() - 1.04, 0.16)
  handle_shadow = cover(off_handle(at - shadow_slant * 0.16).length() - 0.12, 0.09)
  nook = smoothstep(1.22, 1.04, at.length())
  shaded = beneath * ((1 - max(cup_shadow, handle_shadow) * 0.6) * (1 - nook * 0.45))

  shaded
    .mix(handle(at, glaze), cover(off_handle(at).length() - 0.1, blur))
    .mix(cup(at, glaze), cover(at.length() - cup_radius, blur))
}

fn counter(at: Vec2) -> Rgb {
  across = at.y / 0.95 + 0.3
  plank = floor(across)
  along = at.x + plank * 7.3
  waver = noise(vec2(along * 0.45, at.y * 1.7))
  rings = sin(at.y * 46 + waver * 26) * 0.5 + 0.5
  fibers = noise(vec2(along * 3, at.y * 110 + waver * 40))
  tone = 0.2 * rings + 0.35 * fibers + 0.45 * noise(vec2(along * 0.3, plank * 3))
  seam = smoothstep(0.488, 0.499, abs(fract(across) - 0.5))
  sunshine = 0.6 + 0.75 * smoothstep(3.6, 0.2, (at + 1.2).length())
  rgb(0.07, 0.032, 0.016).mix(rgb(0.25, 0.125, 0.058), tone) * (sunshine * (1 - seam * 0.7))
}

// The glaze pools in the dish, and wears thin along the lip.
fn saucer(at: Vec2, glaze: Rgb) -> Rgb {
  radius = at.length()
  lip = smoothstep(saucer_radius - 0.06, saucer_radius, radius)
  slope = smoothstep(1.05, 1.4, radius) * 0.42 - lip * 1.9 + sin(radius * 90) * 0.008
  mottled = glaze * (0.88 + 0.16 * noise(at * 7) + 0.08 * noise(at * 70))
  glossy(mottled.mix(porcelain, lip * 0.35), at.normalize_or_zero() * slope, 0.6)
}

// The way from the handle's spine to a place.
fn off_handle(at: Vec2) -> Vec2 { at - handle_heading * clamp(at.dot(handle_heading), 1, 1.5) }

fn handle(at: Vec2, glaze: Rgb) -> Rgb {
  off = off_handle(at)
  glossy(glaze, off * (-3 - 140 * off.length()), 1)
    * (0.55 + 0.55 * smoothstep(1.06, 1.24, at.length()))
}

fn cup(at: Vec2, glaze: Rgb) -> Rgb {
  radius = at.length()
  slope = clamp((1.042 - radius) * 30, -1.6, 0.85)
  glossy(porcelain.mix(glaze, smoothstep(1.064, 1.074, radius)), at.normalize_or_zero() * slope, 1)
}
