// The coffee and its foam. Each speck adds a soft dab to a map, and the map is then colored, so
// that specks which touch run together into one smooth shape.
import gpu
import graphics { Fragment, RenderPass, Texture }
import math { pi }
import shading {
  Quad, Rgb, Rgba, Vec2, floor, fract, log2, noise, rgb, rgba, saturate, smoothstep, vec2,
}
import ../pour/cup { Cup }
import ../pour/speck { Speck }
import ../pour/surface { speck_area }
import ./light { glossy, shadow_slant }
import ./plume

pub const milk = rgb(0.95, 0.9, 0.8)
const dark_crema = rgb(0.115, 0.03, 0.007)
const golden_crema = rgb(0.43, 0.17, 0.04)
const caramel = rgb(0.7, 0.4, 0.16)

const foam_radius: F32 = 0.04
const fleck_radius: F32 = 0.028

// This makes the dabs of an unbroken layer add up to 1.0.
const foam_weight: F32 = 3 * speck_area / (pi * foam_radius * foam_radius)

// The map's red is the depth of foam, its green is its stains and the flecks, and its blue is the
// milk that shows through from below.
pub fn add_dabs(edit pass: RenderPass, cup: Cup) {
  scale = cup.surface_radius()
  add_specks(edit pass, cup.surface.foam, foam_radius, scale, rgba(foam_weight, 0, 0, 0))
  add_specks(edit pass, cup.surface.flecks, fleck_radius, scale, rgba(0, 0.5, 0, 0))
  pass.draw_quads(
    gpu.Buffer.of(cup.sinking),
    :sum,
    drop => Quad.square(plume.place(drop), 0.025 + 0.11 * plume.mixed(drop)),
    (pixel, drop) => rgba(0, 0, dab(pixel) * 0.06 * (1 - plume.mixed(drop)).powi(3), 0),
  )
}

fn add_specks(edit pass: RenderPass, specks: [Speck], radius: F32, scale: F32, ink: Rgba) {
  pass.draw_quads(
    gpu.Buffer.of(specks),
    :sum,
    speck => Quad {
      center: speck.at() * scale,
      across: speck.grain() * (radius * scale * speck.elongation()),
      down: speck.grain().perpendicular() * (radius * scale / speck.elongation()),
    },
    (pixel, speck) => (ink + rgba(0, ink.r * speck.stain, 0, 0)) * dab(pixel),
  )
}

// A bump that's 1.0 in the middle of a quad, and fades to nothing at its edge.
pub fn dab(pixel: Fragment) -> F32 { saturate(1 - (pixel.uv * 2 - 1).length_squared()).powi(2) }

pub fn color_at(pixel: Fragment, map: Texture, radius: F32, fullness: F32, blur: F32) -> Rgb {
  at = pixel.position_2d()
  here = map.sample(pixel.uv)
  nearby_foam = saturate(map.sample(pixel.uv, max(log2(0.05 / blur), 0)).r)
  from_wall = radius - at.length()

  // Crema is darkest where it's squeezed against the foam or the wall, and pales as milk mixes in.
  squeeze = smoothstep(0, 0.6, nearby_foam) * 0.38 + smoothstep(0.14, 0, from_wall) * 0.4
  tone = 0.62 + fullness * 0.3 + noise(at * 3.5) * 0.2 - here.g * 0.24 - squeeze
  stain = 0.26 * saturate(here.g / max(here.r, 1)) + 0.3 * smoothstep(1, 0.6, nearby_foam)
  color = dark_crema
    .mix(golden_crema, max(tone, 0))
    .mix(caramel, here.b / (0.8 + here.b))
    .mix(caramel, smoothstep(0.08, 0.5, here.r))
    .mix(milk, smoothstep(0.3, 1, here.r) * (1 - stain))

  meniscus = at.normalize_or_zero() * (smoothstep(0.035, 0, from_wall) * 0.5)
  slope = foam_slope(map, pixel.uv, blur) + meniscus + bubbles(at / radius, from_wall)
  rim_shadow = smoothstep(0.9, 1.06, (at - shadow_slant * (0.05 + (1 - radius) * 1.5)).length())
  glossy(color * (0.98 + 0.04 * noise(at * 150)), slope, 0.45) * (1 - rim_shadow * 0.4)
}

// Foam stands a little proud of the crema.
fn foam_slope(map: Texture, uv: Vec2, blur: F32) -> Vec2 {
  level = max(log2(0.02 / blur), 0)
  right = vec2(0.015 / blur / F32(map.width), 0)
  down = vec2(0, 0.015 / blur / F32(map.height))
  vec2(
    saturate(map.sample(uv + right, level).r) - saturate(map.sample(uv - right, level).r),
    saturate(map.sample(uv + down, level).r) - saturate(map.sample(uv - down, level).r),
  ) * 0.13
}

// The slope of the tiny bubbles, most of which gather by the wall. A square holds one at most.
fn bubbles(at: Vec2, from_wall: F32) -> Vec2 {
  square = (at * 30).map(floor)
  center = vec2(noise(square + 100), noise(square + 200)) * 0.4 + 0.3
  size = 0.12 + 0.18 * noise(square + 300)
  off = ((at * 30).map(fract) - center) / size
  is_here = noise(square) < 0.012 + smoothstep(0.09, 0.01, from_wall) * 0.4
  if is_here { off * (-0.9 * smoothstep(1.1, 0.8, off.length())) } else { Vec2.zero() }
}
