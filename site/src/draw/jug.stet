// The steel pitcher and its stream, seen from above. The view leans a little, so the higher the
// pitcher is, the farther up the screen it's drawn, and the longer its stream looks.
import gpu
import graphics { RenderPass }
import shading {
  Quad, Rgb, Rgba, Vec2, abs, direction, mix, noise, random, rgb, sin, smoothstep, vec2,
}
import ../pour/cup { Cup }
import ../pour/ledger { full_pitcher }
import ../pour/pitcher { Drop, lift }
import ./latte { dab, milk }
import ./light { cover, distance_to_line, shadow_slant }

const shade = rgb(0.02, 0.008, 0.002)

// The shapes below are measured from the tip of the spout.
const mouth = vec2(0, -0.57)
const mouth_radius: F32 = 0.35

// `tip` is where the spout is drawn. The last three fields go from 0.0 to 1.0.
data Pose { tip: Vec2, turn: F32, lift: F32, tilt: F32, milk_left: F32 }

fn pose_of(cup: Cup) -> Pose {
  held = cup.pitcher
  Pose {
    tip: held.aim - vec2(0, 0.1 + 0.42 * lift(held.height)),
    turn: held.aim.x * 0.1 - held.velocity.x * 0.6,
    lift: lift(held.height),
    tilt: held.tilt,
    milk_left: F32(cup.ledger.in_pitcher) / F32(full_pitcher),
  }
}

pub fn draw(edit pass: RenderPass, cup: Cup, blur: F32) {
  pose = pose_of(cup)
  drops = gpu.Buffer.of(cup.falling)
  cast = shadow_slant * (0.1 + 0.3 * pose.lift) + vec2(0, 0.16 * pose.lift)
  draw_shadows(edit pass, Pose { ..pose, tip: pose.tip + cast }, drops)

  pass.draw_quads(
    gpu.Buffer.of([pose]),
    :alpha,
    jug => jug.quad(),
    (pixel, jug) => jug.color_at(jug.to_local(pixel.position_2d()), blur),
  )
  pass.draw_quads(
    drops,
    :alpha,
    drop => streak(drop, pose.tip, 0.013),
    (pixel, _) => (milk * mix(0.8, 1.15, pixel.uv.y)).with_alpha(smoothstep(0, 0.4, dab(pixel))),
  )
}

fn draw_shadows(edit pass: RenderPass, pose: Pose, drops: gpu.Buffer<Drop>) {
  pass.draw_quads(
    gpu.Buffer.of([pose]),
    :alpha,
    jug => jug.quad(),
    (pixel, jug) => shade.with_alpha(jug.shadow_at(jug.to_local(pixel.position_2d()))),
  )
  pass.draw_quads(
    drops,
    :alpha,
    drop => streak(drop, pose.tip, 0.04),
    (pixel, _) => shade.with_alpha(dab(pixel) * mix(0.018, 0.055, pose.lift)),
  )
}

fn streak(drop: Drop, tip: Vec2, radius: F32) -> Quad {
  spout = tip + vec2(random(drop.number) * 0.04 - 0.02, -0.03)
  head = spout.mix(drop.target, drop.progress())
  Quad.stroke(head.mix(spout, 0.06) - vec2(0, 0.015), head, radius)
}

fn Pose.scale(self) -> F32 { 0.92 + 0.2 * @lift }

fn Pose.quad(self) -> Quad {
  center = @tip + vec2(0, -0.85).rotate(direction(@turn)) * @scale()
  Quad.rectangle(center, vec2(1.2, 2.2) * @scale(), @turn)
}

fn Pose.to_local(self, at: Vec2) -> Vec2 { (at - @tip).rotate(direction(-@turn)) / @scale() }

// The mouth is a circle that's pinched out into the spout.
fn outside_mouth(at: Vec2) -> F32 {
  round = (at - mouth).length() - mouth_radius
  spout = distance_to_line(at, vec2(0, -0.04), mouth) - 0.028 + at.y * 0.24
  min(round, spout) - max(0.13 - abs(round - spout), 0).powi(2) / 0.52
}

// Tipping the pitcher swings its base out from under its mouth.
fn Pose.outside_body(self, at: Vec2) -> F32 {
  base = mouth - vec2(0, 0.1 + 0.42 * @tilt)
  distance_to_line(at, mouth, base) - mouth_radius - 0.06 * smoothstep(-0.45, -1.1, at.y)
}

fn Pose.outside_handle(self, at: Vec2) -> F32 {
  distance_to_line(at, vec2(0, -0.92), vec2(0, -1.36 - 0.3 * @tilt)) - 0.062
}

fn Pose.outside(self, at: Vec2) -> F32 {
  min(outside_mouth(at), min(@outside_body(at), @outside_handle(at)))
}

fn Pose.shadow_at(self, at: Vec2) -> F32 {
  cover(@outside(at), mix(0.04, 0.15, @lift)) * mix(0.55, 0.34, @lift)
}

fn Pose.color_at(self, at: Vec2, blur: F32) -> Rgba {
  depth = -outside_mouth(at)
  handle_shadow = cover(@outside_handle(at - vec2(0.05, 0.03)), 0.04)
  body = steel(at.x / 0.41) * ((0.94 + 0.1 * noise(at * vec2(4, 190))) * (1 - handle_shadow * 0.6))
  around = (at - mouth).normalize_or_zero()
  lining = steel(-at.x / 0.42) * mix(0.8, 0.35, smoothstep(0, 0.3, depth))
  body
    .mix(steel(at.x / 0.11 - 0.2), cover(@outside_handle(at), blur))
    .mix(steel(around.x) * 0.5 + 0.42, cover(-depth, blur))
    .mix(lining, cover(0.016 - depth, blur))
    .mix(
      milk * mix(0.84, 1.02, smoothstep(0, 0.12, depth + max(at.y + 0.2, 0))),
      @milk_at(at, blur),
    )
    .with_alpha(cover(@outside(at), blur))
}

// The milk slides toward the spout as the pitcher tips, and its pool shrinks as it's used up.
fn Pose.milk_at(self, at: Vec2, blur: F32) -> F32 {
  level = (at - mouth).length() - mix(0.2, 0.32, @milk_left)
  tipped = (at - vec2(0, -0.4 * @milk_left)).length() - mix(0.2, 0.46, @milk_left)
  wall = outside_mouth(at) + 0.02 * smoothstep(-0.01, -0.08, at.y)
  cover(max(mix(level, tipped, @tilt), wall), blur) * smoothstep(0, 0.002, @milk_left)
}

// Curved steel, which mirrors the room in bands. `across` goes from -1.0 to 1.0 around the curve.
pub fn steel(across: F32) -> Rgb {
  window = smoothstep(0.3, 0.05, abs(across + 0.45))
  bands = 0.24 + 0.1 * sin(across * 9 + 2) - 0.08 * across
  rgb(0.95, 0.97, 1.02) * ((bands + window * 0.62) * (1 - 0.6 * smoothstep(0.75, 1, abs(across))))
}
