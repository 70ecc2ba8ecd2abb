// Spilled milk. Puddles are dabbed onto the map's alpha, so that neighbors merge as drops do.
import gpu
import graphics { RenderPass, Texture }
import shading { Quad, Rgb, Vec2, rgba, smoothstep, vec2 }
import ../pour/spill { Puddle }
import ./latte { dab, milk }
import ./light { glossy }

// The milk's edge is where the dabs add up to this.
const shore: F32 = 0.35

pub fn add_dabs(edit pass: RenderPass, puddles: [Puddle]) {
  quads = puddles.map(puddle => Quad.square(puddle.at, puddle.radius() * 1.6))
  pass.draw_quads(gpu.Buffer.of(quads), :sum, quad => quad, (pixel, _) => rgba(0, 0, 0, dab(pixel)))
}

pub fn over(ground: Rgb, map: Texture, uv: Vec2) -> Rgb {
  amount = map.sample(uv).a
  if amount <= 0 { return ground }

  right = map.sample(uv + vec2(1 / F32(map.width), 0)).a
  below = map.sample(uv + vec2(0, 1 / F32(map.height))).a
  rise = vec2(right, below) - amount
  bulge = rise.normalize_or_zero() * smoothstep(0.8, shore - 0.15, amount)
  in_milk = smoothstep(-1, 1, (amount - shore) / (rise.length() + 0.001))
  (ground * (1 - 0.4 * smoothstep(0.1, shore, amount))).mix(glossy(milk * 0.92, bulge, 1), in_milk)
}
