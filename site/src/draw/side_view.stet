// The cup as if it were cut in half under the stream, which shows how high the spout is and how
// deep its milk goes. Here y is 0.0 at the rim, and runs down into the cup.
import browser
import gpu
import graphics { Frame, RenderPass }
import shading {
  Camera2d, Quad, Rgb, Rgba, Vec2, abs, black, direction, mix, random, rgb, smoothstep, sqrt, vec2,
}
import ../pour/cup { Cup }
import ../pour/pitcher { Drop, lift }
import ./jug
import ./latte { dab, milk }
import ./light { cover, distance_to_line }
import ./plume

const camera = Camera2d { top_left: vec2(-1.4, -2.2), size: vec2(2.8, 3.5) }
const backdrop = rgb(0.02, 0.011, 0.007)
const saucer_level: F32 = 1.13
const foam_samples = 60

// `strength` is how much of what's behind it a blob of milk hides.
data Blob { quad: Quad, strength: F32 = 1 }

pub fn draw(canvas: HTMLCanvasElement, cup: Cup, glaze: Rgb) {
  graphics.resize_to_display(canvas)
  frame = Frame.new(canvas)
  blur = camera.size.y / F32(frame.height)
  (fullness, tilt) = (cup.fullness(), cup.pitcher.tilt)
  level = 0.42 * (1 - fullness)
  spout = vec2(cup.pitcher.aim.x, mix(level - 0.2, -1.25, lift(cup.pitcher.height)))

  frame.render_to_screen(black, (edit pass) => {
    pass.camera = camera
    pass.fill(pixel => {
      at = pixel.position_2d()
      steel = pitcher_at(at - spout, tilt, blur)
      bowl_at(at, level, fullness, glaze, blur).mix(steel.rgb(), steel.a)
    })

    draw_milk(edit pass, cup.sinking.map(drop => sunken(drop, level)))
    draw_milk(edit pass, cup.falling.map(drop => falling(drop, spout, level)))
    draw_milk(edit pass, foam_layer(cup, level))
  })
}

fn bowl_at(at: Vec2, level: F32, fullness: F32, glaze: Rgb, blur: F32) -> Rgb {
  wall = max(abs(at.length() - 1.045) - 0.045, -at.y - 0.03)
  saucer = max(abs(at.y - saucer_level + at.x.powi(4) * 0.06) - 0.04, abs(at.x) - 1.28)
  coffee = rgb(0.06, 0.017, 0.005).mix(rgb(0.4, 0.2, 0.08), fullness)
  backdrop
    .mix(backdrop * 2.2, cover(max(at.length() - 1, -at.y - 0.03), blur))
    .mix(
      coffee.mix(rgb(0.4, 0.16, 0.04), smoothstep(0.13, 0.04, at.y - level)),
      cover(max(at.length() - 1.02, level - at.y), blur),
    )
    .mix(glaze * 1.3, cover(min(wall, saucer), blur))
}

// The pitcher in profile. `offset` is measured from its spout.
fn pitcher_at(offset: Vec2, tilt: F32, blur: F32) -> Rgba {
  at = offset.rotate(direction(-1.45 * tilt))
  across = (at.x + 0.38) / (0.25 + at.y * 0.07)
  body = max((abs(across) - 1) * 0.28, abs(at.y - 0.35) - 0.35)
  beak = max(max(-at.y, -at.x - 0.2), at.x + at.y * 0.55)
  handle = abs(distance_to_line(at, vec2(-0.68, 0.24), vec2(-0.7, 0.42)) - 0.14) - 0.025
  jug.steel(across.clamp(-0.85, 0.85)).with_alpha(cover(min(body, min(beak, handle)), blur))
}

fn falling(drop: Drop, spout: Vec2, level: F32) -> Blob {
  ground = if drop.target.length() <= 1 { level } else { saucer_level }
  at = spout.mix(vec2(drop.target.x, ground), drop.progress())
  Blob { quad: Quad.square(at, 0.045) }
}

// A speck plunges quickly, and then rolls back up a little as it spreads.
fn sunken(drop: Drop, level: F32) -> Blob {
  mixed = plume.mixed(drop)
  reach = F32(drop.speed - 500) / 800 * mix(0.45, 1, random(drop.number +% 999)) * (1.15 - level)
  at = vec2(plume.place(drop).x, level + reach * (1 - (1 - mixed).powi(6) - 0.6 * mixed * mixed))
  Blob {
    quad: Quad.square(at / max(at.length() / 0.96, 1), 0.035),
    strength: 0.5 * (1 - mixed).powi(2),
  }
}

fn foam_layer(cup: Cup, level: F32) -> List<Blob> {
  List.filled_by(foam_samples, k => {
    x = (F32(2 * k + 1) / F32(foam_samples) - 1) * cup.surface_radius()
    layers = F32(min(cup.foam_under(vec2(x, cup.pitcher.aim.y)), 130)) / 100
    Blob { quad: Quad.square(vec2(x, level + 0.02), 0.09 * sqrt(layers)) }
  })
}

fn draw_milk(edit pass: RenderPass, blobs: [Blob]) {
  pass.draw_quads(
    gpu.Buffer.of(blobs),
    :alpha,
    blob => blob.quad,
    (pixel, blob) => milk.with_alpha(smoothstep(0, 0.6, dab(pixel)) * blob.strength),
  )
}
