// The cup as if it were cut in half under the stream, which shows how high the spout is and how
// deep its milk goes. Here y is 0.0 at the rim, and runs down into the cup.
import browser
import gpu
import graphics { Frame, RenderPass }
import shading {
  Camera2d, Quad, Rgb, Rgba, Vec2, abs, black, direction, mix, random, rgb, smoothstep, sqrt, vec2,
}
import ../pour/cup { Cup }
import ../pour/ledger { full_pitcher }
import ../pour/pitcher { Drop, lift }
import ./jug
import ./latte { dab, milk }
import ./light { cover, distance_to_line }
import ./plume

const camera = Camera2d { top_left: vec2(-1.4, -2.2), size: vec2(2.8, 3.5) }
const backdrop = rgb(0.02, 0.011, 0.007)
const saucer_level: F32 = 1.13
const foam_samples = 60

// The corners of the upright pitcher, clockwise from the tip of its spout.
const lip = vec2(-0.02, 0.02)
const throat = vec2(-0.24, 0.3)
const toe = vec2(-0.19, 0.74)
const heel = vec2(-0.78, 0.74)
const shoulder = vec2(-0.7, 0.02)
const mouth_end = vec2(-0.03, -0.04)
const rim_steel = rgb(0.5, 0.52, 0.56)

// `strength` is how much of what's behind it a blob of milk hides.
data Blob { quad: Quad, strength: F32 = 1 }

pub fn draw(canvas: HTMLCanvasElement, cup: Cup, glaze: Rgb) {
  graphics.resize_to_display(canvas)
  frame = Frame.new(canvas)
  blur = camera.size.y / F32(frame.height)
  (fullness, tilt) = (cup.fullness(), cup.pitcher.tilt)
  milk_left = F32(cup.unpoured()) / F32(full_pitcher)
  level = 0.42 * (1 - fullness)
  spout = vec2(cup.pitcher.aim.x, mix(level - 0.2, -1.25, lift(cup.pitcher.height)))

  frame.render_to_screen(black, (edit pass) => {
    pass.camera = camera
    pass.fill(pixel => {
      at = pixel.position_2d()
      steel = pitcher_at(at - spout, tilt, milk_left, blur)
      bowl_at(at, level, fullness, glaze, blur).mix(steel.rgb(), steel.a)
    })

    draw_milk(edit pass, cup.sinking.map(drop => sunken(drop, level)))
    draw_milk(edit pass, cup.falling.map(drop => falling(drop, spout, level)))
    draw_milk(edit pass, foam_layer(cup, level))
  })
}

fn bowl_at(at: Vec2, level: F32, fullness: F32, glaze: Rgb, blur: F32) -> Rgb {
  wall = max(abs(at.length() - 1.045) - 0.045, -at.y - 0.03)
  saucer = max(abs(at.y - saucer_level + at.x.powi(4) * 0.06) - 0.04, abs(at.x) - 1.28)
  coffee = rgb(0.06, 0.017, 0.005).mix(rgb(0.4, 0.2, 0.08), fullness)
  backdrop
    .mix(backdrop * 2.2, cover(max(at.length() - 1, -at.y - 0.03), blur))
    .mix(
      coffee.mix(rgb(0.4, 0.16, 0.04), smoothstep(0.13, 0.04, at.y - level)),
      cover(max(at.length() - 1.02, level - at.y), blur),
    )
    .mix(glaze * 1.3, cover(min(wall, saucer), blur))
}

// The pitcher is cut in half too, so that its milk can be seen to run along the spout and out.
// `offset` is measured from the spout's tip, and `milk_left` goes from 0.0 to 1.0.
fn pitcher_at(offset: Vec2, tilt: F32, milk_left: F32, blur: F32) -> Rgba {
  at = offset.rotate(direction(-1.2 * tilt))
  wall = min(
    min(distance_to_line(at, lip, throat), distance_to_line(at, throat, toe)),
    min(distance_to_line(at, toe, heel), distance_to_line(at, heel, shoulder)),
  ) - 0.022
  beyond_front = min(outside_edge(at, lip, throat), outside_edge(at, throat, toe))
  hollow = max(
    max(beyond_front, outside_edge(at, toe, heel)),
    max(outside_edge(at, heel, shoulder), outside_edge(at, shoulder, mouth_end)),
  )
  loop_of_handle = abs(distance_to_line(at, vec2(-0.76, 0.26), vec2(-0.78, 0.46)) - 0.14) - 0.024
  frame = min(wall, max(loop_of_handle, -hollow))

  // Tipped, the milk's surface slopes down to the lip.
  pouring_level = max(0.4 * offset.x - 0.08, -0.2 * milk_left - 0.08)
  above_milk = mix(mix(0.68, 0.24, milk_left), pouring_level, tilt) - offset.y
  (jug.steel((at.x + 0.47) / 0.5) * 0.5)
    .mix(milk, cover(above_milk, blur) * smoothstep(0, 0.002, milk_left))
    .mix(rim_steel, cover(frame, blur))
    .with_alpha(cover(min(hollow, frame), blur))
}

// How far a place is beyond an edge of a shape whose corners go clockwise.
fn outside_edge(at: Vec2, from: Vec2, to: Vec2) -> F32 {
  (at - from).cross((to - from).normalize_or_zero())
}

// A speck is drawn along its last tick's fall, so the stream is unbroken and starts at the spout.
fn falling(drop: Drop, spout: Vec2, level: F32) -> Blob {
  ground = vec2(drop.target.x, if drop.target.length() <= 1 { level } else { saucer_level })
  earlier = Drop { ..drop, age: max(drop.age - 1, 0) }
  tail = spout.mix(ground, earlier.progress()) - vec2(0, 0.03)
  head = spout.mix(ground, drop.progress()) + vec2(0, 0.03)
  Blob { quad: Quad.stroke(tail, head, 0.05) }
}

// A speck plunges quickly, and then rolls back up a little as it spreads.
fn sunken(drop: Drop, level: F32) -> Blob {
  mixed = plume.mixed(drop)
  reach = F32(drop.speed - 500) / 800 * mix(0.45, 1, random(drop.number +% 999)) * (1.15 - level)
  at = vec2(plume.place(drop).x, level + reach * (1 - (1 - mixed).powi(6) - 0.6 * mixed * mixed))
  Blob {
    quad: Quad.square(at / max(at.length() / 0.96, 1), 0.035),
    strength: 0.5 * (1 - mixed).powi(2),
  }
}

fn foam_layer(cup: Cup, level: F32) -> List<Blob> {
  List.filled_by(foam_samples, k => {
    x = (F32(2 * k + 1) / F32(foam_samples) - 1) * cup.surface_radius()
    layers = F32(min(cup.foam_under(vec2(x, cup.pitcher.aim.y)), 130)) / 100
    Blob { quad: Quad.square(vec2(x, level + 0.02), 0.09 * sqrt(layers)) }
  })
}

fn draw_milk(edit pass: RenderPass, blobs: [Blob]) {
  pass.draw_quads(
    gpu.Buffer.of(blobs),
    :alpha,
    blob => blob.quad,
    (pixel, blob) => milk.with_alpha(smoothstep(0, 0.6, dab(pixel)) * blob.strength),
  )
}
