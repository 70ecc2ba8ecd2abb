// Draws a cup from above, on a canvas of its own.
import browser
import graphics { Frame, RenderPass, Sampler, Texture }
import shading { Camera2d, Rgb, Vec2, black, transparent, vec2 }
import ../pour/cup { Cup }
import ../pour/pitcher { Pitcher }
import ./crockery
import ./guide
import ./jug
import ./latte
import ./light { cover }
import ./puddles

// The canvas's shorter side spans this many cup radii.
const span: F32 = 3

// The cup sits a little below the middle, to leave room for the pitcher.
const focus = vec2(0, -0.15)

pub fn camera_for(canvas_size: Vec2) -> Camera2d {
  size = canvas_size * (span / max(min(canvas_size.x, canvas_size.y), 1))
  Camera2d { top_left: focus - size / 2, size }
}

// `leader` is another cup's pitcher, whose place is marked on this one.
pub fn draw(canvas: HTMLCanvasElement, cup: Cup, glaze: Rgb, leader: Pitcher? = none) {
  graphics.resize_to_display(canvas, most_pixels: 2_000_000)
  var frame = Frame.new(canvas)
  camera = camera_for(vec2(F32(frame.width), F32(frame.height)))
  blur = camera.size.y / F32(frame.height)

  with_mipmaps = Sampler { repeats: false }
  map = frame.render_to_texture(
    frame.width,
    frame.height,
    transparent,
    sampler: with_mipmaps,
    (edit pass) => {
      pass.camera = camera
      latte.add_dabs(edit pass, cup)
      puddles.add_dabs(edit pass, cup.puddles)
    },
  )

  frame.render_to_screen(black, (edit pass) => {
    pass.camera = camera
    draw_table(edit pass, cup, map, glaze, blur)
    jug.draw(edit pass, cup, blur)
    if leader is some(other) { guide.draw(edit pass, other, blur) }
  })
}

fn draw_table(edit pass: RenderPass, cup: Cup, map: Texture, glaze: Rgb, blur: F32) {
  (radius, fullness) = (cup.surface_radius(), cup.fullness())
  pass.fill(pixel => {
    at = pixel.position_2d()
    in_coffee = cover(at.length() - radius, blur)
    var color = black
    if in_coffee < 1 {
      ground = puddles.over(crockery.ground(at, glaze, blur), map, pixel.uv)
      color = crockery.cup_over(ground, at, glaze, blur)
    }

    if in_coffee <= 0 { return color }
    color.mix(latte.color_at(pixel, map, radius, fullness, blur), in_coffee)
  })
}
