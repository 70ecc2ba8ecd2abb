// A ring on her cup that shows where the replay is pouring, for her to follow. It's small while
// the replay's spout is low, and wide while it's high.
import gpu
import graphics { RenderPass }
import shading { Quad, abs, mix, rgb }
import ../pour/pitcher { Pitcher, lift }
import ./light { cover }

const ink = rgb(0.02, 0.42, 0.48)

pub fn draw(edit pass: RenderPass, leader: Pitcher, blur: F32) {
  (radius, strength) = (mix(0.06, 0.14, lift(leader.height)), leader.tilt)
  pass.draw_quads(
    gpu.Buffer.of([leader.aim]),
    :alpha,
    center => Quad.square(center, radius + 0.04),
    (pixel, center) => {
      outside = (pixel.position_2d() - center).length() - radius
      ink.with_alpha(max(cover(abs(outside) - 0.011, blur), cover(outside, blur) * 0.12) * strength)
    },
  )
}
