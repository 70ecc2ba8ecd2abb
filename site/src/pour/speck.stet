// A speck on the surface. It starts round, and is smeared into an ellipse as the flow shears it.
import shading { Vec2, sqrt, vec2 }
import ./current { Motion }

// No speck's middle gets nearer to the wall than this.
pub const farthest: F32 = 0.985

// A longer speck would stick out of the curve that it belongs to.
const most_stretch: F32 = 6

// `stretch` is zero for a circle. Its length grows with the ellipse's, and its angle is twice that
// of the long axis, since an ellipse looks the same after half a turn.
pub data Speck { at: Vec2, stretch: Vec2 = Vec2.zero() }

pub fn Speck.ride(edit self, motion: Motion) {
  @at = inside_wall(@at + motion.velocity)

  shear = vec2(motion.by_x.x - motion.by_y.y, motion.by_x.y + motion.by_y.x)
  spin = motion.by_x.y - motion.by_y.x
  stretched = @stretch + shear * sqrt(1 + @stretch.length_squared())
  turned = stretched.rotate(vec2(1, spin)) / sqrt(1 + spin * spin)
  @stretch = limited(turned, most_stretch)
}

// How many times longer it is than when it was round. It's that many times narrower too.
pub fn Speck.elongation(self) -> F32 {
  sqrt(@stretch.length() + sqrt(1 + @stretch.length_squared()))
}

// The direction of its long axis, which is halfway between the x axis and `stretch`.
pub fn Speck.grain(self) -> Vec2 {
  (@stretch + vec2(@stretch.length(), 0.0001)).normalize_or_zero()
}

pub fn inside_wall(place: Vec2) -> Vec2 { limited(place, farthest) }

fn limited(vector: Vec2, longest: F32) -> Vec2 {
  vector * (longest / max(vector.length(), longest))
}
