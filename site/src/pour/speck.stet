// A speck on the surface. It starts round, and is smeared into an ellipse as the flow shears it.
import shading { Vec2, sqrt, vec2 }
import ./current { Motion }

// No speck's middle gets nearer to the wall than this.
pub const farthest: F32 = 0.985

// A longer speck would stick out of the curve that it belongs to.
const most_stretch: F32 = 6

// Its two vectors are kept as plain numbers, which a browser can change without making garbage.
// `stain` is how much coffee it picked up as it landed, from 0.0 to 1.0.
pub type Speck {
  x: F32,
  y: F32,
  stretch_x: F32 = 0,
  stretch_y: F32 = 0,
  pub readonly stain: F32 = 0,
}

pub fn Speck.new(at: Vec2, stain: F32 = 0) -> Speck { Speck { x: at.x, y: at.y, stain } }

pub inline fn Speck.at(self) -> Vec2 { vec2(@x, @y) }

// This is zero for a circle. Its length grows with the ellipse's, and its angle is twice that of
// the long axis, since an ellipse looks the same after half a turn.
inline fn Speck.stretch(self) -> Vec2 { vec2(@stretch_x, @stretch_y) }

pub inline fn Speck.ride(edit self, motion: Motion) {
  moved = inside_wall(@at() + motion.velocity)
  (@x, @y) = (moved.x, moved.y)

  shear = vec2(motion.by_x.x - motion.by_y.y, motion.by_x.y + motion.by_y.x)
  spin = motion.by_x.y - motion.by_y.x
  sheared = @stretch() + shear * sqrt(1 + @stretch().length_squared())
  turned = sheared.rotate(vec2(1 - spin * spin / 2, spin))

  // A speck that's being drawn down rounds off, or it would poke out beyond the stream.
  squeeze = min(motion.by_x.x + motion.by_y.y, 0)
  rounded = limited(turned * max(1 + squeeze * 0.8, 0), most_stretch)
  (@stretch_x, @stretch_y) = (rounded.x, rounded.y)
}

// How many times longer it is than when it was round. It's that many times narrower too.
pub fn Speck.elongation(self) -> F32 {
  sqrt(@stretch().length() + sqrt(1 + @stretch().length_squared()))
}

// The direction of its long axis, which is halfway between the x axis and its stretch.
pub fn Speck.grain(self) -> Vec2 {
  (@stretch() + vec2(@stretch().length(), 0.0001)).normalize_or_zero()
}

pub inline fn inside_wall(place: Vec2) -> Vec2 { limited(place, farthest) }

inline fn limited(vector: Vec2, longest: F32) -> Vec2 {
  scale = if vector.length_squared() > longest * longest { longest / vector.length() } else { 1 }
  vector * scale
}
