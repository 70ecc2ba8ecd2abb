// How the coffee's surface flows. The surface is the unit disc, and velocities are for one tick.
//
// The flow has two parts. New foam spreads, and the rest of the surface is squeezed to make room.
// The stream also pushes, which sets off eddies that take a moment to die away.
import math { tau }
import shading { Vec2, vec2 }
import ./lattice { Lattice }
import ./pitcher { stream_radius }

const points = Lattice { side: 65 }

// How much of an eddy is left after a tick.
const persistence: F32 = 0.92

// `eddies` is a stream function: the surface flows along its contours, so it never bunches up.
// The other two lists have the velocity at each point.
pub type Current { eddies: List<F32>, rightward: List<F32>, downward: List<F32> }

// The velocity at a place, and how fast it changes to the right of there and below it.
pub data Motion { velocity: Vec2, by_x: Vec2, by_y: Vec2 }

// A place where this much area is added to the surface, or drawn down from it if that's negative.
pub data Spring { at: Vec2, area: F32 }

pub fn Current.new() -> Current {
  zeros = List.filled(points.size(), F32(0))
  Current { eddies: zeros, rightward: zeros, downward: zeros }
}

// Adds `velocity` to the flow at `center`. `falloff` gives the share that's felt at a distance.
pub fn Current.push(edit self, center: Vec2, velocity: Vec2, falloff: pure fn(F32) -> F32) {
  each_inner_point((index, place) => {
    offset = place - center
    @eddies[index] += velocity.cross(offset) * falloff(offset.length())
  })
}

// Works out this tick's flow, and then lets the eddies fade.
pub fn Current.step(edit self, spring: Spring) {
  var confined = List.filled(points.size(), F32(0))
  each_inner_point((index, place) => {
    // This makes the cup's wall a contour, so nothing flows through it.
    square = place.length_squared()
    confined[index] = @eddies[index] * (1 - square * square * square)
  })

  each_inner_point((index, place) => {
    across = confined[index + 1] - confined[index - 1]
    down = confined[index + points.side] - confined[index - points.side]
    velocity = vec2(down, -across) / (2 * points.spacing()) + spring.flow_at(place)
    (@rightward[index], @downward[index]) = (velocity.x, velocity.y)
  })

  @eddies = faded(@eddies)
}

fn faded(eddies: [F32]) -> List<F32> {
  var next = List.filled(points.size(), F32(0))
  each_inner_point((index, _) => {
    beside = eddies[index - 1] + eddies[index + 1]
    above_and_below = eddies[index - points.side] + eddies[index + points.side]
    next[index] = (eddies[index] / 2 + (beside + above_and_below) / 8) * persistence
  })

  next
}

// The spring's mirror image in the wall, and an even squeeze toward the middle, together cancel
// the part of its flow that would cross the wall.
inline fn Spring.flow_at(self, place: Vec2) -> Vec2 {
  core = stream_radius * stream_radius
  outward = (place - @at) / max((place - @at).length_squared(), core)
  to_mirror = @at.length_squared() * place.length_squared() - 2 * place.dot(@at) + 1
  mirrored = (place * @at.length_squared() - @at) / max(to_mirror, core)
  (outward + mirrored - place) * (@area / tau)
}

inline fn Current.velocity(self, index: Int) -> Vec2 { vec2(@rightward[index], @downward[index]) }

pub inline fn Current.motion_at(self, place: Vec2) -> Motion {
  cell = points.cell(place)
  (top_left, bottom_left) = (@velocity(cell.top), @velocity(cell.bottom))
  along_top = @velocity(cell.top + 1) - top_left
  along_bottom = @velocity(cell.bottom + 1) - bottom_left
  (top, bottom) = (top_left + along_top * cell.across, bottom_left + along_bottom * cell.across)
  Motion {
    velocity: top.mix(bottom, cell.down),
    by_x: along_top.mix(along_bottom, cell.down) / points.spacing(),
    by_y: (bottom - top) / points.spacing(),
  }
}

inline fn each_inner_point(visit: fn(Int, Vec2)) {
  for row in 1..points.side - 1 {
    for column in 1..points.side - 1 {
      visit(row * points.side + column, points.place(column, row))
    }
  }
}
