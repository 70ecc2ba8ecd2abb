// The top of the coffee: the foam that floats there, and how the stream moves it about.
import math { tau }
import shading { Vec2, direction, mix, random, saturate, sin, sqrt, vec2 }
import ./current { Current, Motion, Spring }
import ./landing { Depth }
import ./lattice { Cell, Lattice }
import ./pitcher { high_flow, low_flow }
import ./speck { Speck }

// The area that a speck covers in an unbroken layer of foam.
pub const speck_area: F32 = 0.00016

// The area of surface that a diving speck takes down with it.
const swallowed_area: F32 = 0.0001

const fleck_count = 1800
const points = Lattice { side: 137 }

// By this long after the last landing, the eddies are too weak to see.
pub const settling_ticks = 60

// `flecks` are the marks in the crema. They aren't milk, and only show how the surface moves.
// `layers` has the foam's depth at each point of the lattice.
pub type Surface {
  pub readonly foam: List<Speck> = [],
  pub readonly flecks: List<Speck>,
  layers: List<F32>,
  current: Current,
  pub readonly restless_ticks: Int = 0,
}
  claim @layers.size == points.size()
  claim 0 <= @restless_ticks <= settling_ticks

// The specks that met one fate during a tick, which act on the surface together.
pub type Impact { count: F32 = 0, places: Vec2 = Vec2.zero(), drifts: Vec2 = Vec2.zero() }

pub fn Impact.new() -> Impact { Impact {} }

pub fn Impact.add(edit self, place: Vec2, drift: Vec2) {
  @count += 1
  @places += place
  @drifts += drift
}

fn Impact.center(self) -> Vec2 { @places / max(@count, 1) }

pub fn Surface.new() -> Surface {
  claim result.foam.is_empty()

  flecks = List.filled_by(fleck_count, k => {
    Speck(direction(random(k) * tau) * (sqrt(random(k + fleck_count)) * speck.farthest))
  })

  Surface { flecks, layers: List.filled(points.size(), F32(0)), current: Current() }
}

pub fn Surface.add_foam(edit self, place: Vec2) {
  claim @foam.size == old @foam.size + 1
  claim every at: Vec2 { @depth_at(at) == (old self).depth_at(at) }

  // A stream surges a little, which leaves faint rings in its foam.
  surge = max(sin(F32(@foam.size) / 160), 0)
  @foam.push(Speck(place, stain: surge * surge))
}

pub fn Surface.is_still(self) -> Bool { @restless_ticks <= 0 }

// The depth of the foam at a place, as of the last step.
pub fn Surface.depth_at(self, place: Vec2) -> Depth {
  claim never panics

  cell = points.cell(place)
  top = mix(@layers[cell.top], @layers[cell.top + 1], cell.across)
  bottom = mix(@layers[cell.bottom], @layers[cell.bottom + 1], cell.across)
  (mix(top, bottom, cell.down) * 100).to_int_clamped(0, 1_000_000)
}

pub fn Surface.step(edit self, floated: Impact, dived: Impact) {
  claim @foam.size == old @foam.size

  // If nothing lands it settles, and after that nothing on it moves.
  spec is_undisturbed = identical(floated, Impact()) and identical(dived, Impact())
  claim if is_undisturbed { @restless_ticks == max(old @restless_ticks - 1, 0) }
  claim if is_undisturbed and old @is_still() { identical(self, old self) }

  if floated.count + dived.count > 0 { @restless_ticks = settling_ticks }
  if @is_still() { return }
  @restless_ticks -= 1

  stir(edit @current, floated, dived)
  for edit fleck in @flecks { fleck.ride(@current.motion_at(fleck.at())) }

  // Foam stiffens as it settles.
  softness = F32(@restless_ticks) / F32(settling_ticks)
  for edit white in @foam {
    motion = @current.motion_at(white.at())
    slump = jostle(@layers, points.cell(white.at())) * softness
    white.ride(Motion { ..motion, velocity: motion.velocity + slump })
  }

  measure(edit @layers, @foam)
}

fn stir(edit flow: Current, floated: Impact, dived: Impact) {
  if floated.count > 0 {
    // Foam slides away from the spout over a wide front, and a wiggle sends it farther.
    forward = floated.count * 0.00047 + floated.drifts.x.abs() * 0.034
    glide = (vec2(0, forward) + floated.drifts * 0.025) / F32(low_flow)
    flow.push(floated.center(), glide, distance => 1 / (1 + distance * distance * 12))
  }

  if dived.count > 0 {
    // A plunging stream grips a narrow strip of the surface, and pulls it along.
    drag = dived.drifts * 0.1 / F32(high_flow)
    flow.push(dived.center(), drag, distance => 1 / (1 + distance * (11 + distance * 10)))
  }

  at = (floated.places + dived.places) / max(floated.count + dived.count, 1)
  flow.step(Spring { at, area: floated.count * speck_area - dived.count * swallowed_area })
}

// Foam that's heaped up slumps toward its thinner side, which keeps a white patch smooth.
inline fn jostle(layers: [F32], cell: Cell) -> Vec2 {
  (top_left, top_right) = (crowding(layers[cell.top]), crowding(layers[cell.top + 1]))
  (bottom_left, bottom_right) = (crowding(layers[cell.bottom]), crowding(layers[cell.bottom + 1]))
  rightward = mix(top_left - top_right, bottom_left - bottom_right, cell.down)
  downward = mix(top_left - bottom_left, top_right - bottom_right, cell.across)
  vec2(rightward, downward) * 0.0004
}

inline fn crowding(layers: F32) -> F32 { saturate(layers - 1.3) }

// Each speck is shared among the four points around it.
fn measure(edit layers: [F32], foam: [Speck]) {
  share = speck_area / (points.spacing() * points.spacing())
  layers.fill(0)
  for white in foam {
    cell = points.cell(white.at())
    (top, bottom) = (share * (1 - cell.down), share * cell.down)
    layers[cell.top] += top * (1 - cell.across)
    layers[cell.top + 1] += top * cell.across
    layers[cell.bottom] += bottom * (1 - cell.across)
    layers[cell.bottom + 1] += bottom * cell.across
  }
}
