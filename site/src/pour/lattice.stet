// A square lattice of points that covers the coffee, for keeping a value at each place on it.
// The values themselves go in a plain list, in rows from the top.
import shading { Vec2, vec2 }

// It reaches a little past the coffee, so that a point at the wall has neighbors on every side.
const reach: F32 = 1.07

// `side` is the number of points along each edge.
pub data Lattice { side: Int } where 2 <= side <= 1000

// The square of four points that a place falls in. `top` and `bottom` are the indexes of its two
// left corners, and `across` and `down` say how far into it the place is, from 0.0 to 1.0.
pub data Cell { top: Int, bottom: Int, across: F32, down: F32 }

pub fn Lattice.size(self) -> Int { @side * @side }

pub inline fn Lattice.spacing(self) -> F32 { 2 * reach / F32(@side - 1) }

pub inline fn Lattice.place(self, column: Int, row: Int) -> Vec2 {
  vec2(F32(column), F32(row)) * @spacing() - reach
}

pub inline fn Lattice.cell(self, place: Vec2) -> Cell {
  at = (place + reach) / @spacing()
  (column, row) = (at.x.to_int_clamped(0, @side - 2), at.y.to_int_clamped(0, @side - 2))
  top = row * @side + column
  Cell { top, bottom: top + @side, across: at.x - F32(column), down: at.y - F32(row) }
}
