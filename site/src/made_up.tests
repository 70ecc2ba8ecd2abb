// Measures that are made up, so that a test can put one figure just where it wants it.
import ./measures { Foam, Measures }
import ./movements { Movements, Point, Stroke }

pub const middle = Point { x: 0, y: 0 }

// `stroke` is where a stroke from the middle of the cup ends, and `at` is the middle of the foam.
pub fn pour(
  spilled: Int = 0,
  rounds: Int = 1,
  specks: Int = 1000,
  turns: Int = 0,
  stroke: (Int, Int)? = (0, 1000),
  at: (Int, Int) = (0, 0),
  on_left: Int? = none,
  ran_dry: Bool = false,
) -> Measures {
  Measures {
    movements: Movements {
      low_holds: List.filled(rounds, List.filled(15, middle)),
      turns: List.filled(turns, middle),
      stroke: stroke.map(((x, y)) => Stroke { from: middle, to: Point { x, y } }),
    },
    foam: if specks == 0 {
      none
    } else {
      Foam { specks, middle: Point { x: at.0, y: at.1 }, on_left: on_left else (specks / 2) }
    },
    spilled,
    widest_puddle: if spilled == 0 { none } else { Point { x: 1140, y: 0 } },
    is_full: false,
    ran_dry,
  }
}
