// Measures that are made up, so that a test can put one figure just where it wants it.
import ../measures { Foam, Measures }
import ../movements { Movements, Point, Stroke }

pub const middle = Point { x: 0, y: 0 }

fn from_middle(end: (Int, Int)) -> Stroke {
  Stroke { from: middle, to: Point { x: end.0, y: end.1 } }
}

// `stroke` and `path` are where lines from the middle of the cup end. `at` is the middle of the
// foam.
pub fn pour(
  spilled: Int = 0,
  rounds: Int = 1,
  specks: Int = 1000,
  turns: Int = 0,
  stroke: (Int, Int)? = (0, 1000),
  at: (Int, Int) = (0, 0),
  on_left: Int? = none,
  ran_dry: Bool = false,
  path: (Int, Int)? = none,
) -> Measures {
  Measures {
    movements: Movements {
      low_holds: List.filled(rounds, List.filled(15, middle)),
      turns: List.filled(turns, middle),
      stroke: stroke.map(from_middle),
      path: path.map(from_middle),
    },
    foam: if specks == 0 {
      none
    } else {
      Foam { specks, middle: Point { x: at.0, y: at.1 }, on_left: on_left else (specks / 2) }
    },
    spilled,
    widest_puddle: if spilled == 0 { none } else { Point { x: 1140, y: 0 } },
    is_full: false,
    milk: 100,
    ran_dry,
  }
}

pub fn without_path(measured: Measures) -> Measures {
  Measures { ..measured, movements: Movements { ..measured.movements, path: none } }
}
