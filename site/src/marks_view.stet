// What a check measured, drawn over her cup for both pours. It's a layer of its own, so the cup
// under it is drawn as it always is.
import shading { Vec2, sqrt, vec2 }
import ./card { Card, Check }
import ./draw/scene
import ./measures { Measures }
import ./movements { Point, Stroke, Way }
import ./split { Split }

// The drawing is in a Point's units.
const radius: F32 = 1000

pub view Marks(judged: Card, check: Check) {
  // Fitted into the canvas, a square shows just what the canvas's camera does.
  square = scene.camera_for(vec2(1, 1))
  (corner, size) = (square.top_left * radius, square.size * radius)

  <svg
    class="marks"
    role="img"
    aria-label="{check.title}, marked for your pour and the model"
    viewBox="{corner.x} {corner.y} {size.x} {size.y}"
  >
    <g class="model-marks">
      <PourMarks check={check} pour={judged.model} split={judged.model_split()} is_model={true}/>
    </g>
    <g class="her-marks">
      <PourMarks check={check} pour={judged.hers} split={judged.her_split()} is_model={false}/>
    </g>
  </svg>
}

view PourMarks(check: Check, pour: Measures, split: Split?, is_model: Bool) {
  dot = if is_model { 42 } else { 28 }

  match check {
    :wiggle => {
      // A hand that kept still leaves no trail, so each hold starts with a ring.
      for k, hold in pour.movements.low_holds key k {
        <circle class="hold" cx={hold[0].x} cy={hold[0].y} r={dot + 14}/>
        <path class="hold" d={trail(hold.map(place_of))}/>
      }
      for k, turn in pour.movements.turns key k {
        <circle class="dot" cx={turn.x} cy={turn.y} r={dot}/>
      }
    }
    :stroke => if pour.movements.stroke is some(line) { <path d={arrow(line)}/> }
    :place => if pour.foam is some(foam) {
      <circle class="dot" cx={foam.middle.x} cy={foam.middle.y} r={dot + 14}/>
    }
    :balance => if split is some(sides) { <Divider split={sides} is_model={is_model}/> }
    :spill | :rounds | :foam => {}
  }
}

// The stroke's line from rim to rim, and the share of the foam on each side. Her shares go at one
// end and the model's at the other, so that they don't collide.
view Divider(split: Split, is_model: Bool) {
  leftward = unit(split.leftward)
  center = leftward * place_of(split.line.from).dot(leftward)
  half_length = sqrt(max(radius * radius - center.length_squared(), 0)) + 160
  end = leftward.perpendicular() * (if is_model { -half_length } else { half_length })
  (left, right) = (center + end + leftward * 180, center + end - leftward * 180)

  <path d={trail([center - end * 0.88, center + end])}/>
  <text x={left.x} y={left.y}>"{split.percent_on_left()}"</text>
  <text x={right.x} y={right.y}>"{100 - split.percent_on_left()}"</text>
}

fn place_of(point: Point) -> Vec2 { vec2(F32(point.x), F32(point.y)) }

fn unit(way: Way) -> Vec2 { vec2(F32(way.x), F32(way.y)).normalize_or_zero() }

fn trail(places: [Vec2]) -> Text {
  "M {places.map(at => "{at.x.to_fixed(0)},{at.y.to_fixed(0)}").join(" ")}"
}

fn arrow(line: Stroke) -> Text {
  (tip, back) = (place_of(line.to), unit(line.way()) * -90)
  barbs = [tip + back + back.perpendicular() * 0.7, tip, tip + back - back.perpendicular() * 0.7]
  "{trail([place_of(line.from), tip])} {trail(barbs)}"
}
