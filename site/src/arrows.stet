// Arrows that show how the keys get from one layout to another.
import ./grid { Point, cell_height, cell_width, center_of }
import ./keypad { Keypad, Spot, column_of, columns, row_of }

// An arrow stops this far across or down from the middle of a key, to clear its digit or word.
const clearance = Point { x: 34.0, y: 31.5 }
const head_length = 12.0
const turn_radius = 18.0

// Arrows that change sides do so on a slant, so that two of them can be seen to cross.
const slant = 10.0

pub view Arrows(before: Keypad, after: Keypad) {
  steps = keypad.moves(before, after)

  <g class="arrows">
    <path class="outline" d={steps.map(step => arrow_path(step.from, step.to)).join(" ")}/>
    for step in steps key step.from {
      <path class="arrow" data-move="{step.from} to {step.to}" d={arrow_path(step.from, step.to)}/>
    }
  </g>
}

// Both ways take the same course, so a swap looks like one arrow with two heads.
fn arrow_path(from: Spot, to: Spot) -> Text {
  points = if from < to { course(from, to) } else { course(to, from).reversed() }
  tip = points[points.size - 1]
  var path = "M{points[0].pair()}"
  for i in 1..points.size - 1 {
    turn = points[i]
    entry = turn.step(turn.angle_to(points[i - 1]), turn_radius)
    exit = turn.step(turn.angle_to(points[i + 1]), turn_radius)
    path.add(" L{entry.pair()} Q{turn.pair()} {exit.pair()}")
  }

  back = tip.angle_to(points[points.size - 2])
  (left, right) = (tip.step(back - 0.6, head_length), tip.step(back + 0.6, head_length))
  "{path} L{tip.pair()} M{left.pair()} L{tip.pair()} L{right.pair()}"
}

// The ends and turns of an arrow, from the spot that's first in reading order. A long arrow leaves
// its key by a corner, and keeps to the gaps between the keys.
fn course(first: Spot, last: Spot) -> List<Point> {
  across = (column_of(last) - column_of(first)).clamp(-1, 1)
  down = (row_of(last) - row_of(first)).clamp(0, 1)

  // Between the labels of two rows there's no room for two heads, so this runs beside the digit.
  if last == first + columns { return [at(first, 14.0, 29.0), at(last, 14.0, -22.0)] }
  if keypad.reaches(first, last) {
    return [
      Side { spot: first, across, down }.end(),
      Side { spot: last, across: -across, down: -down }.end(),
    ]
  }

  // Along a row it passes above the keys, and along a column it passes to their right.
  start = Side {
    spot: first,
    across: if across == 0 { 1 } else { across },
    down: if down == 0 { -1 } else { 1 },
  }

  finish = Side { spot: last, across: if across == 0 { 1 } else { -across }, down: -1 }
  (top, bottom) = (start.gap(), finish.gap())
  var points: List<Point> = [start.end(), top]
  if top.x != bottom.x and top.y != bottom.y {
    next_gap = top.y + cell_height
    points.push(Point { x: top.x, y: next_gap - slant })
    if bottom.y > next_gap { points.push(Point { x: bottom.x, y: next_gap + slant }) }
  }

  points + [bottom, finish.end()]
}

// An edge or a corner of the key at a spot. `across` and `down` are each -1, 0 or 1.
data Side { spot: Spot, across: Int, down: Int }

fn Side.end(self) -> Point {
  at(@spot, F64(@across) * clearance.x, F64(@down) * clearance.y)
}

fn Side.gap(self) -> Point {
  at(@spot, F64(@across) * cell_width / 2.0, F64(@down) * cell_height / 2.0)
}

// The point that's this far from the middle of a spot.
fn at(spot: Spot, x: F64, y: F64) -> Point {
  Point { x: center_of(spot).x + x, y: center_of(spot).y + y }
}

// From the foot of the top left key to the top of the key below it.
expect arrow_path(0, 3).starts_with("M64.0,72.0 L64.0,107.0 ")
