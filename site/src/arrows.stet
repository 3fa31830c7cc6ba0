// Arrows that show how the keys get from one layout to another.
import ./grid { Point, center_of }
import ./keypad { Keypad, Spot }

// An arrow stops this far from the middle of a key, so as not to cover its digit.
const clearance = 27.0
const head_length = 13.0

pub view Arrows(before: Keypad, after: Keypad) {
  <g class="arrows">
    for step in keypad.moves(before, after) key step.from {
      path = arrow_path(step.from, step.to)
      <path class="outline" d={path}/>
      <path class="arrow" data-move="{step.from} to {step.to}" d={path}/>
    }
  </g>
}

// An arrow bows to its left, so that the two arrows of a swap don't lie on each other.
fn arrow_path(from: Spot, to: Spot) -> Text {
  (source, target) = (center_of(from), center_of(to))
  bow = if keypad.reaches(from, to) { 0.1 } else { 0.26 }
  bend = Point {
    x: (source.x + target.x) / 2.0 + (target.y - source.y) * bow,
    y: (source.y + target.y) / 2.0 - (target.x - source.x) * bow,
  }

  tail = source.step(source.angle_to(bend), clearance)
  tip = target.step(target.angle_to(bend), clearance)
  back = tip.angle_to(bend)
  (left, right) = (tip.step(back - 0.6, head_length), tip.step(back + 0.6, head_length))
  "M{tail.pair()} Q{bend.pair()} {tip.pair()} M{left.pair()} L{tip.pair()} L{right.pair()}"
}

// From the middle of the top left key toward the middle of the key below it.
expect arrow_path(0, 3).starts_with("M55.3,69.5 Q58.6,86.0 55.3,102.5 ")
