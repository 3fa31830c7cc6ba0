// Arrows that show how the keys get from one layout to another.
import ./grid { Point, center_of }
import ./keypad { Keypad, Spot }

// An arrow stops this far from the middle of a key, so as not to cover its digit.
const clearance = 27.0
const head_length = 13.0

pub view Arrows(before: Keypad, after: Keypad) {
  steps = keypad.moves(before, after)

  <g class="arrows">
    <path class="outline" d={steps.map(step => arrow_path(step.from, step.to)).join(" ")}/>
    for step in steps key step.from {
      <path class="arrow" data-move="{step.from} to {step.to}" d={arrow_path(step.from, step.to)}/>
    }
  </g>
}

// A long arrow bows out, to pass the keys between its ends. It bows to the same side whichever way
// it points, so a swap looks like one arrow with two heads.
fn arrow_path(from: Spot, to: Spot) -> Text {
  (source, target) = (center_of(from), center_of(to))
  bow = if keypad.reaches(from, to) { 0.0 } else if from < to { 0.26 } else { -0.26 }
  bend = Point {
    x: (source.x + target.x) / 2.0 + (target.y - source.y) * bow,
    y: (source.y + target.y) / 2.0 - (target.x - source.x) * bow,
  }

  tail = source.step(source.angle_to(bend), clearance)
  tip = target.step(target.angle_to(bend), clearance)
  back = tip.angle_to(bend)
  (left, right) = (tip.step(back - 0.6, head_length), tip.step(back + 0.6, head_length))
  "M{tail.pair()} Q{bend.pair()} {tip.pair()} M{left.pair()} L{tip.pair()} L{right.pair()}"
}

// From the middle of the top left key toward the middle of the key below it.
expect arrow_path(0, 3).starts_with("M50.0,70.0 Q50.0,86.0 50.0,102.0 ")
