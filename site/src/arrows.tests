import test_tabs { BoundingBox, BrowserTab, css }
import ./helpers { Device, button_for, open_muted }

with test_tabs

// Half the width of an arrow's white outline (arrows.css).
const half_width = 4.5

// The box of each key's digit or word, as the browser lays it out, in the drawing's units.
fn label_boxes(tab: BrowserTab) -> List<BoundingBox> {
  frame = tab.bounding_box(css(".keys > svg"))
  scale = 300.0 / frame.width
  boxes = tab.bounding_boxes(css(".cap text"))
  expect boxes.size == 12
  boxes.map(box => BoundingBox {
    x: (box.x - frame.x) * scale,
    y: (box.y - frame.y) * scale,
    width: box.width * scale,
    height: box.height * scale,
  })
}

fn between(from: Point, to: Point, part: F64) -> Point {
  Point { x: from.x + (to.x - from.x) * part, y: from.y + (to.y - from.y) * part }
}

// Points all along an SVG path that's made of M, L and Q.
fn points_on(path: Str) -> List<Point> {
  var points = List<Point>(), start = Point { x: 0.0, y: 0.0 }, control: Point? = none
  for word in path.split(' ') {
    (x, some(y)) = word[if word[0].is_digit() or word[0] == '-' { 0 } else { 1 }..].cut(',')
      else panic("not a point")

    end = Point { x: x.to_float() else panic("no x"), y: y.to_float() else panic("no y") }
    if word[0] == 'Q' {
      control = end
      continue
    }

    if word[0] == 'M' { start = end }
    bend = control.take() else between(start, end, 0.5)
    for step in 0..=60 {
      part = F64(step) / 60.0
      points.push(between(between(start, bend, part), between(bend, end, part), part))
    }

    start = end
  }

  points
}

fn hides_a_label(path: Str, labels: [BoundingBox]) -> Bool {
  points_on(path).any(point => labels.any(label => label.overlaps(BoundingBox {
    x: point.x - half_width,
    y: point.y - half_width,
    width: 2.0 * half_width,
    height: 2.0 * half_width,
  })))
}

table Lit | label: Str | moves: Str {
  one     | "1"        | "0 to 1, 1 to 2, 2 to 0"
  two     | "2"        | "1 to 10, 4 to 7, 7 to 4, 10 to 1"
  three   | "3"        | "0 to 11, 2 to 9, 9 to 2, 11 to 0"
  four    | "4"        | "0 to 3, 3 to 6, 6 to 9, 9 to 0"
  five    | "5"        | "0 to 1, 1 to 2, 2 to 5, 3 to 0, 5 to 8, 6 to 3, 8 to 11, 9 to 6, 10 to 9, 11 to 10"
  six     | "6"        | "3 to 5, 4 to 3, 5 to 4"
  seven   | "7"        | "5 to 6, 6 to 5"
  eight   | "8"        | "1 to 10, 4 to 1, 7 to 4, 10 to 7"
  nine    | "9"        | "0 to 2, 2 to 0, 3 to 5, 5 to 3, 6 to 8, 8 to 6, 9 to 11, 11 to 9"
}

test "on a new call, each lit key's arrows show its moves, and leave every digit and word whole" {
  set_time_limit(2m)
  tab = open_muted("/", device: Device { is_motion_reduced: true })
  labels = label_boxes(tab)
  var crossing = List<Text>()
  for lit in Lit.all {
    tab.hover(button_for(lit.label))
    moves = lit.moves.split_text(", ").list()
    expect tab.count(css(".keys .arrow")) == moves.size
    paths = moves.map(move => tab.attribute(css(".arrow[data-move='{move}']"), "d") else "")
    expect tab.attribute(css(".keys .outline"), "d") == some(paths.join(" "))
    if paths.any(path => hides_a_label(path, labels)) { crossing.push(lit.label) }
  }

  expect crossing == []
}

// The 0 can trade places with a key at any spot, so there may be an arrow between any two.
test "every arrow goes from its key to its place, and is clear of any label at any spot" {
  set_time_limit(2m)
  (width, height) = each((1280, 800), (360, 640), (844, 390))
  tab = open_muted("/", device: Device { width, height, is_motion_reduced: true })
  measured = label_boxes(tab)
  var labels = List<BoundingBox>()

  // The 8 is as wide as any digit, and Erase is the longer word.
  for home in [7, 9] {
    for spot in 0..12 {
      (box, from, to) = (measured[home], center_of(home), center_of(spot))
      labels.push(BoundingBox { ..box, x: box.x + to.x - from.x, y: box.y + to.y - from.y })
    }
  }

  for from in 0..12 {
    for to in 0..12 {
      if from == to { continue }
      path = arrow_path(from, to)
      expect not hides_a_label(path, labels)
      (shaft, some(head)) = path.cut_last('M') else panic("no head")
      line = points_on(shaft.trim())
      expect is_on_cap(line[0], from) and is_on_cap(line[line.size - 1], to)
      expect points_on("M{head}").has(line[line.size - 1])
    }
  }
}

fn is_on_cap(point: Point, spot: Spot) -> Bool {
  (point.x - center_of(spot).x).abs() < 43.0 and (point.y - center_of(spot).y).abs() < 38.0
}
