// Where things go in a drawing of the keypad.
import ./keypad { Spot, column_of, row_of }

pub const cell_width = 100.0
pub const cell_height = 86.0

pub data Point { x: F64, y: F64 }

pub fn Point.angle_to(self, other: Point) -> F64 { (other.y - @y).atan2(other.x - @x) }

pub fn Point.step(self, angle: F64, distance: F64) -> Point {
  Point { x: @x + distance * angle.cos(), y: @y + distance * angle.sin() }
}

// The point as an SVG path writes it.
pub fn Point.pair(self) -> Text { "{@x.to_fixed(1)},{@y.to_fixed(1)}" }

pub fn center_of(spot: Spot) -> Point {
  Point { x: (F64(column_of(spot)) + 0.5) * cell_width, y: (F64(row_of(spot)) + 0.5) * cell_height }
}

expect center_of(5) == Point { x: 250.0, y: 129.0 }
