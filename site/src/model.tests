// A plain telephone, written from README.md on text alone. It shares no code with the real one.
// Keys are written as in "52<C", where < is Erase and C is Call.
import ./keypad { Spot, symbol }
import ./number { Number }
import ./phone { Phone }

pub data Model {
  number: Text,
  layout: List<u8> = concat(["123456789<0C"]),
  finger: Int = 4,
  display: Text = "",
  press_count: Int = 0,
  is_connected: Bool = false,
}

// The spots that the finger reaches from each spot.
const reach: List<List<Int>> = [
  [0, 1, 3, 4], [0, 1, 2, 3, 4, 5], [1, 2, 4, 5],
  [0, 1, 3, 4, 6, 7], [0, 1, 2, 3, 4, 5, 6, 7, 8], [1, 2, 4, 5, 7, 8],
  [3, 4, 6, 7, 9, 10], [3, 4, 5, 6, 7, 8, 9, 10, 11], [4, 5, 7, 8, 10, 11],
  [6, 7, 9, 10], [6, 7, 8, 9, 10, 11], [7, 8, 10, 11],
]

// The model after a press at this spot, or none if that isn't allowed.
pub fn Model.after(self, spot: Int) -> Model? {
  if @is_connected or not reach[@finger].has(spot) { return none }
  var next = Model { ..self, finger: spot, press_count: @press_count + 1 }
  match @layout[spot] {
    'C' => next.is_connected = @display == @number
    '<' => next.display.truncate(max(@display.size - 1, 0))
    else => {
      next.display.push(@layout[spot])
      for ring in rings(@layout, spot) {
        for i, from in ring { next.layout[ring[(i + 1) % ring.size]] = @layout[from] }
      }
    }
  }

  next
}

// The digit at this spot moves each key of these rings on to the ring's next spot.
fn rings(layout: [u8], spot: Int) -> List<List<Int>> {
  row: List<Int> = List.filled_by(3, i => spot - spot % 3 + i)
  column: List<Int> = List.filled_by(4, i => spot % 3 + 3 * i)
  match layout[spot] {
    '1' => [row]
    '2' => [[column[0], column[3]], [column[1], column[2]]]
    '3' => [[0, 11], [2, 9]]
    '4' => [column]
    '5' => [[0, 1, 2, 5, 8, 11, 10, 9, 6, 3]]
    '6' => [row.reversed()]
    '7' => [[spot, 11 - spot]]
    '8' => [column.reversed()]
    '9' => [[0, 2], [3, 5], [6, 8], [9, 11]]
    else => [[spot, layout.find('<') else panic("no Erase")]]
  }
}

// How many of the display's digits needn't be erased.
pub fn Model.kept_count(self) -> Int {
  var kept = min(@display.size, @number.size)
  while not @number.bytes.starts_with(@display.bytes[..kept]) { kept -= 1 }
  kept
}

// Tries every sequence of at most this many presses, unless there are too few left for the display.
pub fn Model.can_finish_within(self, presses: Int) -> Bool {
  if @is_connected { return true }
  kept = @kept_count()
  if presses <= (@display.size - kept) + (@number.size - kept) { return false }
  reach[@finger].any(spot => @after(spot) is some(next) and next.can_finish_within(presses - 1))
}

pub fn model_of(phone: Phone) -> Model {
  Model {
    number: number.written(phone.number),
    layout: concat([phone.keypad.keys.map(symbol).join("")]),
    finger: phone.finger,
    display: number.written(phone.display),
    press_count: phone.presses.size,
    is_connected: phone.is_connected,
  }
}

test "the telephone agrees with the plain one" (wanted: Number, spots: List<Spot>) {
  var phone = Phone(wanted), model = Model { number: number.written(wanted) }
  for spot in spots {
    next = model.after(spot)
    expect (phone.press(phone.keypad.keys[spot]) == :refused) == (next is none)
    if next is some(pressed) { model = pressed }
    expect model_of(phone) == model
  }
}
