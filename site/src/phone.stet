// The rules of the game: what a press does, and when it's allowed.
import ./habit { destination, habit_of }
import ./keypad { Digit, Key, Keypad, Spot, reaches, spot_count }
import ./number { Number }
import ./rules { State, is_within_a_step, played }

// The finger starts on the 5.
const starting_spot = 4

pub type Outcome = dialed | erased | nothing_to_erase | wrong_number | connected | refused

// The telephone, partway through an attempt at one number. Only `press` changes it.
pub type Phone {
  pub readonly number: Number,
  pub readonly keypad: Keypad = Keypad(),
  pub readonly finger: Spot = starting_spot,
  pub readonly display: List<Digit> = [],
  pub readonly presses: List<Key> = [],
  pub readonly is_connected: Bool = false,
}
  // Nobody is ever put through to the wrong number.
  claim if @is_connected { @display == @number }
  // Every telephone is just what its presses have made of a new one, so nothing goes uncounted.
  claim played(@number, @presses) == some(@state())

pub spec fn Phone.state(self) -> State {
  State { keypad: @keypad, finger: @finger, display: @display, is_connected: @is_connected }
}

pub fn Phone.new(take number: Number) -> Phone {
  claim result.number == number and result.presses == []

  // A call begins with the ordinary layout, the finger on the 5 and an empty display.
  claim result.keypad == Keypad() and result.keypad.keys[result.finger] == :digit(5)
  claim result.display == [] and not result.is_connected

  Phone { number }
}

pub fn Phone.can_press(self, key: Key) -> Bool {
  claim result == @state().allows(key)

  not @is_connected and reaches(@finger, @keypad.spot_of(key))
}

// The finger moves to the key, and stays at that spot while the keys move around under it.
pub fn Phone.press(edit self, key: Key) -> Outcome {
  spec spot = (old @keypad).spot_of(key)
  spec is_allowed = not old @is_connected and is_within_a_step(old @finger, spot)
  claim (result == :refused) == not is_allowed
  claim if not is_allowed { identical(self, old self) }
  claim if is_allowed { @finger == spot and @presses == old @presses + [key] }
  claim @number == old @number

  // A digit is added to the display, and performs its habit whether it's right or wrong.
  claim if is_allowed and key is :digit(digit) {
    @display == old @display + [digit] and every from in 0..spot_count {
      @keypad.keys[destination(habit_of(digit), spot, (old @keypad).spot_of(:erase), from)]
        == (old @keypad).keys[from]
    }
  }

  // Erasing removes just the last digit, if there is one, and never restores the layout.
  claim if is_allowed and key == :erase {
    @display == (old @display)[..max((old @display).size - 1, 0)] and @keypad == old @keypad
  }

  // Call connects on an exact match, and nothing else does.
  claim if is_allowed { @is_connected == (key == :call and old @display == @number) }
  claim if key == :call { @display == old @display and @keypad == old @keypad }
  claim (result == :connected) == (@is_connected and not old @is_connected)

  if not @can_press(key) { return :refused }
  @finger = @keypad.spot_of(key)
  @presses.push(key)
  match key {
    :digit(digit) => {
      @display.push(digit)
      habit_of(digit).perform(edit @keypad, @finger)
      :dialed
    }
    :erase => if @display.pop() is none { :nothing_to_erase } else { :erased }
    :call => {
      @is_connected = @display == @number
      if @is_connected { :connected } else { :wrong_number }
    }
  }
}

// The telephone as this press would leave it.
pub fn Phone.after(self, key: Key) -> Phone {
  claim result.number == @number
  claim if @can_press(key) { result.presses == @presses + [key] } else { result == self }

  var next = copy self
  _ = next.press(key)
  next
}

// The telephone as these presses would leave it, or none if it would refuse one of them.
pub fn Phone.after_all(self, keys: [Key]) -> Phone? {
  claim (result is none) == (played(@number, @presses + keys) is none)
  claim if result is some(end) { end.number == @number and end.presses == @presses + keys }

  var next = copy self
  for at, key in keys {
    invariant next.number == @number and next.presses == @presses + keys[..at]

    if next.press(key) == :refused {
      proof rules.plays_each_part(@number, @presses + keys, @presses.size + at + 1)
      return none
    }
  }

  next
}

// How many digits at the start of the display are right. All the others have to be erased.
pub fn Phone.right_count(self) -> Int {
  claim 0 <= result <= min(@display.size, @number.size)
  claim every i in 0..result { @display[i] == @number[i] }
  claim result == min(@display.size, @number.size) or @display[result] != @number[result]

  shorter = min(@display.size, @number.size)
  for i in 0..shorter {
    if @display[i] != @number[i] { return i }
  }

  shorter
}

pub fn Phone.wrong_count(self) -> Int { @display.size - @right_count() }

// The key that would bring the call closer, wherever it is.
pub fn Phone.wanted_key(self) -> Key {
  claim match result {
    :digit(digit) => @number.starts_with(@display) and @number.get(@display.size) == some(digit)
    :erase => not @number.starts_with(@display)
    :call => @display == @number
  }

  if @wrong_count() > 0 { return :erase }
  :digit(@number.get(@display.size) else return :call)
}
