// Looking ahead: what a press would do, before it's made.
import ./game
import ./keypad { Key, Spot }
import ./phone { Phone }

// A look is only good for the telephone that it was taken of, so it ends with the next press.
data Look { spot: Spot, phone: Phone, by_touch: Bool }

var look: Look? = none

pub live key: Key? = match @look {
  some(Look { spot, phone, .. }) if phone == game.shown_phone and game.dialer != :operator =>
    phone.keypad.keys[spot]
  else => none
}

// The telephone after a press of that key, if it's in reach.
pub live outlook: Phone? = match @key {
  some(key) if game.shown_phone.can_press(key) => game.shown_phone.after(key)
  else => none
}

// The key of which the caption says "Tap again to press." No tap makes a real press of another.
pub live tapped_key: Key? = if @look?.by_touch == some(true) { @key } else { none }

pub fn look_at(spot: Spot, by_touch: Bool = false) {
  @look = Look { spot, phone: game.shown_phone, by_touch }
}

pub fn look_away() { @look = none }
