import ./keypad { picture }
import ./number

// Reads keys such as "52<C", where < is Erase and C is Call.
pub fn keys(symbols: Str) -> List<Key> {
  symbols.bytes.map(symbol => match symbol {
    '<' => Key.erase
    'C' => Key.call
    else => Key.digit(symbol.to_digit(10) else panic("not a key"))
  })
}

pub fn dialing(text: Str, presses: Str = "") -> Phone {
  var phone = Phone(number.read(text) else panic("not a number"))
  for key in keys(presses) {
    if phone.press(key) == :refused { panic("{key.label()} is out of reach") }
  }

  phone
}

test "a call begins with the ordinary layout, the finger on the 5 and an empty display" {
  phone = dialing("007")
  expect picture(phone.keypad) == "123 456 789 <0C" and phone.keypad.keys[phone.finger] == :digit(5)
  expect phone.display == [] and phone.presses == [] and not phone.is_connected
}

test "the finger stays at the spot that it pressed, while the key moves on" {
  phone = dialing("12", "1")
  expect picture(phone.keypad) == "312 456 789 <0C"
  expect phone.finger == 0 and phone.display == [1]
  expect keys("0123456789<C").filter(key => phone.can_press(key)) == keys("1345")
}

test "a key that's out of reach does nothing, and isn't counted" {
  var phone = dialing("00")
  expect phone.press(:digit(0)) == :refused
  expect phone == dialing("00")
}

test "erasing takes off one digit, and leaves the keys where the mistakes put them" {
  var phone = dialing("11", "80")
  expect picture(phone.keypad) == "153 486 7<9 02C"
  expect phone.press(:erase) == :erased
  expect phone.display == [8] and picture(phone.keypad) == "153 486 7<9 02C"
  expect phone.press(:erase) == :erased
  expect phone.press(:erase) == :nothing_to_erase
  expect phone.display == [] and phone.presses.size == 5
}

test "only the exact number connects" {
  expect dialing("80", "80C").is_connected
  expect not dialing("80", "80").is_connected
  for other in ["08", "800", "81", "180"] { expect not dialing(other, "80C").is_connected }
  expect not dialing("80", "802C").is_connected
}

test "a wrong number costs a press and moves the finger, and the display stays" {
  var phone = dialing("88", "8")
  expect phone.press(:call) == :wrong_number
  expect phone.finger == 11 and phone.display == [8] and phone.presses == keys("8C")
}

test "nothing can be pressed once the call has connected" {
  phone = dialing("80", "80C")
  for key in keys("0123456789<C") { expect phone.after(key) == phone }
}

test "the wanted key is the next digit, Erase after a mistake, and Call at the end" {
  expect dialing("80").wanted_key() == :digit(8)
  expect dialing("80", "8").wanted_key() == :digit(0)
  expect dialing("80", "80").wanted_key() == :call
  expect dialing("80", "809").wanted_key() == :erase

  // The 0 is in its right place, but it's behind a wrong digit.
  expect dialing("10", "80").wanted_key() == :erase and dialing("10", "80").wrong_count() == 2
}
