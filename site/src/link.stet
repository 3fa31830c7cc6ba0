// A link that carries a player's presses, as in ?dial=747&plan=7458EE7C, to open in pencil.
import ./book { Errand }
import ./keypad { Digit, Key }
import ./number
import ./worksheet { Worksheet, page_size }

// The two values in the link's query.
pub data Link { dial: Text, plan: Text }

// Returns none if there's nothing to send, or more than a friend's plan would hold.
pub fn of(sheet: Worksheet) -> Link? {
  phone = sheet.attempt.phone
  keys = phone.presses + sheet.plan
  if keys.is_empty() or keys.size > page_size or sheet.attempt.dialer == :operator { return none }
  Link { dial: number.written(phone.number), plan: written(keys) }
}

// A fresh try with a link's plan in pencil. Returns none unless there's a plan, and all of it can
// be dialed.
pub fn open(errand: Errand, plan: Str) -> Worksheet? {
  if plan.is_empty() { return none }
  Worksheet.pencilled(errand, try read(plan))
}

fn written(keys: [Key]) -> Text {
  var text = ""
  for key in keys {
    text.push(match key {
      :digit(digit) => '0' + u8(digit)
      :erase => 'E'
      :call => 'C'
    })
  }

  text
}

fn read(text: Str) -> List<Key>? {
  var keys = List<Key>()
  for byte in text.bytes {
    keys.push(match byte {
      'E' | 'e' => :erase
      'C' | 'c' => :call
      else => :digit(try Digit.of(try byte.to_digit(10)))
    })
  }

  keys
}
