// A player's presses as a link carries them, such as 7458EE7C, for a friend to open in pencil.
import ./book { Errand }
import ./keypad { Digit, Key }
import ./number
import ./rules { played }
import ./worksheet { Worksheet, page_size }

// The two values that address.stet puts in the link.
pub data Link { dial: Text, plan: Text }

// Returns none if there's nothing to send, or more than a friend's plan would hold.
pub fn of(sheet: Worksheet) -> Link? {
  spec sent = sheet.attempt.phone.presses + sheet.plan
  claim (result is none) == (sent == [] or sent.size > 40 or sheet.attempt.dialer == :operator)
  claim if result is some(link) {
    link.dial == number.written(sheet.attempt.phone.number) and spells(link.plan.bytes, sent)
  }

  phone = sheet.attempt.phone
  keys = phone.presses + sheet.plan
  if keys.is_empty() or keys.size > page_size or sheet.attempt.dialer == :operator { return none }
  Link { dial: number.written(phone.number), plan: written(keys) }
}

// A fresh try with a link's plan in pencil. Returns none unless there's a plan, and all of it can
// be dialed.
pub fn open(errand: Errand, plan: Str) -> Worksheet? {
  claim if result is some(sheet) {
    sheet.is_pencil_up and sheet.plan != [] and spells(plan.bytes, sheet.plan)
  }

  // Every plan that could be pencilled is opened. A Worksheet's own claims rule out any other.
  claim every keys: List<Key> {
    if spells(plan.bytes, keys)
        and 1 <= keys.size <= 40
        and played(errand.puzzle.number, keys) is not none {
      result is some(sheet) and sheet.plan == keys
    }
  }

  // Opening a link makes no real press, isn't a hint, and leaves nothing to record.
  claim if result is some(sheet) {
    sheet.attempt.errand == errand
      and sheet.attempt.phone.presses == []
      and sheet.attempt.dialer == :player
      and sheet.attempt.score() is none
  }

  if plan.is_empty() { return none }
  Worksheet.pencilled(errand, try read(plan))
}

// A copied link opens on a sketch of exactly the telephone that the sender's presses and plan make.
pub proof fn shows_the_senders_telephone(sender: Worksheet, errand: Errand) {
  spec phone = sender.attempt.phone
  claim if of(sender) is some(link) { number.read(link.dial) == some(phone.number) }
  claim if of(sender) is some(link) and errand.puzzle.number == phone.number {
    open(errand, link.plan) is some(friend)
      and friend.is_pencil_up
      and phone.after_all(sender.plan) == some(friend.shown_phone())
  }
}

// Whether the text has one character for each of these keys, and no others.
pub spec fn spells(text: [u8], keys: [Key]) -> Bool {
  text.size == keys.size and every i, key in keys {
    match key {
      :digit(digit) => text[i] == '0' + digit
      :erase => text[i] is 'E' | 'e'
      :call => text[i] is 'C' | 'c'
    }
  }
}

fn written(keys: [Key]) -> Text {
  claim spells(result.bytes, keys)

  var text = ""
  for key in keys {
    text.push(match key {
      :digit(digit) => '0' + u8(digit)
      :erase => 'E'
      :call => 'C'
    })
  }

  text
}

fn read(text: Str) -> List<Key>? {
  claim if result is some(found) { spells(text.bytes, found) }
  claim every meant: List<Key> {
    if spells(text.bytes, meant) { result == some(meant) }
  }

  var keys = List<Key>()
  for byte in text.bytes {
    keys.push(match byte {
      'E' | 'e' => :erase
      'C' | 'c' => :call
      else => :digit(try Digit.of(try byte.to_digit(10)))
    })
  }

  keys
}
