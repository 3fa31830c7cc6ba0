// The call that's being made.
import ./keypad { Key }
import ./phone { Outcome, Phone }
import ./puzzle { Puzzle }

pub data Press { key: Key, outcome: Outcome }

const first_puzzle = Puzzle.of([5, 8, 9]) else panic("589 can be dialed")

pub var phone = Phone(first_puzzle.number)
pub var last_press: Press? = none

pub fn press(key: Key) { @last_press = Press { key, outcome: @phone.press(key) } }
