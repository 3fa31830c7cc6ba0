// The call that's being made, and the player's records.
import storage
import ./book { Errand }
import ./keypad { Key }
import ./phone { Outcome, Phone }
import ./score { Records, Score }

pub data Press { key: Key, outcome: Outcome }

live saved = storage.slot("restless-telephone.records", Records())
pub live records = @saved.value

pub var errand = book.next_errand(@records) else book.errands[0]
pub var phone = Phone(@errand.puzzle.number)
pub var last_press: Press? = none

pub live par = @errand.puzzle.par()
pub live best = @records.get(@phone.number)
pub live next_errand = book.next_errand(@records, after: book.position_of(@phone.number))

pub live final_score: Score? = if @phone.is_connected {
  score.rate(@phone.presses.size, @par, false)
} else {
  none
}

pub fn open(take chosen: Errand) {
  @errand = chosen
  start_over()
}

pub fn start_over() {
  @phone = Phone(@errand.puzzle.number)
  @last_press = none
}

pub fn press(key: Key) {
  outcome = @phone.press(key)
  @last_press = Press { key, outcome }
  if outcome == :connected { save_score() }
}

fn save_score() {
  earned = @final_score else return
  dialed = @phone.number
  @saved.change(it => it.add(dialed, earned))
}
