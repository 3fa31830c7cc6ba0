// The call that's being made, and the player's records.
import json
import locale
import router
import storage
import time
import widgets/toasts
import ./attempt { Attempt, Press }
import ./book { Errand }
import ./directory
import ./keypad { Key }
import ./number
import ./score { Records }
import ./sound

const demonstration_pace = 1200ms
const records_key = "restless-telephone.records"

live saved = storage.slot(records_key, Records(), from_text: score.salvage)
pub live records = @saved.value

// This slot reads the same text all or nothing, which tells whether any of it was left out.
live saved_whole = storage.slot(records_key, Records())
pub live are_records_damaged = @saved_whole.is_unreadable

var current =
  Attempt(linked_errand() else (book.next_listing(@records) else book.listings[0]).errand())

pub live errand = @current.errand
pub live phone = @current.phone
pub live dialer = @current.dialer
pub live last_press = @current.last_press
pub live advice = @current.advice
pub live is_players_turn = @current.is_players_turn()
pub live final_score = @current.score()

pub live par = @errand.puzzle.par()
pub live best = @records.get(@phone.number)
pub live next_listing = book.next_listing(@records, after: book.position_of(@phone.number))

pub fn today() -> time.Date { locale.local_date(Clock.now()) else time.date(Clock.now()) }

// The address names the number, as in ?dial=404, so that a call can be sent to a friend.
fn linked_errand() -> Errand? {
  directory.look_up(try number.read(try router.query("dial")), today())
}

task report_broken_link {
  asked = router.query("dial") else return
  if number.read(asked) != some(@phone.number) {
    toasts.show("That link has no number that can be dialed.", kind: :warning)
  }
}

pub fn open(take chosen: Errand) {
  router.replace("?dial={number.written(chosen.puzzle.number)}")
  demonstrate.stop()
  @current = Attempt(chosen)
}

pub fn start_over() {
  demonstrate.stop()
  @current = Attempt(@errand)
}

pub fn press(key: Key) {
  made = @current.press(key) else return
  sound.play(made.key, made.outcome)
  if made.outcome == :connected { save_score() }
}

pub fn ask_operator() { @current.ask_operator() }

// The operator dials the number's checked sequence, slowly enough to follow.
pub action demonstrate() {
  restart if running

  @current = Attempt.by_operator(@errand)
  while not @phone.is_connected {
    await sleep(demonstration_pace)
    made = @current.show_next_press() else return
    sound.play(made.key, made.outcome)
  }
}

fn save_score() {
  mend_records()
  finished = copy @current
  @saved.change(it => finished.add_score_to(edit it))
}

// The slot wouldn't do this. It sets aside only text that it can't read at all, and writes nothing
// for a try that beats no record.
fn mend_records() {
  text = Storage.get(:local, records_key) else return
  if json.try_decode<Records>(text) is not none { return }
  _ = Storage.set(:local, "{records_key}.unread", text)
  _ = Storage.set(:local, records_key, json.encode(score.salvage(text) else Records()))
}
