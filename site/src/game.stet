// The call that's being made, and the player's records.
import locale
import router
import storage
import time
import widgets/toasts
import ./book { Errand }
import ./directory
import ./keypad { Key }
import ./number
import ./operator { Advice }
import ./phone { Outcome, Phone }
import ./score { Records, Score }
import ./sound

const demonstration_pace = 1200ms

pub type Dialer = player | player_with_help | operator
pub data Press { key: Key, outcome: Outcome }

live saved = storage.slot("restless-telephone.records", Records())
pub live records = @saved.value

pub var errand = linked_errand() else (book.next_listing(@records) else book.listings[0]).errand()
pub var phone = Phone(@errand.puzzle.number)
pub var dialer = Dialer.player
pub var last_press: Press? = none
pub var advice: Advice? = none

pub live par = @errand.puzzle.par()
pub live is_players_turn = not @phone.is_connected and @dialer != :operator
pub live best = @records.get(@phone.number)
pub live next_listing = book.next_listing(@records, after: book.position_of(@phone.number))

pub live final_score: Score? = if @phone.is_connected and @dialer != :operator {
  score.rate(@phone.presses.size, @par, had_help: @dialer == :player_with_help)
} else {
  none
}

pub fn today() -> time.Date { locale.local_date(Clock.now()) else time.date(Clock.now()) }

// The address names the number, as in ?dial=404, so that a call can be sent to a friend.
fn linked_errand() -> Errand? {
  directory.look_up(try number.read(try router.query("dial")), today())
}

task report_broken_link {
  asked = router.query("dial") else return
  if number.read(asked) != some(@phone.number) {
    toasts.show("That link has no number that can be dialed.", kind: :warning)
  }
}

pub fn open(take chosen: Errand) {
  router.replace("?dial={number.written(chosen.puzzle.number)}")
  @errand = chosen
  start_over()
}

pub fn start_over() {
  demonstrate.stop()
  reset(:player)
}

fn reset(dialer: Dialer) {
  @phone = Phone(@errand.puzzle.number)
  @dialer = dialer
  @last_press = none
  @advice = none
}

pub fn press(key: Key) {
  if @is_players_turn { make_press(key) }
}

fn make_press(key: Key) {
  outcome = @phone.press(key)
  @last_press = Press { key, outcome }
  sound.play(key, outcome)
  if outcome != :refused { @advice = none }
  if outcome == :connected { save_score() }
}

pub fn ask_operator() {
  if not @is_players_turn { return }
  @advice = operator.advise(@errand.puzzle, @phone)
  if @advice is some(:press(_, _)) { @dialer = :player_with_help }
}

// The operator dials the number's checked sequence, slowly enough to follow.
pub action demonstrate() {
  restart if running

  reset(:operator)
  for key in copy @errand.puzzle.route {
    await sleep(demonstration_pace)
    make_press(key)
  }
}

fn save_score() {
  earned = @final_score else return
  dialed = @phone.number
  @saved.change(it => it.add(dialed, earned))
}
