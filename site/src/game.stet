// The call that's being made, and all that the player can do to it.
import ./address
import ./attempt { Attempt, Press }
import ./book { Errand }
import ./kept_try
import ./keypad { Key }
import ./link
import ./opening
import ./records
import ./sound
import ./worksheet { Worksheet }

const demonstration_pace = 1200ms

var current = opening.first_worksheet()

// The controls that act on a try have this as their key. Each try then gets its own, and the focus
// can't stay on one, or come back to it from a dialog, for an Enter that wasn't meant for it.
pub var try_id = 0

pub live errand = @current.attempt.errand
pub live real_phone = @current.attempt.phone
pub live dialer = @current.attempt.dialer
pub live is_players_turn = @current.attempt.is_players_turn()
pub live final_score = @current.attempt.score()

pub live plan = @current.plan
pub live is_pencil_up = @current.is_pencil_up
pub live has_plan_in_hand = @current.has_plan_in_hand()
pub live found_page_full = @current.last_stroke is some(:page_full)
pub live forecast = @current.forecast()
pub live link_to_send = link.of(@current)

// While the pencil is up, these are about the sketch and not the real telephone.
pub live shown_phone = @current.shown_phone()
pub live shown_press = @current.shown_press()
pub live shown_advice = @current.shown_advice()

pub live par = @errand.puzzle.par()
pub live best = records.all.get(@real_phone.number)
pub live next_listing = book.next_listing(records.all, after: book.position_of(@real_phone.number))

pub fn press(key: Key) {
  made = @current.press(key)
  keep_try()
  if made is some(real) { follow_up(real) }
}

fn follow_up(made: Press) {
  sound.play(made.key, made.outcome)
  if made.outcome == :connected { save_score() }
}

pub fn toggle_pencil() {
  claim never uses sound.play

  @current.toggle_pencil()
  keep_try()
}

pub fn rub_out() {
  claim never uses sound.play

  if not @has_plan_in_hand { return }
  @current.rub_out()
  keep_try()
}

pub fn dial_plan() {
  last = @current.dial_plan() else return
  keep_try()
  follow_up(last)
}

pub fn ask_operator() {
  @current.ask_operator()
  keep_try()
}

pub fn open(take chosen: Errand) {
  demonstrate.stop()
  begin(Attempt(chosen))
  address.show(@real_phone.number)
}

pub fn start_over() {
  demonstrate.stop()
  begin(Attempt(@errand))
}

// The operator dials the number's checked sequence, slowly enough to follow.
pub action demonstrate() {
  restart if running

  begin(Attempt.by_operator(@errand))
  while not @real_phone.is_connected {
    await sleep(demonstration_pace)
    made = @current.show_next_press() else return
    sound.play(made.key, made.outcome)
  }
}

fn begin(take fresh: Attempt) {
  @current = Worksheet(fresh)
  @try_id += 1
  keep_try()
}

// This follows every change to the current try or its plan.
pub fn keep_try() { kept_try.write(@current) }

fn save_score() { records.save_score_of(@current.attempt) }
