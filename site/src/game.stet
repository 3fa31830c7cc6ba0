// The call that's being made.
import json
import widgets/toasts
import ./address
import ./attempt { Attempt, Kept, Press }
import ./book { Errand }
import ./directory
import ./keypad { Key }
import ./link
import ./records
import ./sound
import ./worksheet { KeptPlan, Worksheet }

const demonstration_pace = 1200ms
const try_key = "restless-telephone.try"
const plan_key = "restless-telephone.plan"

// What the address asked for as the page loaded.
var wish = address.read()
var current = opening_worksheet()

// The controls that act on a try have this as their key. Each try then gets its own, and the focus
// can't stay on one, or come back to it from a dialog, for an Enter that wasn't meant for it.
pub var try_number = 0

pub live errand = @current.attempt.errand
pub live phone = @current.attempt.phone
pub live dialer = @current.attempt.dialer
pub live is_players_turn = @current.attempt.is_players_turn()
pub live final_score = @current.attempt.score()

pub live plan = @current.plan
pub live is_pencil_up = @current.is_pencil_up
pub live has_plan_in_hand = @current.has_plan_in_hand()
pub live found_page_full = @current.last_stroke is some(:page_full)
pub live forecast = @current.forecast()
pub live link_to_send = link.of(@current)

// While the pencil is up, these are about the sketch and not the real telephone.
pub live shown_phone = @current.shown_phone()
pub live last_press = @current.shown_press()
pub live advice = @current.shown_advice()

pub live par = @errand.puzzle.par()
pub live best = records.all.get(@phone.number)
pub live next_listing = book.next_listing(records.all, after: book.position_of(@phone.number))

fn opening_worksheet() -> Worksheet {
  claim never uses sound.play
  claim never uses Storage.set

  if @wish is :call_in_pencil(sent) { return sent }
  kept = kept_try()
  chosen = match @wish {
    :call(errand) | :call_with_bad_plan(errand) => errand
    else => kept_errand(kept) else (book.next_listing(records.all) else book.listings[0]).errand()
  }

  if kept is some(found) and Attempt.resume(chosen, found) is some(resumed) {
    return Worksheet.resume(resumed, kept_plan())
  }

  Worksheet(Attempt(chosen))
}

fn kept_errand(kept: Kept?) -> Errand? { directory.look_up(try kept?.number, directory.today()) }

fn kept_try() -> Kept? { json.try_decode<Kept>(try Storage.get(:session, try_key)) }

fn kept_plan() -> KeptPlan? {
  json.try_decode<KeptPlan>(try Storage.get(:session, plan_key))
}

// This follows every change to the current try or its plan.
fn keep_try() {
  keep(try_key, @current.attempt.kept().map(kept => json.encode(kept)))
  keep(plan_key, @current.kept_plan().map(kept => json.encode(kept)))
}

// If a text can't be saved, the older one has to go, or a reload would take back presses or a hint,
// or bring back what's been dropped. One that's there already is left alone, so that pencilling
// can't cost a player the real try when storage is full.
fn keep(key: Str, text: Text?) {
  if Storage.get(:session, key) == text or Storage.set(:session, key, text) { return }
  _ = Storage.set(:session, key, none)
}

// The tab's other pages share its one kept try, which has to be that of the page that's showing.
task replace_another_pages_try {
  if Storage.get(:session, try_key) is not none { keep_try() }
  loop {
    // Back can show this page again just as it was left, without loading it.
    await Window.wait_for(["pagehide"])
    await Window.wait_for(["pageshow"])
    keep_try()
  }
}

task settle_link {
  claim never uses save_score
  claim never uses sound.play

  match @wish {
    :nothing | :call(_) => {}
    :bad_number => toasts.show("That link has no number that can be dialed.", kind: :warning)
    :call_with_bad_plan(_) => toasts.show("That link's presses can't be dialed.", kind: :warning)
    :call_in_pencil(_) => {
      // The plan moves from the address to the tab, or a reload would take back presses and hints.
      keep_try()
      address.show(@phone.number)
    }
  }
}

fn begin(take fresh: Attempt) {
  @current = Worksheet(fresh)
  @try_number += 1
  keep_try()
}

pub fn open(take chosen: Errand) {
  demonstrate.stop()
  begin(Attempt(chosen))
  address.show(@phone.number)
}

pub fn start_over() {
  demonstrate.stop()
  begin(Attempt(@errand))
}

pub fn press(key: Key) {
  made = @current.press(key)
  keep_try()
  if made is some(real) { follow_up(real) }
}

fn follow_up(made: Press) {
  sound.play(made.key, made.outcome)
  if made.outcome == :connected { save_score() }
}

pub fn toggle_pencil() {
  claim never uses sound.play

  @current.toggle_pencil()
  keep_try()
}

pub fn rub_out() {
  claim never uses sound.play

  if not @has_plan_in_hand { return }
  @current.rub_out()
  keep_try()
}

pub fn dial_plan() {
  last = @current.dial_plan() else return
  keep_try()
  follow_up(last)
}

pub fn ask_operator() {
  @current.ask_operator()
  keep_try()
}

// The operator dials the number's checked sequence, slowly enough to follow.
pub action demonstrate() {
  restart if running

  begin(Attempt.by_operator(@errand))
  while not @phone.is_connected {
    await sleep(demonstration_pace)
    made = @current.show_next_press() else return
    sound.play(made.key, made.outcome)
  }
}

fn save_score() { records.save_score_of(@current.attempt) }
