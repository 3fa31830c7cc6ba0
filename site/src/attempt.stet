// One try at an errand, from a fresh start until it connects or is given up.
import json { Json }
import ./book { Errand }
import ./keypad { Key }
import ./number { Number }
import ./operator { Advice }
import ./phone { Outcome, Phone }
import ./rules { can_finish_in, is_quickest_finish, played }
import ./score { Records, Score }

pub type Dialer = player | player_with_help | operator
pub data Press { key: Key, outcome: Outcome }

pub type Attempt {
  pub readonly errand: Errand,
  pub readonly phone: Phone,
  pub readonly dialer: Dialer,
  pub readonly last_press: Press? = none,
  pub readonly advice: Advice? = none,

  // What hints are read from. It's the puzzle's route, until the operator has had to find another.
  operators_route: List<Key>,
}
  claim @phone.number == @errand.puzzle.number
  claim operator.is_best_route_for(@operators_route, @phone.number, @phone.presses)
  claim if @advice is some(:press(key, _)) {
    operator.keeps_to(@operators_route, @phone.presses + [key])
  }

  // Advice is never left over from an earlier press, and a hint is never free.
  claim every method { @phone == old @phone or @advice is none }
  claim if @advice is some(advice) { advice.is_right_for(@phone) }
  claim if @advice is some(:press(_, _)) { @dialer == :player_with_help }

  // The operator only ever dials the number's own route.
  claim if @dialer == :operator { @errand.puzzle.route.starts_with(@phone.presses) }

  claim every method { @errand == old @errand }

  // The telephone changes by one press, or not at all.
  claim every method {
    @phone == old @phone or any key: Key { @phone.presses == old @phone.presses + [key] }
  }

  // A hint stays counted, and the operator's call never becomes the player's.
  claim every method {
    @dialer == old @dialer or (old @dialer == :player and @dialer == :player_with_help)
  }

pub fn Attempt.new(take errand: Errand) -> Attempt {
  claim result.errand == errand and result.phone.presses == [] and result.dialer == :player
  claim result.last_press is none and result.advice is none

  phone = Phone(errand.puzzle.number)
  operators_route = errand.puzzle.route
  Attempt { errand, phone, dialer: :player, operators_route }
}

pub fn Attempt.by_operator(take errand: Errand) -> Attempt {
  claim result.errand == errand and result.phone.presses == [] and result.dialer == :operator

  phone = Phone(errand.puzzle.number)
  operators_route = errand.puzzle.route
  Attempt { errand, phone, dialer: :operator, operators_route }
}

pub fn Attempt.is_players_turn(self) -> Bool { not @phone.is_connected and @dialer != :operator }

// The player's press. Returns none if it isn't their turn.
pub fn Attempt.press(edit self, key: Key) -> Press? {
  spec is_accepted = old @dialer != :operator and old @phone.can_press(key)
  claim if is_accepted {
    @phone.presses == old @phone.presses + [key]
  } else {
    @phone == old @phone
  }

  claim @dialer == old @dialer
  claim (result is some(Press { outcome: :connected, .. }))
    == (@phone.is_connected and not old @phone.is_connected)

  if not @is_players_turn() { return none }
  press = Press { key, outcome: @phone.press(key) }
  @last_press = press
  if press.outcome != :refused { @advice = none }
  press
}

// The operator's next press. Returns none once they've finished, or if the call isn't theirs.
pub fn Attempt.show_next_press(edit self) -> Press? {
  claim if old @dialer == :operator and old @phone.presses.size < @errand.puzzle.route.size {
    @phone.presses.size == old @phone.presses.size + 1
  } else {
    identical(self, old self)
  }

  if @dialer != :operator { return none }
  key = try @errand.puzzle.route.get(@phone.presses.size)
  proof rules.plays_each_part(@phone.number, @errand.puzzle.route, @phone.presses.size + 1)
  press = Press { key, outcome: @phone.press(key) }
  @last_press = press
  @advice = none
  press
}

pub fn Attempt.ask_operator(edit self) {
  spec may_ask = old @dialer != :operator and not old @phone.is_connected
  claim @phone == old @phone
  claim if may_ask { @advice is not none } else { identical(self, old self) }
  claim if may_ask and @phone.presses == [] { @advice is some(:press(_, _)) }

  // Nobody is told to start over while they can still make par.
  claim if may_ask and can_finish_in(@phone.number, @phone.presses, @errand.puzzle.route.size) {
    @advice is some(:press(_, _))
  }

  // Being told to start over isn't a hint.
  claim if @advice is not some(:press(_, _)) { @dialer == old @dialer }

  if not @is_players_turn() { return }
  advice = operator.advise(@phone, @errand.puzzle.par(), edit @operators_route)
  if advice is :press(_, _) { @dialer = :player_with_help }
  @advice = advice
}

// A player who does as a hint says gets the next one too, and so is led all the way to an answer.
pub proof fn hints_go_on(call: Attempt) {
  claim if follow_hint_and_ask_again(call) is some(next) {
    next.phone.is_connected or next.advice is some(:press(_, _))
  }
}

// Only that claim calls this. It returns none if there's no hint to follow.
fn follow_hint_and_ask_again(call: Attempt) -> Attempt? {
  :press(key, _) = try call.advice else return none
  var next = copy call
  _ = next.press(key)
  next.ask_operator()
  next
}

// What a tab keeps of an unfinished try. The presses are played again to get the rest.
pub data Kept { number: Number, presses: List<Key>, had_hint: Bool }
pub Kept is Json { is_saved = true }

// Returns none for a connected call, or the operator's.
pub fn Attempt.kept(self) -> Kept? {
  claim (result is none) == (@phone.is_connected or @dialer == :operator)

  if not @is_players_turn() { return none }
  Kept { number: @phone.number, presses: @phone.presses, had_hint: @dialer == :player_with_help }
}

// Returns none unless this is an unfinished try at the errand's number.
pub fn Attempt.resume(errand: Errand, kept: Kept) -> Attempt? {
  spec is_unfinished = played(kept.number, kept.presses) is some(end) and not end.is_connected
  claim (result is not none) == (kept.number == errand.puzzle.number and is_unfinished)
  claim if result is some(call) {
    call.errand == errand
      and call.phone.presses == kept.presses
      and call.dialer == (if kept.had_hint { :player_with_help } else { :player })
  }

  if kept.number != errand.puzzle.number { return none }
  var call = Attempt(errand)
  if kept.presses.last() is some(last) {
    call.phone = try call.phone.after_all(kept.presses[..kept.presses.size - 1])

    // The last press is made as the player's, so that the page can still say what it did.
    if not call.phone.can_press(last) { return none }
    _ = call.press(last)
  }

  if call.phone.is_connected { return none }
  if kept.had_hint { call.dialer = :player_with_help }
  call
}

// A reload never changes an unfinished try's telephone, lowers its count or forgets its hint.
pub proof fn outlasts_a_reload(call: Attempt) {
  claim if not call.phone.is_connected and call.dialer != :operator {
    after_a_reload(call) is some(back) and back.phone == call.phone and back.dialer == call.dialer
  }
}

// Only claims call this.
pub fn after_a_reload(call: Attempt) -> Attempt? {
  Attempt.resume(call.errand, try json.try_decode<Kept>(json.encode(try call.kept())))
}

// Only a call that the player connected has a score.
pub fn Attempt.score(self) -> Score? {
  claim (result is not none) == (@phone.is_connected and @dialer != :operator)
  claim if result is some(earned) {
    earned
      == score.rate(@phone.presses.size, @errand.puzzle.route.size, had_help: @dialer != :player)
  }

  // Three stars go to just those who had no help, and whom nobody could have beaten.
  claim if result is some(earned) {
    (earned.stars == 3)
      == (@dialer == :player and is_quickest_finish(@phone.number, [], @phone.presses))
  }

  if not @phone.is_connected or @dialer == :operator { return none }
  score.rate(@phone.presses.size, @errand.puzzle.par(), had_help: @dialer == :player_with_help)
}

pub fn Attempt.add_score_to(self, edit records: Records) {
  spec dialed = @errand.puzzle.number
  claim if @score() is some(earned) {
    records.get(dialed) is some(kept)
      and score.is_as_good(kept, earned)
      and (kept == earned or (old records).get(dialed) == some(kept))
  } else {
    identical(records, old records)
  }

  claim every other: Number {
    other == dialed or records.get(other) == (old records).get(other)
  }

  claim if (old records).get(dialed) is some(before) {
    records.get(dialed) is some(kept) and score.is_as_good(kept, before)
  }

  if @score() is some(earned) { records.add(@phone.number, earned) }
}
