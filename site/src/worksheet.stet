// A try, and the plan that's been pencilled after it.
import json { Json }
import ./attempt { Attempt, Kept, Press }
import ./book { Errand }
import ./keypad { Key }
import ./operator { Advice }
import ./phone { Phone }
import ./rules { can_finish_in, played }
import ./score { Score }
import ./solver

// A plan holds this many presses.
pub const page_size = 40

// What came of a key that was pressed in pencil. Test one with `is`: in Stet 56's JavaScript, `==`
// takes a press for a full page.
pub type Stroke = pressed(Press) | page_full

// What the pencil makes of a plan: the score that it would earn, or a total that's over par.
pub type Forecast = connects(Score) | at_least(Int)

pub type Worksheet {
  pub readonly attempt: Attempt,
  pub readonly plan: List<Key> = [],
  pub readonly is_pencil_up: Bool = false,
  pub readonly last_stroke: Stroke? = none,
}
  // The plan fits the page, and the real telephone would accept every press of it.
  claim @plan.size <= 40
  claim played(@attempt.phone.number, @attempt.phone.presses + @plan) is not none

  // A connected call and the operator's have no pencil and no plan.
  claim if @attempt.phone.is_connected or @attempt.dialer == :operator {
    not @is_pencil_up and @plan == []
  }

  claim if not @is_pencil_up { @last_stroke is none }

  // Neither a real press nor a hint is ever taken back.
  claim every method {
    @attempt.phone.presses.starts_with(old @attempt.phone.presses)
  }
  claim every method {
    old @attempt.dialer == :player or @attempt.dialer == old @attempt.dialer
  }
  claim every method { @attempt.errand == old @attempt.errand }

  // Whatever leaves the pencil up has left the real try alone.
  claim every method {
    if @is_pencil_up { identical(@attempt, old @attempt) }
  }

pub fn Worksheet.new(take attempt: Attempt) -> Worksheet {
  claim identical(result.attempt, attempt) and result.plan == [] and not result.is_pencil_up

  Worksheet { attempt }
}

// A fresh try, with the pencil up. Returns none for a plan that couldn't have been pencilled.
pub fn Worksheet.pencilled(errand: Errand, take plan: List<Key>) -> Worksheet? {
  attempt = Attempt(errand)
  if not could_be_pencilled(plan, attempt.phone) { return none }
  Worksheet { attempt, plan, is_pencil_up: true }
}

fn could_be_pencilled(plan: [Key], phone: Phone) -> Bool {
  plan.size <= page_size and phone.after_all(plan) is not none
}

// The telephone as it would be after the plan.
fn Worksheet.sketch(self) -> Phone {
  claim result.number == @attempt.phone.number and result.presses == @attempt.phone.presses + @plan
  claim never panics

  @attempt.phone.after_all(@plan) else panic("a plan can always be played")
}

pub fn Worksheet.shown_phone(self) -> Phone {
  claim result.number == @attempt.phone.number
  claim if @is_pencil_up {
    result.presses == @attempt.phone.presses + @plan
  } else {
    result == @attempt.phone
  }

  if @is_pencil_up { @sketch() } else { @attempt.phone }
}

// The latest press on the telephone that's showing.
pub fn Worksheet.shown_press(self) -> Press? {
  if not @is_pencil_up { return @attempt.last_press }
  if @last_stroke is some(:pressed(press)) { press } else { none }
}

pub fn Worksheet.shown_advice(self) -> Advice? {
  claim result == (if @is_pencil_up { none } else { @attempt.advice })

  // Advice is never shown beside a telephone that it isn't about.
  claim if result is some(advice) { advice.is_right_for(@shown_phone()) }

  if @is_pencil_up { none } else { @attempt.advice }
}

// This only counts, and never searches, so it isn't a hint.
pub fn Worksheet.forecast(self) -> Forecast? {
  spec shown = @shown_phone()
  spec to_erase = shown.display.size - shown.right_count()
  spec missing = shown.number.size - shown.right_count()
  spec sum = @attempt.phone.presses.size + @plan.size + to_erase + missing + 1
  claim (result is some(:connects(_))) == (@is_pencil_up and shown.is_connected)
  claim (result is some(:at_least(_)))
    == (@is_pencil_up and not shown.is_connected and sum > @attempt.errand.puzzle.route.size)
  claim if result is some(:at_least(total)) { total == sum }

  // Nobody is put off a plan that could be finished in fewer presses than they're told.
  claim if result is some(:at_least(total)) {
    not can_finish_in(shown.number, shown.presses, total - 1)
  }

  if not @is_pencil_up { return none }
  sketch = @sketch()
  par = @attempt.errand.puzzle.par()
  if sketch.is_connected {
    had_help = @attempt.dialer == :player_with_help
    return :connects(score.rate(sketch.presses.size, par, had_help))
  }

  total = solver.least_total(sketch)
  proof solver.nothing_beats_the_least_total(sketch)
  if total > par { :at_least(total) } else { none }
}

pub fn Worksheet.toggle_pencil(edit self) {
  spec may_pick_up = not old @attempt.phone.is_connected and old @attempt.dialer != :operator
  claim @is_pencil_up == (not old @is_pencil_up and may_pick_up)
  claim identical(@attempt, old @attempt) and @plan == old @plan

  @is_pencil_up = not @is_pencil_up and @attempt.is_players_turn()
  @last_stroke = none
}

// The player's press. Returns it if it went to the real telephone.
pub fn Worksheet.press(edit self, key: Key) -> Press? {
  claim @is_pencil_up == old @is_pencil_up and @attempt.dialer == old @attempt.dialer
  claim (result is some(Press { outcome: :connected, .. }))
    == (@attempt.phone.is_connected and not old @attempt.phone.is_connected)

  // In pencil, a press goes on the plan's end if there's room and the sketch would accept it.
  spec is_pencilled = old @plan.size < 40 and (old self).shown_phone().can_press(key)
  claim if @is_pencil_up {
    result is none and @plan == (if is_pencilled { old @plan + [key] } else { old @plan })
  }

  claim if @is_pencil_up { (@last_stroke is some(:page_full)) == (old @plan.size == 40) }

  // A real press that counts takes its key off the front of the plan, or else drops the plan.
  spec counts = old @attempt.dialer != :operator and old @attempt.phone.can_press(key)
  claim if not @is_pencil_up and counts {
    result?.key == some(key)
      and @attempt.phone.presses == old @attempt.phone.presses + [key]
      and (if (old @plan).first() == some(key) { [key] + @plan == old @plan } else { @plan == [] })
  }

  claim if not @is_pencil_up and not counts {
    @attempt.phone == old @attempt.phone and @plan == old @plan
  }

  if @is_pencil_up {
    @pencil_in(key)
    return none
  }

  press = try @attempt.press(key)
  if press.outcome == :refused { return press }

  // A plan can't go on after a Call that connects, so such a press leaves none.
  proof if @plan.size > 1 {
    rules.plays_each_part(
      @attempt.phone.number,
      old @attempt.phone.presses + @plan,
      @attempt.phone.presses.size + 1,
    )
  }

  if @plan.first() == some(key) { @plan.remove(0) } else { @plan.clear() }
  press
}

fn Worksheet.pencil_in(edit self, key: Key) {
  proved require @is_pencil_up

  if @plan.size == page_size {
    @last_stroke = :page_full
    return
  }

  var sketch = @sketch()
  outcome = sketch.press(key)
  if outcome != :refused { @plan.push(key) }
  @last_stroke = :pressed(Press { key, outcome })
}

pub fn Worksheet.has_plan_in_hand(self) -> Bool { @is_pencil_up and not @plan.is_empty() }

pub fn Worksheet.rub_out(edit self) {
  claim @is_pencil_up == old @is_pencil_up
  claim if @is_pencil_up and old @plan != [] {
    @plan == (old @plan)[..old @plan.size - 1]
  } else {
    identical(self, old self)
  }

  if not @has_plan_in_hand() { return }
  _ = @plan.pop()
  @last_stroke = none
}

// Makes the plan's presses for real, and returns the last of them.
pub fn Worksheet.dial_plan(edit self) -> Press? {
  spec may_dial = old @is_pencil_up and old @plan != []
  claim if not may_dial { result is none and identical(self, old self) }
  claim if may_dial {
    not @is_pencil_up and @plan == [] and result?.key == (old @plan).last()
  }

  claim (result is some(Press { outcome: :connected, .. }))
    == (@attempt.phone.is_connected and not old @attempt.phone.is_connected)

  // The player gets just the telephone that the pencil showed, and it isn't a hint.
  claim if may_dial { @attempt.phone == (old self).shown_phone() }
  claim @attempt.dialer == old @attempt.dialer

  // It connects just if the pencil said so, and for the presses and stars that it said.
  claim if may_dial {
    if (old self).forecast() is some(:connects(promised)) {
      @attempt.score() == some(promised)
    } else {
      not @attempt.phone.is_connected
    }
  }

  // It's no better or worse than the same try with those keys pressed by hand.
  claim every by_hand: Attempt {
    if may_dial
        and by_hand.errand == old @attempt.errand
        and by_hand.dialer == old @attempt.dialer
        and by_hand.phone.presses == old @attempt.phone.presses + old @plan {
      @attempt.phone == by_hand.phone and @attempt.score() == by_hand.score()
    }
  }

  if not @has_plan_in_hand() { return none }
  @toggle_pencil()
  var last: Press? = none
  for at, key in copy @plan {
    invariant not @is_pencil_up and @plan == (old @plan)[at..]
    invariant @attempt.errand == old @attempt.errand and @attempt.dialer == old @attempt.dialer
    invariant @attempt.phone.presses == old @attempt.phone.presses + (old @plan)[..at]
    invariant at == 0 or last?.key == some((old @plan)[at - 1])
    invariant (last is some(Press { outcome: :connected, .. })) == @attempt.phone.is_connected

    proof rules.plays_each_part(
      @attempt.phone.number,
      @attempt.phone.presses + @plan,
      @attempt.phone.presses.size + 1,
    )
    last = @press(key)
  }

  last
}

pub fn Worksheet.ask_operator(edit self) {
  claim not @is_pencil_up and @plan == old @plan and @attempt.phone == old @attempt.phone
  claim @attempt.phone.is_connected or @attempt.dialer == :operator or @shown_advice() is not none

  if @is_pencil_up { @toggle_pencil() }
  @attempt.ask_operator()
}

pub fn Worksheet.show_next_press(edit self) -> Press? { @attempt.show_next_press() }

// What a tab keeps of the pencil. It's saved apart from the try, so that the try can do without it.
pub data KeptPlan { follows: Kept, plan: List<Key>, is_pencil_up: Bool }
pub KeptPlan is Json { is_saved = true }

pub fn Worksheet.kept_plan(self) -> KeptPlan? {
  claim (result is none) == (not @is_pencil_up and @plan == [])

  if not @is_pencil_up and @plan.is_empty() { return none }
  KeptPlan { follows: try @attempt.kept(), plan: @plan, is_pencil_up: @is_pencil_up }
}

// A plan that's another try's, or that couldn't have been pencilled, is left out.
pub fn Worksheet.resume(take attempt: Attempt, kept: KeptPlan?) -> Worksheet {
  claim identical(result.attempt, attempt)
  claim if kept is some(found)
      and attempt.kept() == some(found.follows)
      and found.plan.size <= 40
      and played(attempt.phone.number, attempt.phone.presses + found.plan) is not none {
    result.plan == found.plan and result.is_pencil_up == found.is_pencil_up
  } else {
    result.plan == [] and not result.is_pencil_up
  }

  KeptPlan { follows, plan, is_pencil_up } = kept else return Worksheet(attempt)
  if attempt.kept() != some(follows) or not could_be_pencilled(plan, attempt.phone) {
    return Worksheet(attempt)
  }

  Worksheet { attempt, plan, is_pencil_up }
}

// A reload never loses a plan, or moves the pencil.
pub proof fn outlasts_a_reload(sheet: Worksheet) {
  claim if not sheet.attempt.phone.is_connected and sheet.attempt.dialer != :operator {
    after_a_reload(sheet) is some(back)
      and back.plan == sheet.plan
      and back.is_pencil_up == sheet.is_pencil_up
      and back.shown_phone() == sheet.shown_phone()
  }
}

// Only that claim calls this.
fn after_a_reload(sheet: Worksheet) -> Worksheet? {
  back = try attempt.after_a_reload(sheet.attempt)
  kept = sheet.kept_plan() else return Worksheet.resume(back, none)
  Worksheet.resume(back, json.try_decode<KeptPlan>(json.encode(kept)))
}
