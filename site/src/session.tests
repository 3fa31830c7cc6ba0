// Whole sessions on the page, beside the plain telephone and a plain list of records.
import json
import random
import test_tabs { BrowserTab, css, open_tab, wait }
import ./book
import ./helpers {
  address_in, caption, choose_in_the_book, count, layout, note, plan, records_key, stars_won, tally,
}
import ./keypad { Spot, symbol }
import ./model { Model }

with test_tabs

table Callee | title: Str  | number: Str | par: Int {
  grandma    | "Grandma"   | "589"       | 4
  diner      | "The diner" | "86"        | 5
}

type Step =
  | press(Spot)
  | finish
  | ask
  | start_over
  | open(Callee)
  | reload
  | watch
  | pause
  | pencil
  | rub_out
  | dial_it
  | follow_plan
  | open_own_link

// A step that's listed twice is drawn twice as often.
const other_steps: List<Step> = [
  :finish, :finish, :finish, :ask, :start_over, :open(:grandma), :open(:diner), :reload, :watch,
  :watch, :pause,
]

const pencil_steps: List<Step> = [
  :pencil, :pencil, :pencil, :pencil, :rub_out, :rub_out, :dial_it, :dial_it, :follow_plan,
  :follow_plan, :finish, :finish, :ask, :reload, :reload, :start_over, :watch,
]

const link_steps: List<Step> = [
  :open_own_link, :open_own_link, :open_own_link, :open_own_link, :pencil, :rub_out, :dial_it,
  :dial_it, :follow_plan, :finish, :ask, :reload, :reload, :start_over, :watch, :pause,
]

// A pencilled press, and the telephone that it leaves.
data Pencilled { spot: Int, symbol: u8, phone: Model }

data Best { stars: Int, presses: Int }
data Saved { best: Map<Text, Best> }
Best is json.Json
Saved is json.Json

data Session {
  callee: Callee = :grandma,
  phone: Model = Model { number: "589" },
  pressed_spots: List<Int> = [],
  had_hint: Bool = false,
  is_watching: Bool = false,
  is_pencil_up: Bool = false,
  plan: List<Pencilled> = [],
  best: Map<Text, Best> = Map(),
}

fn Session.start(edit self, callee: Callee) {
  self = Session { callee, phone: Model { number: callee.number }, best: @best }
}

fn Session.stars(self) -> Int {
  if not @phone.is_connected or @is_watching { return 0 }
  @stars_for(@phone.press_count)
}

fn Session.stars_for(self, presses: Int) -> Int {
  over = presses - @callee.par
  if @had_hint or over > 4 { 1 } else if over > 0 { 2 } else { 3 }
}

fn Session.shown(self) -> Model {
  if @is_pencil_up and @plan.last() is some(last) { last.phone } else { @phone }
}

fn Session.can_copy(self) -> Bool {
  not @is_watching and 1 <= @phone.press_count + @plan.size <= 40
}

fn Session.pencils_words(self) -> List<Text> {
  if not @is_pencil_up { return [] }
  shown = @shown()
  var total = @phone.press_count + @plan.size
  if shown.is_connected {
    stars = ["", "one star", "two stars", "three stars"][@stars_for(total)]
    return ["That would connect in {total} presses, for {stars}."]
  }

  var display = copy shown.display
  while not shown.number.starts_with(display) {
    display.truncate(display.size - 1)
    total += 1
  }

  total += shown.number.size - display.size + 1
  if total > @callee.par { ["At least {total} presses this way."] } else { [] }
}

fn Session.press(edit self, tab: BrowserTab, spot: Int) {
  pressed = @shown().layout[spot]
  tab.press(match pressed {
    '<' => "backspace"
    'C' => "c"
    else => "{Char(pressed)}"
  })

  if @is_pencil_up { @pencil_in(spot) } else if not @is_watching { @press_for_real(spot) }
}

fn Session.pencil_in(edit self, spot: Int) {
  phone = @shown().after(spot) else return
  if @plan.size < 40 {
    @plan.push(Pencilled { spot, symbol: @shown().layout[spot], phone })
  }
}

fn Session.press_for_real(edit self, spot: Int) {
  @phone = @phone.after(spot) else return
  @pressed_spots.push(spot)
  if @plan.first()?.spot == some(spot) { @plan.remove(0) } else { @plan.clear() }
  if not @phone.is_connected { return }
  earned = Best { stars: @stars(), presses: @phone.press_count }
  before = @best.get(@phone.number) else earned
  is_worse = (earned.stars, -earned.presses) < (before.stars, -before.presses)
  @best[@phone.number] = if is_worse { before } else { earned }
}

fn fewest_presses(phone: Model) -> Int {
  var count = 0
  while not phone.can_finish_within(count) { count += 1 }
  count
}

fn Session.take_step(edit self, tab: BrowserTab, step: Step) {
  is_players_turn = not @phone.is_connected and not @is_watching
  match step {
    :press(spot) => @press(tab, spot)
    :finish if is_players_turn => for left in reverse 0..fewest_presses(@shown()) {
      spots: List<Int> = List.filled_by(12, spot => spot)
      best = spots.first_where(
        spot => @shown().after(spot) is some(next) and next.can_finish_within(left)
      )
      @press(tab, best else panic("no way on"))
    }
    :ask => {
      tab.press("o")
      if is_players_turn {
        @had_hint = true
        @is_pencil_up = false
        expect caption(tab)[1].contains("You’re {fewest_presses(@phone)} press")
      }
    }
    :start_over => {
      tab.press("r")
      @start(@callee)
    }
    :open(callee) => {
      choose_in_the_book(tab, callee.title)
      @start(callee)
    }
    :reload => {
      tab.reload()
      if not is_players_turn { @start(@callee) }
    }
    :watch if @phone.is_connected => {
      wait(1s)
      tab.click("Watch it in par")
      @start(@callee)
      @is_watching = true
    }
    :pause => {
      wait(10s)
      if @is_watching and not @phone.is_connected {
        for key in book.listings[Int(@callee)].errand().puzzle.route {
          spot = @phone.layout.find(symbol(key)[0]) else panic("no such key")
          @phone = @phone.after(spot) else panic("the operator can't reach that")
        }
      }
    }
    :pencil => {
      tab.press("p")
      if is_players_turn { @is_pencil_up = not @is_pencil_up }
    }
    :rub_out => {
      tab.press("u")
      if @is_pencil_up { _ = @plan.pop() }
    }
    :dial_it => {
      tab.press("d")
      if @is_pencil_up and not @plan.is_empty() {
        @is_pencil_up = false
        for pencilled in copy @plan { @press_for_real(pencilled.spot) }
      }
    }
    :follow_plan => if @plan.first()?.spot is some(spot) {
      if @is_pencil_up { @take_step(tab, :pencil) }
      @press(tab, spot)
    }
    :open_own_link if @can_copy() => {
      tab.click("Copy my presses")
      tab.visit(address_in(tab.copied() else ""))
      spots = @pressed_spots + @plan.map(it => it.spot)
      @start(@callee)
      @is_pencil_up = true
      for spot in spots { @pencil_in(spot) }
    }
    :finish | :watch | :open_own_link => {}
  }
}

fn symbols(labels: Str) -> List<u8> {
  labels.replace("Erase", "<").replace("Call", "C").replace(" ", "").into_bytes()
}

fn play(steps: [Step]) -> Session {
  tab = open_tab("/?dial=589")
  tab.set_frame_rate(4)
  var session = Session {}
  for step in steps {
    session.take_step(tab, step)
    (real, phone) = (session.phone, session.shown())
    expect note(tab)[1..] == [session.callee.title, phone.number]
    expect tab.texts(css(".goal b")) == [phone.number]
    expect tab.texts(css(".digits > :not(small)")).join("")
      == phone.display[max(phone.display.size - 10, 0)..]
    expect tally(tab)[..2] == ["{real.press_count}", "{session.callee.par}"]
    expect tab.count(css(".answer")) == if real.is_connected { 1 } else { 0 }
    expect stars_won(tab) == session.stars()
    pencilled = if session.is_pencil_up { " + {session.plan.size}" } else { "" }
    expect count(tab) == "{real.press_count}{pencilled} / par {session.callee.par}"
    expect symbols(plan(tab)) == session.plan.map(it => it.symbol)
    expect tab.is_enabled("Copy my presses") == session.can_copy()
    expect caption(tab).filter(line => line.starts_with("At least") or line.contains("connect in"))
      == session.pencils_words()
    if not real.is_connected {
      expect symbols(layout(tab)) == phone.layout
      expect tab.count(css(".spots > :nth-child({phone.finger + 1})[aria-current]")) == 1
    }

    saved = tab.stored(:local, records_key) else `{"best":{}}`
    expect json.decode<Saved>(saved).best == session.best
  }

  session
}

// Two steps in five are presses, and the rest are drawn from `others`.
fn draw_steps(size: Int, others: [Step], seed: Int) -> List<Step> {
  var rng = random.new(seed)
  List.filled_by(size, _ => if rng.below(5) < 2 {
    Step.press(rng.below(12))
  } else {
    others[rng.below(others.size)]
  })
}

test "the page and its records agree with the plain telephone" {
  set_time_limit(4m)
  steps = draw_steps(30, other_steps, each(0..10))
  expect not play(steps).best.is_empty()
}

test "the page and its records agree with the plain telephone, with the pencil in use" {
  set_time_limit(4m)
  steps = draw_steps(40, pencil_steps, each(0..8))

  // Each session ends with a call that's dialed from a plan.
  expect not play(steps + [:open(:diner), :pencil, :finish, :dial_it]).best.is_empty()
}

test "the page and its records agree with the plain telephone, with links copied and opened" {
  set_time_limit(4m)
  steps = draw_steps(30, link_steps, each(0..6))

  // Each session ends with a hinted call, whose link is then dialed for three stars.
  session = play(steps + [:open(:diner), :ask, :finish, :open_own_link, :reload, :dial_it])
  expect session.best.get("86") == some(Best { stars: 3, presses: 5 })
}

test "neither a hint nor the operator's call carries over to another try" {
  set_time_limit(2m)
  session = play([
    :ask, :press(0), :finish, :watch, :press(4), :ask, :pause, :reload, :open(:diner), :ask,
    :press(7), :start_over, :press(4), :finish, :watch, :open(:grandma), :pause, :ask, :reload,
    :start_over, :reload, :finish,
  ])
  expect session.best.get("589") == some(Best { stars: 3, presses: 4 })
  expect session.best.get("86")?.stars == some(2)
}
