// Whole sessions on the page, beside the plain telephone and a plain list of records.
import json
import random
import test_tabs { BrowserTab, css, open_tab, wait }
import ./helpers { caption, layout, note, stars_won, tally }
import ./book
import ./keypad { Spot, symbol }
import ./model { Model }

with test_tabs

table Callee | title: Str  | number: Str | par: Int {
  grandma    | "Grandma"   | "589"       | 4
  diner      | "The diner" | "86"        | 5
}

type Step = press(Spot) | finish | ask | start_over | open(Callee) | reload | watch | pause

// A step that's listed twice is drawn twice as often.
const other_steps: List<Step> = [
  :finish, :finish, :finish, :ask, :start_over, :open(:grandma), :open(:diner), :reload, :watch,
  :watch, :pause,
]

data Best { stars: Int, presses: Int }
data Saved { best: Map<Text, Best> }
Best is json.Json
Saved is json.Json

data Session {
  callee: Callee = :grandma,
  phone: Model = Model { number: "589" },
  had_hint: Bool = false,
  is_watching: Bool = false,
  best: Map<Text, Best> = Map(),
}

fn Session.start(edit self, callee: Callee) {
  self = Session { callee, phone: Model { number: callee.number }, best: @best }
}

fn Session.stars(self) -> Int {
  if not @phone.is_connected or @is_watching { return 0 }
  over = @phone.press_count - @callee.par
  if @had_hint or over > 4 { 1 } else if over > 0 { 2 } else { 3 }
}

fn Session.press(edit self, tab: BrowserTab, spot: Int) {
  tab.press(match @phone.layout[spot] {
    '<' => "backspace"
    'C' => "c"
    else => "{Char(@phone.layout[spot])}"
  })

  if @is_watching { return }
  @phone = @phone.after(spot) else return
  if not @phone.is_connected { return }
  earned = Best { stars: @stars(), presses: @phone.press_count }
  before = @best.get(@phone.number) else earned
  is_worse = (earned.stars, -earned.presses) < (before.stars, -before.presses)
  @best[@phone.number] = if is_worse { before } else { earned }
}

fn fewest_presses(phone: Model) -> Int {
  var count = 0
  while not phone.can_finish_within(count) { count += 1 }
  count
}

fn Session.take_step(edit self, tab: BrowserTab, step: Step) {
  is_players_turn = not @phone.is_connected and not @is_watching
  match step {
    :press(spot) => @press(tab, spot)
    :finish if is_players_turn => for left in reverse 0..fewest_presses(@phone) {
      spots: List<Int> = List.filled_by(12, spot => spot)
      best =
        spots.first_where(spot => @phone.after(spot) is some(next) and next.can_finish_within(left))
      @press(tab, best else panic("no way on"))
    }
    :ask => {
      tab.press("o")
      if is_players_turn {
        @had_hint = true
        expect caption(tab)[1].contains("You’re {fewest_presses(@phone)} press")
      }
    }
    :start_over => {
      tab.press("r")
      @start(@callee)
    }
    :open(callee) => {
      tab.click("Phone book")
      tab.click(css(".entry b", text: callee.title))
      @start(callee)
    }
    :reload => {
      tab.reload()
      if not is_players_turn { @start(@callee) }
    }
    :watch if @phone.is_connected => {
      wait(1s)
      tab.click("Watch it in par")
      @start(@callee)
      @is_watching = true
    }
    :pause => {
      wait(10s)
      if @is_watching and not @phone.is_connected {
        for key in book.listings[Int(@callee)].errand().puzzle.route {
          spot = @phone.layout.find(symbol(key)[0]) else panic("no such key")
          @phone = @phone.after(spot) else panic("the operator can't reach that")
        }
      }
    }
    :finish | :watch => {}
  }
}

fn play(steps: [Step]) -> Session {
  tab = open_tab("/?dial=589")
  tab.set_frame_rate(4)
  var session = Session {}
  for step in steps {
    session.take_step(tab, step)
    phone = session.phone
    expect note(tab)[1..] == [session.callee.title, phone.number]
    expect tab.texts(css(".goal b")) == [phone.number]
    expect tab.texts(css(".digits > :not(small)")).join("")
      == phone.display[max(phone.display.size - 10, 0)..]
    expect tally(tab)[..2] == ["{phone.press_count}", "{session.callee.par}"]
    expect tab.count(css(".answer")) == if phone.is_connected { 1 } else { 0 }
    expect stars_won(tab) == session.stars()
    if not phone.is_connected {
      expect layout(tab).replace("Erase", "<").replace("Call", "C").replace(" ", "").bytes
        == phone.layout
      expect tab.count(css(".spots > :nth-child({phone.finger + 1})[aria-current]")) == 1
    }

    saved = tab.stored(:local, "restless-telephone.records") else `{"best":{}}`
    expect json.decode<Saved>(saved).best == session.best
  }

  session
}

test "the page and its records agree with the plain telephone" {
  set_time_limit(4m)
  var rng = random.new(each(0..10))
  steps = List.filled_by(30, _ => if rng.below(5) < 2 {
    Step.press(rng.below(12))
  } else {
    other_steps[rng.below(other_steps.size)]
  })

  expect not play(steps).best.is_empty()
}

test "neither a hint nor the operator's call carries over to another try" {
  set_time_limit(2m)
  session = play([
    :ask, :press(0), :finish, :watch, :press(4), :ask, :pause, :reload, :open(:diner), :ask,
    :press(7), :start_over, :press(4), :finish, :watch, :open(:grandma), :pause, :ask, :reload,
    :start_over, :reload, :finish,
  ])
  expect session.best.get("589") == some(Best { stars: 3, presses: 4 })
  expect session.best.get("86")?.stars == some(2)
}
