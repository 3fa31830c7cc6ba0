// The page's address, which names the call so that it can be sent to a friend. It's ?dial=747, or
// with presses ?dial=747&plan=7458EE7C. No other file reads or writes that form.
import browser
import router
import ./book { Errand }
import ./directory
import ./link { Link }
import ./number { Number }
import ./sound
import ./worksheet { Worksheet }

// What an address asks the page to open.
pub type Wish =
  | nothing
  | bad_number
  | call(Errand)
  | call_with_bad_plan(Errand)
  | call_in_pencil(Worksheet)

pub fn read() -> Wish {
  claim never uses sound.play
  claim never uses Storage.set

  dial = router.query("dial") else return :nothing
  wanted = number.read(dial) else return :bad_number
  errand = directory.look_up(wanted, directory.today()) else return :bad_number
  plan = router.query("plan") else ""
  if plan.is_empty() { return :call(errand) }
  :call_in_pencil(link.open(errand, plan) else return :call_with_bad_plan(errand))
}

// Leaves just this number in the address bar.
pub fn show(dialed: Number) { router.replace(query_for(number.written(dialed))) }

pub fn of_call(dialed: Number) -> Text { "{page()}{query_for(number.written(dialed))}" }

pub fn of_presses(sent: Link) -> Text { "{page()}{query_for(sent.dial)}&plan={sent.plan}" }

fn query_for(dial: Str) -> Href { "?dial={dial}" }

fn page() -> Text { "{window.location.origin}{window.location.pathname}" }
