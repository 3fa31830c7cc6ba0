// How the page opens: on a link's plan, on the try that the tab has kept, or on a fresh call.
import widgets/toasts
import ./address
import ./attempt { Attempt, Kept }
import ./book { Errand }
import ./directory
import ./game
import ./kept_try
import ./records
import ./sound
import ./worksheet { Worksheet }

// What the address asked for as the page loaded.
var wish = address.read()

pub fn first_worksheet() -> Worksheet {
  claim never uses sound.play
  claim never uses Storage.set

  if @wish is :call_in_pencil(sent) { return sent }
  kept = kept_try.read()
  chosen = match @wish {
    :call(errand) | :call_with_bad_plan(errand) => errand
    else => errand_of(kept) else (book.next_listing(records.all) else book.listings[0]).errand()
  }

  if kept is some(found) and Attempt.resume(chosen, found) is some(resumed) {
    return Worksheet.resume(resumed, kept_try.read_plan())
  }

  Worksheet(Attempt(chosen))
}

fn errand_of(kept: Kept?) -> Errand? { directory.look_up(try kept?.number, directory.today()) }

// The tab's other pages share its one kept try, which has to be that of the page that's showing.
task replace_another_pages_try {
  if kept_try.exists() { game.keep_try() }
  loop {
    // Back can show this page again just as it was left, without loading it.
    await Window.wait_for(["pagehide"])
    await Window.wait_for(["pageshow"])
    game.keep_try()
  }
}

task settle_link {
  claim never uses records.save_score_of
  claim never uses sound.play

  match @wish {
    :nothing | :call(_) => {}
    :bad_number => toasts.show("That link has no number that can be dialed.", kind: :warning)
    :call_with_bad_plan(_) => toasts.show("That link's presses can't be dialed.", kind: :warning)
    :call_in_pencil(sent) => {
      // The plan moves from the address to the tab, or a reload would take back presses and hints.
      game.keep_try()
      address.show(sent.attempt.phone.number)
    }
  }
}
