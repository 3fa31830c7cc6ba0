import test_tabs { BrowserTab, css, open_tab, wait }
import ./helpers { button_for, dial, finish_the_book, note, stars_won, tally }

with test_tabs

test "pressing Enter twice on Call doesn't skip the answer" {
  tab = open_tab("/")
  dial(tab, "589")
  tab.press_in(button_for("Call"), "enter")
  tab.press("enter")
  wait(1s)
  expect note(tab)[1] == "Grandma" and stars_won(tab) == 3
}

// This clicks the place, whether or not the button is ready for it.
fn click_where_each_button_is(tab: BrowserTab) {
  frame = tab.bounding_box(css(".stage"))
  for button in tab.bounding_boxes(css(".answer button")) {
    (x, y) = (button.x + button.width / 2.0, button.y + button.height / 2.0)
    tab.point_at(css(".stage"), x - frame.x, y - frame.y)
    tab.pointer_down()
    tab.pointer_up()
  }
}

test "nothing that was meant for Call reaches the card while the telephone rings" {
  set_time_limit(2m)
  (is_book_finished, is_motion_reduced) = (each(false, true), each(false, true))
  by_mouse = each(false, true)
  tab = open_tab("/?dial=589")
  tab.set_reduced_motion(is_motion_reduced)
  if is_book_finished { finish_the_book(tab) }
  dial(tab, "589C")
  for _ in 0..2 {
    if by_mouse {
      click_where_each_button_is(tab)
    } else {
      for key in ["enter", "space"] { tab.press(key) }
    }

    expect note(tab)[1] == "Grandma" and tally(tab)[0] == "4"
    wait(500ms)
  }

  // Once it has rung, the card is ready for the keyboard.
  expect stars_won(tab) == 3 and tab.copied() is none
  tab.press("enter")
  expect note(tab)[1] == (if is_book_finished { "Grandma" } else { "The diner" })
  expect tally(tab)[0] == "0"
}
