// The whole game has to be on a phone's screen at once.
import test_tabs { BoundingBox, BrowserTab, css }
import ./helpers { button_for, caption, miniature, quiet_tab }

with test_tabs

table Screen | width: Int | height: Int {
  small      | 360        | 640
  tall       | 390        | 664
  sideways   | 844        | 390
}

fn open_on(screen: Screen, address: Str) -> BrowserTab {
  tab = quiet_tab()
  tab.add_touch_screen()
  tab.resize(screen.width, screen.height)
  tab.set_reduced_motion(true)
  tab.visit(address)
  tab
}

fn holds(outer: BoundingBox, inner: BoundingBox) -> Bool {
  outer.x <= inner.x
    and outer.y <= inner.y
    and inner.x + inner.width <= outer.x + outer.width
    and inner.y + inner.height <= outer.y + outer.height
}

fn key_boxes(tab: BrowserTab) -> List<BoundingBox> { tab.bounding_boxes(css(".spots button")) }

fn expect_to_fit(tab: BrowserTab, screen: Screen) {
  window = BoundingBox { x: 0.0, y: 0.0, width: F64(screen.width), height: F64(screen.height) }

  // A step scrolls to its target if it has to.
  expect tab.bounding_box(css(".room")).y == 0.0 and not tab.overflows_horizontally(css("html"))

  is_connected = tab.count(css(".answer")) == 1
  keypad = if is_connected { ".answer" } else { ".spots" }
  others = ".notice, nav button, .note, .display, .caption p, .actions button, .miniature"
  parts = tab.bounding_boxes(css("{keypad}, {others}"))
  expect tab.is_visible("Start over") and tab.is_visible("Ask the operator")
  expect tab.is_visible(css(".miniature")) and tab.is_visible(css(".target"))
  for i, part in parts {
    expect holds(window, part)
    expect not parts[..i].any(other => other.overlaps(part))
  }

  expect not tab.overflows_horizontally(css(".note, .display, .caption p, .actions button"))
  if is_connected {
    card = tab.bounding_box(css(".answer"))
    expect tab.bounding_boxes(css(".answer > *, .answer button")).all(part => holds(card, part))
  } else {
    // Both the button and the cap that's drawn under it are big enough for a finger.
    keys = key_boxes(tab) + tab.bounding_boxes(css(".cap .halo"))
    expect keys.size == 24 and keys.all(key => key.width >= 44.0 and key.height >= 44.0)
  }
}

test "a hint, and then a look ahead, are on the screen with the rest of the game" {
  set_time_limit(2m)
  screen = each(Screen.all)
  tab = open_on(screen, "/?dial=747")
  for _ in 0..2 { tab.tap(button_for("4")) }
  tab.tap("Ask the operator")
  expect caption(tab)[1].ends_with("You’re 10 presses from an answer.")
  expect_to_fit(tab, screen)

  before = key_boxes(tab)
  tab.tap(button_for("5"))
  expect key_boxes(tab) == before and caption(tab)[1].ends_with("Tap again to press.")
  expect miniature(tab) == "1 Erase 2 4 5 3 7 8 6 0 Call 9"
  expect_to_fit(tab, screen)
}
