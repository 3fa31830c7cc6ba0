// The list of presses, which scrolls when it's long.
import random
import test_tabs { BrowserTab, css, wait }
import ./helpers { Device, button_for, count, open_muted }

with test_tabs

// Whether the press at this place, counting from 1, is wholly within the list's frame.
fn is_in_sight(tab: BrowserTab, place: Int) -> Bool {
  list = tab.bounding_box(css(".trail"))
  press = tab.bounding_box(css(".trail > :nth-child({place})"))
  list.y <= press.y and press.y + press.height <= list.y + list.height
}

fn is_page_scrolled(tab: BrowserTab) -> Bool { tab.bounding_box(css(".room")).y != 0.0 }

test "the end of a long plan is in sight, and the page stays where it is" {
  set_time_limit(2m)
  (width, height) = each((1366, 768), (390, 664))
  tab = open_muted("/?dial=589&plan={"5".repeat(39)}", device: Device { width, height })
  expect is_in_sight(tab, 39) and not is_page_scrolled(tab)
  tab.press("2")
  expect count(tab) == "0 + 40 / par 4" and is_in_sight(tab, 40) and not is_page_scrolled(tab)
  tab.reload()
  expect is_in_sight(tab, 40) and not is_page_scrolled(tab)
  tab.press("u")
  expect count(tab) == "0 + 39 / par 4" and is_in_sight(tab, 39) and not is_page_scrolled(tab)
}

test "a pencilled press is in sight after thirty real ones" {
  set_time_limit(2m)
  tab = open_muted("/?dial=589")
  for _ in 0..30 { tab.press("5") }
  tab.click("Pencil")
  tab.click(button_for("2"))
  expect count(tab) == "30 + 1 / par 4" and is_in_sight(tab, 31)
}

// The narrowest list is on a small phone that's held sideways. There even the empty places
// overflow.
test "after any change to the list its last press is in sight, and until then it stays scrolled" {
  set_time_limit(4m)
  (width, height) = each((1366, 768), (360, 640), (844, 390), (640, 400))
  sent = each("", "5".repeat(30))
  tab = open_muted("/?dial=3099477&plan={sent}", device: Device { width, height })
  var rng = random.new(width + sent.size)
  for _ in 0..16 {
    if rng.below(3) == 0 {
      scroll_list(tab, if rng.below(3) == 0 { 500.0 } else { -500.0 })
    }

    before = list_of(tab)
    step = ["5", "5", "5", "5", "2", "p", "p", "u", "d", "reload"][rng.below(10)]
    if step == "reload" { tab.reload() } else { tab.press(step) }
    after = list_of(tab)
    if (after.size, after.pencilled) != (before.size, before.pencilled) or step == "reload" {
      expect after.size == 0 or is_in_sight(tab, after.size)
    } else if after.width == before.width {
      // At the smallest size the pencil's buttons widen the list, and its rows then wrap afresh.
      expect after.scrolled_by == before.scrolled_by
    }

    expect not is_page_scrolled(tab)
  }
}

data PressList { size: Int, pencilled: Int, width: F64, scrolled_by: F64 }

fn list_of(tab: BrowserTab) -> PressList {
  frame = tab.bounding_box(css(".trail"))
  PressList {
    size: tab.count(css(".trail li:not(.unused)")),
    pencilled: tab.count(css(".trail .pencilled")),
    width: frame.width,
    scrolled_by: frame.y - tab.bounding_box(css(".trail > :first-child")).y,
  }
}

// The wheel may move the page as well, so this takes that back to its top.
fn scroll_list(tab: BrowserTab, pixels: F64) {
  tab.scroll_by(css(".trail"), 0.0, pixels)
  tab.scroll_by(css("h1"), 0.0, -2000.0)
}

test "the player can scroll the list back, and the next press brings its end into sight again" {
  tab = open_muted("/?dial=589&plan={"5".repeat(39)}", device: Device { width: 1366, height: 768 })
  scroll_list(tab, -500.0)
  wait(2s)
  expect is_in_sight(tab, 1) and not is_in_sight(tab, 39)
  tab.press("d")
  expect is_in_sight(tab, 39) and not is_in_sight(tab, 1)
}
