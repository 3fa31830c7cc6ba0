// The list of presses, which scrolls when it's long.
import test_tabs { BrowserTab, css }
import ./helpers { button_for, count, quiet_tab }

with test_tabs

fn open_at(width: Int, height: Int, address: Str) -> BrowserTab {
  tab = quiet_tab()
  tab.resize(width, height)
  tab.visit(address)
  tab
}

// Whether the press at this place, counting from 1, is wholly within the list's frame.
fn is_in_sight(tab: BrowserTab, place: Int) -> Bool {
  list = tab.bounding_box(css(".trail"))
  press = tab.bounding_box(css(".trail > :nth-child({place})"))
  list.y <= press.y and press.y + press.height <= list.y + list.height
}

fn is_page_scrolled(tab: BrowserTab) -> Bool { tab.bounding_box(css(".room")).y != 0.0 }

test "the end of a long plan is in sight, and the page stays where it is" {
  set_time_limit(2m)
  (width, height) = each((1366, 768), (390, 664))
  tab = open_at(width, height, "/?dial=589&plan={"5".repeat(39)}")
  expect is_in_sight(tab, 39) and not is_page_scrolled(tab)
  tab.press("2")
  expect count(tab) == "0 + 40 / par 4" and is_in_sight(tab, 40) and not is_page_scrolled(tab)
  tab.reload()
  expect is_in_sight(tab, 40) and not is_page_scrolled(tab)
  tab.press("u")
  expect count(tab) == "0 + 39 / par 4" and is_in_sight(tab, 39) and not is_page_scrolled(tab)
}

test "a pencilled press is in sight after thirty real ones" {
  set_time_limit(2m)
  tab = open_at(1280, 800, "/?dial=589")
  for _ in 0..30 { tab.press("5") }
  tab.click("Pencil")
  tab.click(button_for("2"))
  expect count(tab) == "30 + 1 / par 4" and is_in_sight(tab, 31)
}
