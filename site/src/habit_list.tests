import test_tabs { BrowserTab, css, open_tab }
import ./helpers { button_for, dial }

with test_tabs

fn shaded_spots(tab: BrowserTab, row: Int) -> List<Int> {
  List
    .filled_by(12, spot => spot)
    .filter(spot => tab.count(css(".habits li:nth-child({row}) .moved[data-spot='{spot}']")) == 1)
}

test "each digit is listed beside its own habit" {
  tab = open_tab("/")
  expect tab.texts(css(".habits .chip")).join("") == "1234567890"
  expect tab.texts(css(".habits p span")) == [
    "rotates its row to the right",
    "flips its column upside down",
    "swaps the opposite corners",
    "rotates its column downward",
    "spins the rim clockwise",
    "rotates its row to the left",
    "leaps to the opposite spot",
    "rotates its column upward",
    "swaps the outer columns",
    "trades places with Erase",
  ]
}

test "a diagram follows its digit around the keypad" {
  tab = open_tab("/")
  expect shaded_spots(tab, 1) == [0, 1, 2] and shaded_spots(tab, 10) == [9, 10]
  dial(tab, "4")
  expect shaded_spots(tab, 1) == [3, 4, 5] and shaded_spots(tab, 10) == [0, 10]

  // The 1 is now at the left of the second row.
  dot = css(".habits li:nth-child(1) circle")
  expect tab.attribute(dot, "cx") == "50" and tab.attribute(dot, "cy") == "129"
}

test "pointing at any digit picks out its row, even if it's out of reach" {
  tab = open_tab("/")
  tab.hover(button_for("0"))
  expect tab.texts(css(".habits .current b")) == ["The Apologist"]
}
