// Steps and questions that the page tests share.
import test_tabs { BrowserTab, css, open_blank_tab, wait }
import ./book
import ./number
import ./phone { keys }

// A tab with no page yet. With the sound off the simulated browser will do, and that's quicker.
pub fn quiet_tab() -> BrowserTab {
  tab = open_blank_tab()
  tab.store(:local, "restless-telephone.muted", "true")
  tab
}

pub fn finish_the_book(tab: BrowserTab) {
  scores = book.listings.map(
    listing => "\"{number.written(listing.number)}\": " + `{"stars": 1, "presses": 99}`
  )

  tab.store(:local, "restless-telephone.records", `{"best": {` + scores.join(", ") + "}}")
}

// Clicks keys such as "52<C", where < is Erase and C is Call.
pub fn dial(tab: BrowserTab, presses: Str) {
  for key in keys(presses) {
    button = button_for(key.label())
    if tab.attribute(button, "aria-disabled") == "true" { panic("{key.label()} is out of reach") }
    tab.click(button)
  }
}

// Both taps go to the same place, whatever is there by the second.
pub fn double_tap(tab: BrowserTab, label: Str, gap: Duration) {
  (room, button) = (tab.bounding_box(css(".room")), tab.bounding_box(label))
  (x, y) = (button.x + button.width / 2.0 - room.x, button.y + button.height / 2.0 - room.y)
  for _ in 0..2 {
    tab.finger_down(css(".room"), x, y)
    tab.finger_up()
    wait(gap)
  }
}

pub fn button_for(label: Str) -> Text { css(".spots [aria-label='{label}']") }

// The labels of the keypad's buttons, row by row.
pub fn layout(tab: BrowserTab) -> Text {
  List.filled_by(12, i => tab.name_of(css(".spots :nth-child({i + 1})"))).join(" ")
}

// The same for the look-ahead picture.
pub fn miniature(tab: BrowserTab) -> Text {
  List
    .filled_by(12, i => tab.attribute(css(".miniature > :nth-child({i + 1})"), "data-key") else "")
    .join(" ")
}

// A link's path and query, without the site.
pub fn address_in(link: Str) -> Text { "/{link.cut_last('/').1 else ""}" }

// The presses so far, par and the player's best.
pub fn tally(tab: BrowserTab) -> List<Text> { tab.texts(css(".progress dd")) }

// The count on the display, such as "2 + 4 / par 8".
pub fn count(tab: BrowserTab) -> Text { tab.texts(css(".goal span"))[1] }

// The pencilled presses in the list.
pub fn plan(tab: BrowserTab) -> Text {
  List
    .filled_by(
      tab.count(css(".trail li:not(.unused)")),
      i => tab.name_of(css(".trail > :nth-child({i + 1})")),
    )
    .filter_map(name => name.strip_suffix(", in pencil").map(label => "{label}"))
    .join(" ")
}

pub fn finger(tab: BrowserTab) -> Text { tab.name_of(css(".spots [aria-current]")) }

pub fn caption(tab: BrowserTab) -> List<Text> { tab.texts(css(".caption p")) }

// The note's heading, name and number.
pub fn note(tab: BrowserTab) -> List<Text> { tab.texts(css(".note > *"))[..3] }

pub fn stars_won(tab: BrowserTab) -> Int { tab.count(css(".answer .earned")) }

// The digits on the display, with the wrong ones in brackets.
pub fn display(tab: BrowserTab) -> Text {
  right = tab.texts(css(".digits span")).join("")
  wrong = tab.texts(css(".digits del")).join("")
  if wrong.is_empty() { right } else { "{right}[{wrong}]" }
}
