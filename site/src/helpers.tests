// Steps and questions that the page tests share.
import json
import test_tabs { BrowserTab, css, open_blank_tab }
import ./attempt { Kept }
import ./book
import ./number
import ./phone { keys }

// These aren't taken from the page's code, so that changing a key there fails the tests.
pub const records_key = "restless-telephone.records"
pub const unread_records_key = "restless-telephone.records.unread"
pub const try_key = "restless-telephone.try"
pub const plan_key = "restless-telephone.plan"
const muted_key = "restless-telephone.muted"

pub const ordinary_layout = "1 2 3 4 5 6 7 8 9 Erase 0 Call"
pub const damage_notice = "Some of your saved stars couldn't be read."
pub const failure_notice = "Your changes couldn't be saved on this device."

pub data Device {
  width: Int = 1280,
  height: Int = 800,
  has_touch: Bool = false,
  is_motion_reduced: Bool = false,
}

// The screens that the game is made to fit. Nothing slides on them, so that it can be measured.
pub const phones: List<Device> = [
  Device { width: 360, height: 640, has_touch: true, is_motion_reduced: true },
  Device { width: 390, height: 664, has_touch: true, is_motion_reduced: true },
  Device { width: 844, height: 390, has_touch: true, is_motion_reduced: true },
]

// Opens a tab with the sound off, since the tones slow a test down, and with this text as the saved
// records if there is one. For a tab that has its sound on, use Stet's own `open_tab`.
pub fn open_muted(address: Str, device: Device = Device {}, records: Str? = none) -> BrowserTab {
  tab = open_blank_tab()
  tab.store(:local, muted_key, "true")
  if records is not none { tab.store(:local, records_key, records) }
  tab.resize(device.width, device.height)
  if device.has_touch { tab.add_touch_screen() }
  if device.is_motion_reduced { tab.set_reduced_motion(true) }
  tab.visit(address)
  tab
}

// Leaves a try in the tab, for the next page that loads there to find.
pub fn plant_try(tab: BrowserTab, kept: Kept) { tab.store(:session, try_key, json.encode(kept)) }

// This is the quick way to the middle of a long try.
pub fn jump_to(tab: BrowserTab, kept: Kept) {
  plant_try(tab, kept)
  tab.visit("/?dial={number.written(kept.number)}")
  expect tally(tab)[0] == "{kept.presses.size}"
}

pub fn finish_the_book(tab: BrowserTab) {
  scores = book.listings.map(
    listing => "\"{number.written(listing.number)}\": " + `{"stars": 1, "presses": 99}`
  )

  tab.store(:local, records_key, `{"best": {` + scores.join(", ") + "}}")
}

// Clicks keys such as "52<C", where < is Erase and C is Call.
pub fn dial(tab: BrowserTab, presses: Str) {
  for key in keys(presses) {
    button = button_for(key.label())
    if tab.attribute(button, "aria-disabled") == "true" { panic("{key.label()} is out of reach") }
    tab.click(button)
  }
}

pub fn choose_in_the_book(tab: BrowserTab, name: Str) {
  tab.click("Phone book")
  tab.click(css(".entry b", text: name))
}

pub fn copy_presses(tab: BrowserTab) -> Text {
  tab.click("Copy my presses")
  tab.copied() else panic("nothing was copied")
}

pub fn button_for(label: Str) -> Text { css(".spots [aria-label='{label}']") }

// The labels of the keypad's buttons, row by row.
pub fn layout(tab: BrowserTab) -> Text {
  List.filled_by(12, i => tab.name_of(css(".spots :nth-child({i + 1})"))).join(" ")
}

// The same for the look-ahead picture.
pub fn miniature(tab: BrowserTab) -> Text {
  List
    .filled_by(12, i => tab.attribute(css(".miniature > :nth-child({i + 1})"), "data-key") else "")
    .join(" ")
}

// The moves that the arrows on the keypad show, such as "0 to 3".
pub fn arrows(tab: BrowserTab) -> List<Text> {
  List.filled_by(
    tab.count(css(".keys .arrow")),
    i => tab.attribute(css(".keys .arrows > :nth-child({i + 2})"), "data-move") else "",
  )
}

// A link's path and query, without the site.
pub fn address_in(link: Str) -> Text { "/{link.cut_last('/').1 else ""}" }

// The presses so far, par and the player's best.
pub fn tally(tab: BrowserTab) -> List<Text> { tab.texts(css(".progress dd")) }

// The count on the display, such as "2 + 4 / par 8".
pub fn count(tab: BrowserTab) -> Text { tab.texts(css(".goal span"))[1] }

// The pencilled presses in the list.
pub fn plan(tab: BrowserTab) -> Text {
  List
    .filled_by(
      tab.count(css(".trail li:not(.unused)")),
      i => tab.name_of(css(".trail > :nth-child({i + 1})")),
    )
    .filter_map(name => name.strip_suffix(", in pencil").map(label => "{label}"))
    .join(" ")
}

pub fn finger(tab: BrowserTab) -> Text { tab.name_of(css(".spots [aria-current]")) }

pub fn caption(tab: BrowserTab) -> List<Text> { tab.texts(css(".caption p")) }

// The note's heading, name and number.
pub fn note(tab: BrowserTab) -> List<Text> { tab.texts(css(".note > *"))[..3] }

// Each toast's words, without its button.
pub fn messages(tab: BrowserTab) -> List<Text> {
  tab.texts(css(".toasts [data-kind]")).map(text => text.replace(" ×", ""))
}

// What the phone book says of the stars so far, such as "6 of 54 stars".
pub fn stars_in_the_book(tab: BrowserTab) -> Text {
  tab.click("Phone book")
  shown = tab.texts(css(".total")).join("")
  tab.click("Close")
  shown
}

pub fn stars_won(tab: BrowserTab) -> Int { tab.count(css(".answer .earned")) }

// The digits on the display, with the wrong ones in brackets.
pub fn display(tab: BrowserTab) -> Text {
  right = tab.texts(css(".digits span")).join("")
  wrong = tab.texts(css(".digits del")).join("")
  if wrong.is_empty() { right } else { "{right}[{wrong}]" }
}

// The call is to this number, and has no press, no plan and no pencil.
pub fn expect_fresh(tab: BrowserTab, dialed: Str) {
  expect note(tab)[2] == dialed and display(tab) == "" and layout(tab) == ordinary_layout
  expect tally(tab)[0] == "0" and count(tab) == "0 / par {tally(tab)[1]}"
  expect plan(tab) == "" and tab.attribute("Pencil", "aria-pressed") == "false"
}
