// Saved records that have been damaged.
import test_tabs { BrowserTab, css, open_blank_tab }
import ./helpers { dial, note }

with test_tabs

const records_key = "restless-telephone.records"
const notice = "Some of your saved stars couldn't be read."

const nine_stars_for_the_diner = `{"best":{"589":{"stars":3,"presses":4},`
  + `"86":{"stars":9,"presses":5},"24":{"stars":2,"presses":9}}}`

// With the sound off, the simulated browser will do, and that's much quicker.
fn open_with(saved: Str?) -> BrowserTab {
  tab = open_blank_tab()
  tab.store(:local, "restless-telephone.muted", "true")
  tab.store(:local, records_key, saved)
  tab.visit("/")
  tab
}

fn total(tab: BrowserTab) -> Text {
  tab.click("Phone book")
  shown = tab.texts(css(".total")).join("")
  tab.click("Close")
  shown
}

test "one damaged record leaves the others, and there's a notice until the next save" {
  tab = open_with(nine_stars_for_the_diner)
  expect total(tab) == "5 of 54 stars"
  expect tab.is_visible(notice) and note(tab)[1] == "The diner"
  tab.reload()
  expect tab.is_visible(notice)
  dial(tab, "860<C")
  expect not tab.is_visible(notice)
  tab.reload()
  expect not tab.is_visible(notice) and total(tab) == "8 of 54 stars"
  expect tab.stored(:local, "{records_key}.unread") == some(nine_stars_for_the_diner)
}

test "text that can't be read at all leaves no records, and a notice" {
  saved = each(`{"best":`, "", "[]", `{"best":7}`)
  tab = open_with(saved)
  expect tab.is_visible(notice) and note(tab)[1] == "Grandma" and total(tab) == "0 of 54 stars"
  dial(tab, "589C")
  expect not tab.is_visible(notice) and tab.stored(:local, "{records_key}.unread") == some(saved)
}

test "a first visit has no notice" { expect not open_with(none).is_visible(notice) }
