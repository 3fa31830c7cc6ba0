// Saving the records: in several tabs, when storage is full, and when what's saved is damaged.
import json
import random
import test_tabs { css, open_tab, wait }
import ./book
import ./helpers {
  damage_notice, dial, failure_notice, note, open_muted, records_key, stars_in_the_book, tally,
  unread_records_key,
}
import ./number
import ./score { Records, Score }

with test_tabs

test "a worse try leaves the record alone" {
  tab = open_tab("/")
  dial(tab, "589C")
  wait(1s)
  tab.click("Dial again")
  dial(tab, "580<C9C")
  expect tally(tab) == ["7", "4", "4"] and tab.count(css(".progress .earned")) == 3
}

test "two tabs that dial at the same time keep both records" {
  (first, second) = (open_tab("/?dial=589"), open_tab("/?dial=86"))
  dial(first, "58")
  dial(second, "860<")
  dial(first, "9C")
  dial(second, "C")
  expect stars_in_the_book(first) == "6 of 54 stars"
}

test "a tab that slept through another's record doesn't write over it" {
  tab = open_tab("/")
  other = `{"best":{"86":{"stars":3,"presses":5}}}`
  tab.store(:local, records_key, other, is_heard: false)
  dial(tab, "589C")
  tab.reload()
  expect stars_in_the_book(tab) == "6 of 54 stars"
}

test "a record that couldn't be saved is reported, and is saved with the next one" {
  tab = open_tab("/")
  tab.set_storage_full(true)
  dial(tab, "589C")
  wait(1s)
  expect tab.is_visible(failure_notice)
  tab.set_storage_full(false)
  tab.click("Next call")
  dial(tab, "860<C")
  tab.reload()
  expect stars_in_the_book(tab) == "6 of 54 stars"
}

test "the notice of a failed save stays until that save has been made" {
  tab = open_tab("/")
  tab.set_storage_full(true)
  for _ in 0..2 {
    dial(tab, "589C")
    tab.press("r")
    expect tab.is_visible(failure_notice)
  }

  tab.set_storage_full(false)
  tab.click("Turn the sound off")
  expect tab.is_visible(failure_notice)
  dial(tab, "589C")
  expect not tab.is_visible(failure_notice)

  tab.set_storage_full(true)
  tab.click("Turn the sound on")
  expect tab.is_visible(failure_notice)
  tab.set_storage_full(false)
  tab.click("Turn the sound off")
  expect not tab.is_visible(failure_notice)
}

test "records that can't be read don't stop the game" {
  tab = open_tab("/")
  tab.store(:local, records_key, `{"best":{"589":{"stars":9,"presses":-1}}}`)
  tab.reload()
  dial(tab, "589C")
  expect tally(tab) == ["4", "4", "4"]
}

const nine_stars_for_the_diner = `{"best":{"589":{"stars":3,"presses":4},`
  + `"86":{"stars":9,"presses":5},"24":{"stars":2,"presses":9}}}`

test "one damaged record leaves the others, and there's a notice until the next save" {
  tab = open_muted("/", records: nine_stars_for_the_diner)
  expect stars_in_the_book(tab) == "5 of 54 stars"
  expect tab.is_visible(damage_notice) and note(tab)[1] == "The diner"
  tab.reload()
  expect tab.is_visible(damage_notice)
  dial(tab, "860<C")
  expect not tab.is_visible(damage_notice)
  tab.reload()
  expect not tab.is_visible(damage_notice) and stars_in_the_book(tab) == "8 of 54 stars"
  expect tab.stored(:local, unread_records_key) == some(nine_stars_for_the_diner)
}

test "text that can't be read at all leaves no records, and a notice" {
  saved = each(`{"best":`, "", "[]", `{"best":7}`)
  tab = open_muted("/", records: saved)
  expect tab.is_visible(damage_notice)
    and note(tab)[1] == "Grandma"
    and stars_in_the_book(tab) == "0 of 54 stars"
  dial(tab, "589C")
  expect not tab.is_visible(damage_notice) and tab.stored(:local, unread_records_key) == some(saved)
}

test "a first visit has no notice" { expect not open_muted("/").is_visible(damage_notice) }

const damaged_scores: List<Text> = [
  `{"stars":0,"presses":5}`,
  `{"stars":4,"presses":5}`,
  `{"stars":2,"presses":-1}`,
  `{"stars":2.5,"presses":5}`,
  `{"stars":"3","presses":5}`,
  `{"stars":3,"presses":1e999}`,
  `{"stars":3,"presses":99999999999999999999}`,
  `{"stars":3}`,
  `{"stars":3,"stars":1,"presses":5}`,
  `{}`,
  "null",
  "3",
  `"\ud800"`,
  "[".repeat(200) + "]".repeat(200),
]

// A number may have a good record, a damaged one, both or neither, and they come in any order.
test "a record that can be read is shown and saved again, whatever is beside it" {
  set_time_limit(2m)
  seed = each(0..28)
  var rng = random.new(seed), entries = List<Text>(), good = Map<Text, Score>()
  damaged = damaged_scores[seed % damaged_scores.size]
  for listing in book.listings[1..] {
    name = number.written(listing.number)
    if rng.below(2) == 0 {
      good[name] = Score { stars: 1 + rng.below(3), presses: 30 + rng.below(100) }
      entries.push("\"{name}\":{json.encode(good[name])}")
    }

    is_damaged = if seed < damaged_scores.size { name == "747" } else { rng.below(3) == 0 }
    if is_damaged { entries.push("\"{name}\":{damaged}") }
  }

  rng.shuffle(edit entries)
  tab = open_muted("/", records: `{"best":{` + entries.join(",") + "}}")
  expect stars_in_the_book(tab) == "{good.values().sum(score => score.stars)} of 54 stars"
  expect tab.is_visible(damage_notice)

  dial(tab, "589C")
  good["589"] = Score { stars: 3, presses: 4 }
  saved = json.decode<Records>(tab.stored(:local, records_key) else "")
  for listing in book.listings {
    expect saved.get(listing.number) == good.get(number.written(listing.number))
  }
}

test "a call that beats no record still saves the good ones, and ends the notice in every tab" {
  (tab, other) = (open_muted("/", records: nine_stars_for_the_diner), open_tab("/"))
  tab.visit("/?dial=589")
  expect other.is_visible(damage_notice)
  dial(tab, "580<C9C")
  expect not tab.is_visible(damage_notice) and not other.is_visible(damage_notice)
  tab.reload()
  expect not tab.is_visible(damage_notice) and stars_in_the_book(tab) == "5 of 54 stars"
}

test "a tab that slept through the damage keeps the good records too" {
  tab = open_muted("/")
  tab.store(:local, records_key, nine_stars_for_the_diner, is_heard: false)
  dial(tab, "589C")
  expect stars_in_the_book(tab) == "5 of 54 stars"
  expect tab.stored(:local, unread_records_key) == some(nine_stars_for_the_diner)
}

test "a save that fails leaves the notice, and the next one sets the old text aside" {
  tab = open_muted("/", records: nine_stars_for_the_diner)
  tab.set_storage_full(true)
  dial(tab, "860<C")
  expect tab.is_visible(damage_notice) and stars_in_the_book(tab) == "8 of 54 stars"
  tab.set_storage_full(false)
  tab.press("r")
  dial(tab, "860<C")
  expect not tab.is_visible(damage_notice) and stars_in_the_book(tab) == "8 of 54 stars"
  expect tab.stored(:local, unread_records_key) == some(nine_stars_for_the_diner)
}

test "a number that's been saved twice keeps its better record" {
  (better, worse) = (`"86":{"stars":3,"presses":5}`, `"86":{"stars":1,"presses":5}`)
  both = each("{better},{worse}", "{worse},{better}")
  expect stars_in_the_book(open_muted("/", records: `{"best":{` + both + "}}")) == "3 of 54 stars"
}

test "text that's set aside takes the place of any that was before" {
  tab = open_muted("/", records: "first")
  dial(tab, "589C")
  expect tab.stored(:local, unread_records_key) == some("first")
  second = `{"best":{"589":{"stars":3,"presses":4},"24":7}}`
  tab.store(:local, records_key, second)
  tab.visit("/?dial=86")
  expect tab.is_visible(damage_notice)
  dial(tab, "860<C")
  expect not tab.is_visible(damage_notice) and stars_in_the_book(tab) == "6 of 54 stars"
  expect tab.stored(:local, unread_records_key) == some(second)
}
