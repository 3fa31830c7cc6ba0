import test_tabs { css, open_tab }
import ./helpers { button_for, caption, dial }

with test_tabs

test "the caption follows a call through its mistakes" {
  tab = open_tab("/")
  expect caption(tab)
    == ["Your finger can press any key that’s lit.", "You need the 5, and it’s in reach."]
  dial(tab, "58")
  expect caption(tab) == ["8 rotates its column upward.", "You need the 9, and it’s in reach."]
  dial(tab, "0")
  expect caption(tab)
    == ["0 trades places with Erase.", "You need Erase for 1 digit, and it’s in reach."]
  dial(tab, "C")
  expect caption(tab)[0] == "Wrong number. Nobody answers."
  dial(tab, "<")
  expect caption(tab)
    == ["Erased. The keys stay where they are.", "You need the 9, but it’s too far."]
  dial(tab, "C")
  expect caption(tab)[0] == "That’s only part of the number."
  dial(tab, "9")
  expect caption(tab)[1] == "You need Call, and it’s in reach."
  dial(tab, "C")
  expect caption(tab)[0] == "Connected to 589!"
}

test "Erase and Call say so when the display is empty" {
  tab = open_tab("/")
  dial(tab, "5<<")
  expect caption(tab)[0] == "Nothing to erase, but it’s somewhere to put a finger."
  dial(tab, "C")
  expect caption(tab)[0] == "Just a dial tone."
}

test "a key that's too far shakes its head, and the caption says why" {
  tab = open_tab("/")
  tab.click(button_for("0"))
  expect caption(tab)[0] == "Your finger can’t reach 0 from there."
  expect tab.texts(css(".cap.refused")) == ["0"]
}

test "the key that's needed next is marked" {
  tab = open_tab("/")
  expect tab.texts(css(".cap.wanted")) == ["5"]
  dial(tab, "1")
  expect tab.texts(css(".cap.wanted")) == ["Erase"]
}
