// Copying a link for a friend, with your presses or as a challenge.
import test_tabs { open_tab, wait }
import ./helpers { address_in, copy_presses, count, dial, messages, open_muted, plan, tally }

with test_tabs

test "the link has the real presses and then the plan, with the pencil up or down" {
  tab = open_muted("/?dial=747")
  expect tab.is_disabled("Copy my presses")
  for key in ["7", "4", "p", "5", "8"] { tab.press(key) }
  link = copy_presses(tab)
  expect link.starts_with("http") and address_in(link) == "/?dial=747&plan=7458"
  expect count(tab) == "2 + 2 / par 8" and messages(tab) == ["Copied. Paste it to a friend."]
  tab.set_clipboard("")
  tab.press("p")
  expect copy_presses(tab) == link and count(tab) == "2 / par 8"

  friend = open_tab(address_in(link), browser: "friend")
  expect count(friend) == "0 + 4 / par 8" and plan(friend) == "7 4 5 8"
}

test "a connected call can be copied, beside its challenge, but the operator's can't" {
  tab = open_muted("/?dial=007&plan=5e8e007c")
  tab.click("Dial it")
  wait(1s)
  link = copy_presses(tab)
  expect link.ends_with("/?dial=007&plan=5E8E007C")
  tab.click("Copy a challenge for a friend")
  expect tab.copied()
    == "I dialed 007 on the Restless Telephone in 8 presses ★★★ {link.replace("&plan=5E8E007C", "")}"

  tab.click("Watch it in par")
  wait(3s)
  expect tally(tab)[0] == "2" and tab.is_disabled("Copy my presses")
  wait(10s)
  expect tab.is_visible("The operator took 8 presses.") and tab.is_disabled("Copy my presses")
}

test "forty presses in all can be copied, and forty-one can't" {
  set_time_limit(2m)
  tab = open_muted("/?dial=589")
  dial(tab, "5".repeat(30))
  tab.press("p")
  dial(tab, "5".repeat(11))
  expect tab.is_disabled("Copy my presses")
  tab.click("Rub out")
  expect copy_presses(tab).ends_with("/?dial=589&plan={"5".repeat(40)}")
}

test "a finished call can be copied as a challenge" {
  tab = open_tab("/")
  dial(tab, "580<C9C")
  wait(1s)
  tab.click("Copy a challenge for a friend")
  copied = tab.copied() else ""
  expect copied.starts_with("I dialed 589 on the Restless Telephone in 7 presses ★★☆ ")
  expect copied.ends_with("/?dial=589")
}
