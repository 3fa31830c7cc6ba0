# Reviews

## 2027-01-09, at 42e4d1a

I played the built page in headless Chromium, by mouse, keyboard and emulated touch. No real phone was tried.

- 5,280 random steps of presses, pencilling, hints, restarts, reloads and copied links agreed with a separate telephone and solver. They included 283 links, 199 hints and 49 connected calls.
- Odd links did as the README says: bad escapes, a second `plan`, a fragment, extra parameters, full-width digits, a subfolder, and the same link twice.
- So did two tabs, damaged records, full and blocked storage, a clipboard that refuses, double clicks and taps, a held Enter, Caps Lock, and the three hardest numbers.

### Bugs

**1. On a touch screen, one tap makes a real press after a visit to another tab.**

- Input: open `?dial=747` at 390 by 664, with touch. Tap the 7 twice, which presses it and leaves the 6 under the finger. Switch to another tab and back. Tap the 6 once.
- Right: the tap only looks, the caption ends "Tap again to press.", and the count stays "1 / par 8". That's what happens without the switch. The README says "one tap looks and a second presses", and a real press can't be taken back.
- Seen: on coming back, the caption is already about the 6, which nobody has tapped, and doesn't say "Tap again to press." The one tap dials it. The display is 76, and the count is "2 / par 8".
- Closing a toast does it too. Open `?dial=747&plan=x`, tap the 7 twice, tap the toast's ×, and tap the 6 once.

**2. Asking the operator in a very long try freezes the page, and can crash the tab.**

- Input: open `?dial=8675309`, press the 5 as many times as below, and press O.
- Right: a hint or "start over" within a second. The README says that the operator "gives up after under a second", and a try has no limit. The page is tested with tries of 1,200 presses.
- Seen: the table. It takes hundreds of wrong digits, so few players will meet it. Tries of up to 300 random presses that mostly erased their mistakes were answered within 0.4 seconds.

| Presses | What happened |
|-|-|
| 100 | A hint, after 0.7 seconds |
| 200 | "Start over", after 1.2 seconds |
| 400 | "Start over", after 1.8 seconds |
| 1,200 | "Start over", after 6 to 7 seconds, with a heap of 3.2 GB |
| 2,000 | No answer, and the tab crashed |

### For the owner to decide

These were all seen, and may be as you want them.

- **Opening a link drops an unfinished try without asking.** On 747, press 7, 4, pencil 5, 8, and go to `?dial=747&plan=5` in that tab. The old presses and plan are no longer kept. The ticket asks for that, but a link with a bad plan for another number, such as `?dial=589&plan=5x`, drops the try too.
- **A link turns a hinted call into three stars with no retyping.** Follow the operator through 747, for one star. Copy my presses, open the link, and Dial it earns three. The README already allows copying a hinted route by hand.
- **Back can take back a hint.** On 589, press 5, 8, and go to `?dial=589&plan=x`, which resumes the try. Ask the operator there, and go Back. The hint is gone, and 9, Call earns three stars. It gains nothing that starting over wouldn't.
- **With site storage blocked, a reload loses a link's plan.** Open `?dial=589&plan=58`. The address becomes `?dial=589`, though the tab can't keep the plan, and a reload has none. Nothing says so.
- **The list doesn't follow the newest press.** At 1366 by 768, open 589 with a plan of thirty-nine 5s, and pencil the 2. The list shows the first 21, so what Rub out would take is out of sight until the player scrolls.

## 2027-01-09, at 6336e0a

I found no new bug, but each of the two above shows in one more way. I played the built page in headless Chromium, where the last review hadn't looked. No real phone, other browser or screen reader was tried.

- 1,030 looks ahead, by mouse and by touch, agreed with a separate telephone on the arrows, the small picture and its sentence, the lit keys and the habits' diagrams. The 87 tests that can run as JavaScript pass that way too.
- A copy of the search had a hint after every try of up to four presses at every call in the book, as the README says.
- The number of the day was right in four time zones, in five locales and over midnight. Dates from 1970 to 2300 each had one.
- No stray press came of taps between keys, a long press, two fingers, turning the phone, typing in a dialog or before the page had loaded, or interrupting the operator's call. AZERTY digits and the number pad work.
- I measured 26 more screen sizes, and looked at dark mode, forced colors and large text.

### More on the two open bugs

**1. A double tap on Next call also leaves a key that one tap presses.**

- Input: at 390 by 664, with touch, connect 589. Double-tap Next call, wait two seconds, and tap the 8 once.
- Right: the tap only looks, or else the caption had said "Tap again to press."
- Seen: after the double tap, the caption is about the 8, and doesn't say that. The one tap dials it, and the count is "1 / par 5".

**2. The operator can take over a second in a short try too.**

- Input: open `?dial=9902377`, press 4, and press O.
- Right: "start over" in "under a second", as the README says.
- Seen: the page froze for 0.8 to 1.6 seconds, and for over a second in five runs of six. With the processor slowed fourfold, to stand for a phone, it took 4.3 seconds. In the book, the hint for 8675309 after 2, 8, 5, 5 took 0.7 to 1.7 seconds, and 3.8 when slowed.

### For the owner to decide

These were all seen, and may be as you want them.

- **A second Enter in the phone book makes a real press.** Click the 5, press B, type 747 under "Any other number", and press Enter twice. The new call opens with a 5 dialed, at "1 / par 8". An entry in the book does it too. A double click doesn't, and R mends it.
- **The hardest numbers take seconds to open, with no sign of work.** `?dial=4392377` took 3 seconds, and 8 when slowed.
- **Records that are cut short by one character are all lost to the player.** The README allows that, and the text is set aside, but the page can't bring it back. If the records are damaged again, the next save writes over what was set aside.
- **On a phone, "Your changes couldn't be saved" covers the buttons.** Connect 589 at 390 by 664 with storage full, and tap Next call. The message is still over the buttons and half of the caption 15 seconds later. It has a Dismiss button.
- **A link that can't be copied is shown for only five seconds.** That's little time to copy it by hand on a phone.
- **Links write Erase as E, but typing E does nothing.** On 007, typing 5, E, 8 from a friend's link dials 58, with no message.
- **Some ways of writing a number get a misleading message.** 867.5309, or 867–5309 with a dash, has seven digits, but the phone book says "A number has 2 to 7 digits."
- **Short screens have to scroll.** The README allows that. Sideways at 568 by 320, only the top row of keys is on the first screen, and at 780 by 300 the bottom row is cut off. Upright at 375 by 553, the buttons are.
