# Reviews

## 2027-01-09, at 42e4d1a

I played the built page in headless Chromium, by mouse, keyboard and emulated touch. No real phone was tried.

- 5,280 random steps of presses, pencilling, hints, restarts, reloads and copied links agreed with a separate telephone and solver. They included 283 links, 199 hints and 49 connected calls.
- Odd links did as the README says: bad escapes, a second `plan`, a fragment, extra parameters, full-width digits, a subfolder, and the same link twice.
- So did two tabs, damaged records, full and blocked storage, a clipboard that refuses, double clicks and taps, a held Enter, Caps Lock, and the three hardest numbers.

### Bugs

**1. On a touch screen, one tap makes a real press after a visit to another tab.**

- Input: open `?dial=747` at 390 by 664, with touch. Tap the 7 twice, which presses it and leaves the 6 under the finger. Switch to another tab and back. Tap the 6 once.
- Right: the tap only looks, the caption ends "Tap again to press.", and the count stays "1 / par 8". That's what happens without the switch. The README says "one tap looks and a second presses", and a real press can't be taken back.
- Seen: on coming back, the caption is already about the 6, which nobody has tapped, and doesn't say "Tap again to press." The one tap dials it. The display is 76, and the count is "2 / par 8".
- Closing a toast does it too. Open `?dial=747&plan=x`, tap the 7 twice, tap the toast's ×, and tap the 6 once.

**2. Asking the operator in a very long try freezes the page, and can crash the tab.**

- Input: open `?dial=8675309`, press the 5 as many times as below, and press O.
- Right: a hint or "start over" within a second. The README says that the operator "gives up after under a second", and a try has no limit. The page is tested with tries of 1,200 presses.
- Seen: the table. It takes hundreds of wrong digits, so few players will meet it. Tries of up to 300 random presses that mostly erased their mistakes were answered within 0.4 seconds.

| Presses | What happened |
|-|-|
| 100 | A hint, after 0.7 seconds |
| 200 | "Start over", after 1.2 seconds |
| 400 | "Start over", after 1.8 seconds |
| 1,200 | "Start over", after 6 to 7 seconds, with a heap of 3.2 GB |
| 2,000 | No answer, and the tab crashed |

### For the owner to decide

These were all seen, and may be as you want them.

- **Opening a link drops an unfinished try without asking.** On 747, press 7, 4, pencil 5, 8, and go to `?dial=747&plan=5` in that tab. The old presses and plan are no longer kept. The ticket asks for that, but a link with a bad plan for another number, such as `?dial=589&plan=5x`, drops the try too.
- **A link turns a hinted call into three stars with no retyping.** Follow the operator through 747, for one star. Copy my presses, open the link, and Dial it earns three. The README already allows copying a hinted route by hand.
- **Back can take back a hint.** On 589, press 5, 8, and go to `?dial=589&plan=x`, which resumes the try. Ask the operator there, and go Back. The hint is gone, and 9, Call earns three stars. It gains nothing that starting over wouldn't.
- **With site storage blocked, a reload loses a link's plan.** Open `?dial=589&plan=58`. The address becomes `?dial=589`, though the tab can't keep the plan, and a reload has none. Nothing says so.
- **The list doesn't follow the newest press.** At 1366 by 768, open 589 with a plan of thirty-nine 5s, and pencil the 2. The list shows the first 21, so what Rub out would take is out of sight until the player scrolls.
