# The Restless Telephone

This is a puzzle in a web page. You have a short number to dial, but your finger reaches only the keys beside it, and every digit rearranges the keypad. Wrong digits can be erased, and the keys stay where they put them, so the way through is to make the right mistakes.

It's written in Stet, whose pages are experimental, and the tools need Node 22.15 or later.

    stet run --watch    # serves it at http://127.0.0.1:8080
    stet test           # checks the code and runs its tests, mostly in Chromium
    stet prove          # proves its claims
    stet release        # writes the site to site/dist

## Making a call

Open http://127.0.0.1:8080/?dial=86 to call the diner. Press 8, which rotates its column, and then 6, which rotates its row. The brackets show your finger.

    At the start          After 8 and 6         After 0
      1     2     3         1     5     3         1     5     3
      4    [5]    6         8     6    [4]        8     6     4
      7     8     9         7     0     9         7  [Erase]  9
    Erase   0   Call      Erase   2   Call        0     2   Call

The number is on the display, but the caption says "You need Call, but it’s too far." So make a mistake: press 0, which trades places with Erase. Now press Erase and Call. The call connects at "5 / par 5", for three stars.

Click the keys, or type the digits, with Backspace for Erase and C for Call. Point at a lit key, or tap it once, to see what it would do. To see further, pick up the Pencil and work the call out on a sketch. If you're stuck, ask the operator.

The phone book has 18 calls and a number of the day, and takes any other number of 2 to 7 digits.

## The rules

These fill out the brief in SPEC.md. Those marked **Always** must hold whatever else is changed. A *try* is one go at a number, and a *plan* is the presses that are pencilled after it.

### The telephone

- **Always:** The keypad has each of its twelve keys exactly once.
- A call begins with the ordinary layout, an empty display and the finger on the 5.
- **Always:** The finger presses only its own spot, or one that touches it at a side or a corner. Any other press is refused, changes nothing and isn't counted, and so is any press once the call has connected.
- A digit goes on the end of the display, and performs its habit whether it's right or wrong. The finger stays at the spot that it pressed.
- Erase and Call are moved about and have to be reached like the rest, but they move nothing themselves.
- **Always:** Erase takes off only the last digit, if there is one, and never restores the layout.
- **Always:** Call connects just when the display is exactly the number. Otherwise it only moves the finger.
- **Always:** Every real press in reach counts, and can't be taken back except by starting over.
- The key that you need next is Erase if the display has a wrong digit, Call if it has the whole number, and otherwise the next digit.

| Digit | Its habit | Digit | Its habit |
|-|-|-|-|
| 1 | rotates its row to the right | 6 | rotates its row to the left |
| 2 | flips its column upside down | 7 | leaps to the opposite spot, swapping with the key there |
| 3 | swaps the opposite corners | 8 | rotates its column upward |
| 4 | rotates its column downward | 9 | swaps the outer columns |
| 5 | spins the rim clockwise by one spot | 0 | trades places with Erase |

### Stars and hints

- **Always:** Every number that's offered has a sequence that has been played through and dials it. Par is its length, and no shorter call is possible.
- A call in par earns three stars, and up to four more presses earn two. Anything longer earns one, and so does a try that had a hint.
- The operator's hint is a key in reach that begins a quickest way to finish, with the number of presses that it takes. It goes at the next press that counts.
- **Always:** A hint stays counted to the end of its try. It counts in no other, so you may start over and copy the hints, or the operator's call, for three stars.
- If the operator finds no hint among 50,000 positions, they tell you to start over, which isn't a hint. That never happens while you can make par, or when you've just followed a hint and not reloaded since. In the book it takes at least five presses, but on the hardest numbers one can do it.
- Asking takes hardly more time or memory in a long try than in a short one.
- Once you've connected, the operator will show you the call in par. You can't press a key in that call, and it earns nothing.

### The pencil

- Pencil, or P, picks it up or puts it down, unless the call has connected or the operator is dialing. While it's up, the telephone is a sketch of how the plan would leave it, and presses go silently on the plan's end by the usual rules.
- **Always:** Until Dial it, nothing done in pencil changes the real telephone, its count, its hint or any record.
- A plan holds 40 presses. Any key after that, in reach or not, is refused with "The page is full."
- Rub out, or U, takes back the last pencilled press. Dial it, or D, makes the whole plan's presses at once, just as if by hand, plays only the last tone, and puts the pencil down. Both need the pencil up and a plan.
- With the pencil up, the display counts real and pencilled presses apart, and the operator's advice is hidden.
- A pencilled Call on the exact number rings nobody and ends the plan. The caption gives the presses and stars that it would come to, allowing for any hint.
- Otherwise the pencil adds up the real and pencilled presses, an Erase for each digit from the first wrong one, the digits then missing, and Call. It gives that sum just when it's over par, even if the plan is empty. That isn't a hint.
- Putting the pencil down keeps the plan, and asking the operator puts it down. A real press of the plan's first key takes that off the plan, and any other press that counts drops the plan.

### Links

- A link such as `?dial=404` opens that number, and the challenge that you can copy after a call has such a link.
- Copy my presses gives a link such as `?dial=747&plan=7458EE7C`, where E is Erase and C is Call. It has the real presses and then the plan, whether the pencil is up or down, and after the call has connected too. The button is disabled when there are no presses or more than 40 in all, and for the operator's call.
- That link starts a fresh try, with the pencil up and its presses as an ordinary plan, even in a tab that was partway through that number. The tab keeps the plan at once, and the address goes back to just the number, so a reload doesn't open the link again.
- **Always:** Opening a link makes no real press, changes no record and isn't a hint.
- A small e or c is read as a capital. An empty plan is no plan, and a plan without a number that can be dialed is ignored.
- If the plan has any other character, more than 40 presses, or a press that would be refused, the page opens as it would without it, and says "That link's presses can't be dialed." A broken link stays in the address.

### Reloading

- A reload silently brings back an unfinished try, and whether it has had a hint, but not the hint itself. It also brings back the plan and the pencil, even before any real press.
- Each tab keeps its own try. A link in a new tab starts fresh, and so does an address that names another number. Duplicate Tab copies the try, and the two then go their own ways.
- A tab doesn't keep a connected call, the operator's call, or one that the page has opened and you haven't touched, unless it has a link's plan. A reload then opens the address's number, or else the first call in the book that hasn't been made.
- Start over, R, Next call and a choice in the phone book drop the try for good, without asking. Whatever drops a try drops its plan, and puts the pencil down.
- If a try can't be saved, play goes on. A reload starts fresh if the try wasn't saved, can't be read, has a press that would be refused, or would connect. If only its plan is missing, or can't be read or played, the try comes back with the pencil down.

### Records

- **Always:** The browser keeps your best try at each number, by most stars and then fewest presses. A try never makes a record worse, or changes another number's.
- **Always:** A saved record that can be read isn't lost because another can't. But if the saved text isn't JSON, the page starts with none.
- After such damage, a notice stays at the top until the records are next saved. That save sets the old text aside under `restless-telephone.records.unread`, if there's room, in place of any that was there.
- If a record or the sound's setting can't be saved, a notice at the top says so until it next is.

### Touch, the keyboard and the screen

- **Always:** With the pencil down, a tap presses a key only if the caption is about that key and says "Tap again to press." Any other tap on a lit key only looks. In pencil, one tap is enough.
- In a call that has just been opened or started over, Enter and Space press no key, ask for no hint and pick up no pencil until you've gone to that control. Typing works at once.
- The list shows the real presses and then the plan. Whenever it changes or comes back, its last press is in sight within it. You can scroll it back, and the page itself doesn't move.
- The arrows that show a key's moves keep clear of every digit and word. A long one runs along the gaps between the keys.
- On a phone, upright or sideways, the whole game is on the first screen, though Copy my presses may be below it. It's made to fit 360 by 640, 390 by 664 and 844 by 390, with keys of at least 44 pixels that never shift. A notice takes the title's place there, and covers nothing.
- On a phone, Rub out and Dial it take the places of Start over and Ask the operator while the pencil is up. They stay for 0.7 seconds after a tap on Dial it, so a double tap can't start over or ask.

## Limits

- The game has only been tried in Chromium, and never on a real phone or with a screen reader. A much smaller screen than those above has to scroll.
- The hardest numbers, such as 4392377, take a while to open, with no sign of work. No time is promised for a hint either. The slowest that was measured took 0.21 seconds and about 30 MB, or 0.75 seconds with the processor slowed fourfold.
- Closing a dialog gives the focus back to the key that had it, so Enter then presses that key.
- A stylus counts as a mouse, so one tap of it presses.
- On a phone, a toast may lie over the header's buttons. One that shows a link which couldn't be copied lasts only five seconds.
- Opening a link can drop your unfinished try without asking, and Back can show a try as an earlier page left it, without later presses or hints.
- A browser that's killed can lose the last minute's records, and the page can't bring back text that it has set aside.
- Typing E doesn't press Erase. A number may be written with spaces and hyphens, but one with a dot or a long dash is turned down.

## What's proved

The proofs hold for every number and every sequence of presses, and site/src/rules.stet has the rules as the claims state them.

- **The telephone** follows all of its rules, and each habit moves each key to the right spot. Which digit has which habit is only tested.
- **Par and hints** are right: no call beats par, a hint begins a quickest finish, and there is one in the two cases that promise it. Looking up a number gives that number's puzzle, unless the search gives up.
- **A score** follows from the presses, par and hints. A hint stays counted, the operator's call earns nothing, and adding a score keeps the better one and changes no other number's.
- **The pencil** leaves the real try alone, and each move changes the plan as the rules say. Dial it gives just the telephone and the score that the sketch promised, and the pencil's sum is never too high.
- **A copied link** opens on exactly the sender's telephone, in a try with no real press, hint or score. A plan is opened just when all of it can be dialed. That E and C are written as capitals is only tested.
- **A kept try and its plan** read back as they were saved, and are resumed just when the rules allow. Once damaged text has been split into records, none that can be read is lost, and none is made up. Splitting it is only tested.
- **Across the page,** only a try adds a score or asks the operator. Only saving a score, keeping the try and the sound's button write to storage. Opening a link saves no score. No tone is played by opening a link, resuming a try, picking the pencil up or putting it down, or rubbing out.

The proofs leave out time, memory and the page around the rules, which passes on each click, reads and writes the address and storage, and draws the game. So they wouldn't stop a change that gave a free hint, forgot to save a try, or wrote over the records, and they don't cover the Back button.

## What's only tested

- **The page.** Tests play the whole book by mouse, try the keyboard and touch, and read back what's shown. They also try two tabs, full storage, damaged saves and broken links. Random sessions are compared after every step with a plain telephone, in model.tests, which shares no code with the real one.
- **That a sequence is always found.** It is for every number of two to four digits, a sample of longer ones, the three hardest, and a year of daily numbers. Runs by hand found one for all the rest, using a copy of the search in C for seven digits. The hardest needed 107,108 of the 200,000 positions that are allowed. Those runs would need repeating if the habits or the search's order changed.
- **What asking costs.** Tries of up to 5,000 presses have to be answered in about the memory that a hard try of four needs, and their hints have to lead to an answer. Tries of up to 40 have to get a hint whenever a plain search finds one.
- **The phone book.** Tests check its pars, the choice of the next call and of the day's number, and the reading of a typed number.
- **The fit, the list and the arrows.** Chromium measures them, with the fonts of the machine that runs the tests.

The tones' pitches are tested, but nobody has listened to them. Some things were only checked by hand: the times, the five presses that a tangle takes in the book, the pencil's silence, Dial it's one tone, and the message for a link that can't be copied.

## The code

It's all in site/src. To follow a press, start at `press` in game.stet.

| Part | Files |
|-|-|
| The rules | keypad, habit, phone, number, score, attempt, worksheet, link |
| What the claims say, and why par is the shortest | rules, proofs/solver, proofs/operator |
| Finding a route, which is a sequence of keys that connects | solver, puzzle, operator |
| Whom to call | book, directory |
| The current try, and the page's other state | game, opening, peek, sound |
| Storage and the address | records, kept_try, address |
| The telephone | telephone, keys, key_art, arrows, grid, answer |
| The rest of the page | app, note, progress, buttons, trail, caption, remarks, outlook, habit_list, book_dialog, help, commands, share, stars |

A test of one file's rules or views goes in the .tests file of the same name. So saving records is in records.tests, opening a link in address.tests, copying one in share.tests, and the course of a call in game.tests. Subjects that cross several files have their own: hints, pencil, reload, touch, keyboard, screen for the fit, and session for random play. The steps that they share are in helpers.tests.

The page uses Stet's look, icons, dialogs, toasts, tooltips and shortcuts. It leaves out the tabs, since the phone book's three chapters fit side by side, and extra/undo, since a plan has no redo. It also leaves out storage's own message about a failed save, which covers the game on a phone, and `follow` for the list, whose end may be empty places.
