# The Restless Telephone

A puzzle in a web page. You have a short number to dial, but your finger reaches only the keys beside it, and every digit rearranges the keypad when it's pressed. Wrong digits can be erased, and the keys stay where they put them, so the way through is to make the right mistakes.

    stet run --watch    # serves it at http://127.0.0.1:8080
    stet test           # checks the code and runs its tests
    stet prove          # proves its claims
    stet release        # writes the site to site/dist

It's written in Stet, whose pages are experimental. It has only been tried in Chromium, and the tools need Node 22.15 or later.

## How to play

Dial the number on the note, and press Call. Click the keys, or type the digits, with Backspace for Erase and C for Call. Point at a lit key to see what it would do. On a touch screen, one tap looks and a second presses.

To see further ahead, pick up the Pencil and work the call out on a sketch. Rub out takes back a pencilled press, and Dial it makes the plan's presses for real. Copy my presses gives a link that opens your presses in pencil for a friend.

The phone book has 18 calls and a number of the day, and takes any other number of 2 to 7 digits. A link such as `?dial=404` opens that number. The operator gives a hint from wherever you are, and once you've connected, will show you the call in par.

## The rules

The brief is SPEC.md. Where it's silent, these hold.

- The keypad has twelve keys: the digits, Erase and Call. Erase and Call are moved about like the rest and have to be reached too, but they move nothing themselves.
- Every call begins with the ordinary layout, and the finger on the 5. The finger reaches its own spot and those that touch it at a side or a corner. It stays at the spot that it pressed while the keys move.
- Each digit has its own habit, which the page lists. It performs that whether it was the right digit or not.
- Erase takes off the last digit, and leaves the layout. There's no undo for a real press, only starting over.
- Call connects only if the display is exactly the number. Otherwise it just moves the finger, as Erase does on an empty display.
- Every press counts, unless it's out of reach. Par is the fewest that will do, and earns three stars. Up to four more earn two. Anything longer earns one, and so does a try that used a hint.
- A hint counts only in its own try. A player may take every hint, or watch the call in par, and then start over and copy it for three stars.
- The best try at each number is kept in the browser: most stars, and then fewest presses. A browser that's killed can lose the last minute's.
- A saved record that can't be read is left out, and the others are kept. If the saved text isn't JSON, as when it's been cut short, the page starts with none. Either way a notice stays at the top until the records are next saved, and that save sets the old text aside under `restless-telephone.records.unread`, if there's room.
- If a record or the sound's setting can't be saved, a notice at the top says so until it next is. On a phone that takes the title's place, so it covers nothing and the keys don't shift.
- If the operator finds no hint among 50,000 positions, they give up and tell you to start over. That never happens to a player who can make par, or who has just followed a hint and not reloaded since. In the book it takes at least five presses, but on the hardest numbers of seven digits one wrong digit can do it.
- Asking takes hardly more time or memory in a long try than in a short one. No time is promised. The worst that was measured, over some 450 tries of 1 to 20,000 presses in Chromium, was 0.21 seconds and about 30 MB, for 9 and then 7 on 3099477. That took 0.75 seconds with the processor slowed fourfold.
- With the pencil down, a tap presses a key only if the caption is about that key and says "Tap again to press." Any other tap on a lit key only looks.
- In a call that has just been opened or started over, Enter and Space press no key until the player has gone to one in that call. Nor do they ask the operator or pick up the pencil. Typing works at once.
- Whenever the list of presses changes, or comes back by a reload or a link, its last press is in sight within it. The player can scroll it back, and the page itself doesn't move.
- The arrows that show a key's moves keep clear of every digit and word. A long one runs along the gaps between the keys.
- On a phone the whole game is on the first screen, upright or sideways, and the keys don't shift. It's made to fit 360 by 640, 390 by 664 and 844 by 390, with keys of at least 44 pixels. A much smaller screen has to scroll.

**The pencil**

- Pencil, or P, picks it up or puts it down, unless the call has connected or the operator is dialing. While it's up, the telephone is a sketch of the try as it would be after the plan. Presses go on the plan's end by the usual rules, with no tones, and one tap is enough.
- Until Dial it, nothing done in pencil changes the real telephone, its count, its hint or any record. A real press is never taken back.
- With the pencil up, the display counts real and pencilled presses apart. The list always shows the plan after the real presses.
- A plan holds 40 presses. Any key after that, in reach or not, is refused with "The page is full."
- A pencilled Call on the exact number rings nobody and ends the plan. The caption gives the presses and stars that it would come to, allowing for any hint.
- Otherwise the pencil adds up the real and pencilled presses, an Erase for each digit from the first wrong one, the digits then missing, and Call. It gives that sum just when it's over par, even if the plan is empty. That isn't a hint.
- Rub out, or U, takes back the last pencilled press. Dial it, or D, makes the whole plan's presses at once, just as if by hand, plays only the last tone, and puts the pencil down. Both need the pencil up and a plan.
- Putting the pencil down keeps the plan. A real press of its first key takes that off the plan, and any other press that counts drops the plan.
- Asking the operator puts the pencil down and keeps the plan. Their advice is hidden while the pencil is up.
- Whatever drops a try drops its plan, and puts the pencil down.
- On a phone, Rub out and Dial it take the places of Start over and Ask the operator while the pencil is up. They stay for 0.7 seconds after a tap on Dial it, so a double tap can't start over or ask.

**Links with presses**

- Copy my presses copies a link such as `?dial=747&plan=7458EE7C`, with the page's address in front. It has the real presses and then the plan, whether the pencil is up or down, and once the call has connected too. E is Erase and C is Call. The challenge's link has only the number.
- The button is disabled when there are no presses, when there are more than 40 in all, and for the operator's own call. On a phone it may be below the first screen.
- Such a link starts a fresh try at its number, with the pencil up and its presses as the plan, even in a tab that was partway through that number. It makes no real press, changes no record and isn't a hint. A small e or c is read as a capital, and an empty plan is no plan.
- From there it's an ordinary plan. The tab keeps it at once, and the address goes back to just the number, so a reload brings back what the player has done since, and doesn't open the link again.
- If the plan has any other character, more than 40 presses, or a press that the telephone would refuse, none of it is used. The page opens as it would without it, with any try that the tab has kept at that number, and says "That link's presses can't be dialed." The address stays as it is, like that of any broken link.
- Without a number that can be dialed, the plan is ignored.

**Reloading**

- A reload brings back an unfinished try: its number, presses, keys, finger and display, and whether it has had a hint. The hint itself is forgotten, and no tones are played.
- It also brings back the plan and whether the pencil was up, even before any real press. If the plan can't be saved, read or played, the try comes back without it, pencil down. So does a try that was kept before there was a pencil.
- Each tab keeps its own try. A link in a new tab starts fresh, and so does an address that names another number or has a plan that can be dialed. The browser's own Duplicate Tab copies the try, and the two then go their own ways.
- A connected call, or one that the operator is showing, isn't kept. Nor is a call that the page has opened and the player hasn't touched, unless it has a link's plan. A reload then opens the address's number, or else the first call in the book that hasn't been made.
- Start over, R, Next call and a choice in the phone book drop the try without asking, and a reload doesn't bring it back.
- If the kept try can't be read, has a press that the telephone would refuse, or would connect, the call starts fresh. If a try can't be saved, play goes on, and a reload starts fresh.

## What's proved

These hold for every number and every sequence of presses. site/src/rules.stet has the rules as the claims state them. The proofs leave out two things throughout:

- **The page around the rules.** Passing on each click and key, reading and writing the address and the browser's storage, and all that the page draws or says are only tested. So the proofs wouldn't stop a change that gave a free hint, forgot to save a try, or wrote over the records.
- **Time and memory.** It's proved that an answer is right if it comes, and not that it comes soon, or that the page doesn't crash first.

**The telephone**

- A call begins with the ordinary layout, the finger on the 5 and an empty display. From then on, the telephone is just what its counted presses have made of that.
- The keypad always has each key exactly once.
- A press is accepted just when the key is under the finger or beside it, and the call hasn't connected. A refused press changes nothing.
- A digit goes on the end of the display, and its habit moves each key to the right spot. Which digit has which habit is only tested.
- Erase removes just the last digit, if there is one, and moves no key.
- The call connects when Call is pressed with exactly the number on the display, and in no other way.
- The key that you need next is Erase if the display has a wrong digit, Call if it has the whole number, and otherwise the next digit.

**Par and hints**

- Every puzzle has a sequence that dials its number, and no shorter sequence does. Par is its length. The sequence is also played through by the rules whenever a puzzle is made.
- Looking up a number never gives another number's puzzle, and gives none only if the search gives up. That the search finds a sequence at all is only tested.
- The key that the operator advises is in reach, and begins a quickest way to finish from where you are, in just the presses promised. Advice is never left over from an earlier press.
- The operator always has a hint while you can still make par, and after a hint that you've just followed, unless you've reloaded since. That there's usually one at other times is only tested.

**A try and its score**

- A try keeps to one number, and its telephone changes by one press at a time.
- A hint is counted, and stays counted to the end of the try. Being told to start over isn't a hint.
- The operator's own call follows the puzzle's sequence, takes no presses from the player, and has no score.
- A try has a score just when the player has connected it. The stars follow from its presses, par and hints, as the rules say. It earns three just when it had no hint, and no shorter call is possible.
- Adding a try to the records keeps the better of its score and that number's record, and changes no other number's. A try with no score changes nothing.

**The pencil**

- Picking it up, putting it down, pencilling and rubbing out leave the real try exactly as it was. No move within a try takes back a real press or a hint. The browser's Back button isn't covered, and can show the try as an earlier page left it.
- It can be picked up just when the call hasn't connected and isn't the operator's. While it's up, the telephone to show is the one that the real presses and then the plan would make, and there's no advice to show. Asking the operator puts it down and keeps the plan.
- A press goes on the plan just when the sketch would accept it and the plan has fewer than 40. Rub out takes off just the last.
- A real press of the plan's first key takes that off the plan, and any other real press drops the plan. A refused press leaves the plan alone.
- Dial it gives exactly the telephone that the pencil showed, with the same count and score as pressing those keys by hand. It connects just if the pencil said that it would, for the presses and stars that it said. Dial it and Rub out do nothing unless the pencil is up and there's a plan.
- The pencil's "At least" count is the sum that the rules describe, and is given just when it's over par. No call that begins with those presses can connect in fewer.

**Links with presses**

- There's a link to copy just when there are 1 to 40 presses in all and the call isn't the operator's. It has the number, and the real presses and then the plan. That E and C are written as capitals is only tested.
- A copied link opens at the same number, with the pencil up, on exactly the telephone that the sender's presses and plan make.
- A link's plan is opened, whole, just when it spells 1 to 40 presses that the telephone would accept. The try that it opens has no real press, no hint and no score.

**What's saved**

- An unfinished try that's saved and read back has the same telephone and count, and has had a hint just if it had before.
- A kept try is resumed just when it's for the number that's being opened, the telephone accepts every press, and it hasn't connected. A connected call and the operator's give nothing to keep.
- A plan that's saved and read back with its try is the same, and so is whether the pencil was up. A kept plan is resumed just when it's that try's, has at most 40 presses and can be played, and it never changes the try.
- Once damaged text has been split into records, each that can be read is kept, or a better one for the same number is, and none is made up. Splitting the text is only tested.

**Across the page**

- A score is added to the records, and the operator is asked, only through a try.
- Only saving a score, keeping the tab's try and the sound's button write to storage. Opening a link saves no score.
- Opening a link, resuming a try, picking the pencil up or putting it down, and rubbing out play no tones.

## What's only tested

Several of these tests use a plain telephone, in model.tests, which shares no code with the real one. It also confirms the habits, the book's pars, and the solver's answers from partway through a call.

- **That a sequence is always found.** It is for every number of two to four digits, a sample of longer ones, and a year of daily numbers. One run by hand found one for every number of five or six digits. Another, with a copy of the search in C, did for all those of seven, and the hardest needed 107,108 of the 200,000 positions that are allowed. The copy and the real search agreed exactly on the 304 hardest and 2,000 others. The gate tries the three hardest, and those runs would need repeating if the habits or the search's order changed.
- **What asking costs.** Tries of up to 5,000 presses have to be answered in about the memory that a hard try of four needs, and their hints have to lead to an answer. Tries of up to 40 have to get a hint whenever a plain search of 50,000 positions finds one. The times were measured by hand.
- **That a press is meant.** In random sessions, each tap is compared with what the caption said before it. Enter and Space are tried after each way of opening a call, with the focus left on each kind of control.
- **The handlers.** They have to pass each key to the current try, replace that only with a fresh one for the right number, keep it and its plan in the tab after each change, and save its score when it connects. Random sessions of presses, pencilling, hints, restarts, reloads and copied links are compared with the plain telephone after every step, saved records included.
- **The phone book's list.** Its pars come from the same solver as the page is built, and a test compares them with the puzzles'. Choosing the next call and the number of the day, and reading a typed number, are tested too.
- **All that the page shows.** Page tests read back the layout, the display, the arrows, the captions and the scores. They play the whole book, and try the keyboard, touch, a second press of Call, two tabs, full storage, damaged records, altered tries and plans, broken links, and reloads after a link.
- **The list's last press.** Chromium measures it after random presses, pencilling, reloads and scrolling, at four sizes.
- **The fit on a phone, and the arrows.** Chromium measures every call in the book, the longest captions and cards, the notices, and tries of 1,200 presses, at each of the three sizes. It also measures the pencil's longest count and captions there, double-taps its buttons, and opens and copies a link of 40 presses. All 132 possible arrows are compared with the labels of keys that are at rest. Both use the fonts of the machine that runs the tests, and no real phone has been tried.

The touch tones' seven pitches are tested. The sound has been rendered and measured once by hand, but nobody has listened to it. That a pencilled press is silent, and that Dial it plays only the last tone, was checked once by hand. So was the message for a link that the browser won't copy, since a test's clipboard never refuses.

## The code

It's all in site/src.

| Part | Files |
|-|-|
| The rules | keypad, habit, phone, number, score, attempt, worksheet, link |
| What the claims say, and why par is the shortest | rules, proofs/solver, proofs/operator |
| Finding and checking sequences | solver, puzzle, operator |
| Whom to call | book, directory |
| The state | game, peek, sound |
| The telephone | telephone, keys, key_art, arrows, grid, answer |
| The rest of the page | app, note, caption, remarks, outlook, habit_list, book_dialog, help, commands, share, stars |

The page uses Stet's look, icons, dialogs, toasts, tooltips and shortcuts. It leaves out the tabs, since the phone book's three chapters fit side by side, and extra/undo, since a plan is only a list of keys and has no redo. It also leaves out storage's own message about a failed save, which covers the game on a phone, and `follow` for the list, whose end may be empty places.
