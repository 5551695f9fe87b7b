# Reviews

## 2027-01-09, after Sort

I played the built page in Chromium, by mouse, keys and an emulated finger. I found two small bugs, and none in Sort.

### What I tried

- The ticket's six cases, and about 3,700 random gestures on 22 pages, of which 690 were Sorts. A separate model checked the order, the ink, the gold, the gilding, wins, Undo and reloads.
- Following the hints from 52,500 random positions, which always won, and composing 4,500 loose leaves and 1,500 daily pages.
- The word beside every ending, inked and not, at five widths from 320 to 1280.
- Two tabs, a Sort during a drag, Back from another site, double taps, keys pressed in a dialog, odd addresses, and a site in a folder.
- Full, blocked, damaged and cut-short storage, five years of saved daily wins, and midnight in two time zones.

I didn't try another browser or font, a real phone or a screen reader.

### Bugs

**1. One damaged character in one page's win costs another page its result, and can end the streak.**

- **Input.** Win the pages of 2027-01-07 and 2027-01-08, each on its own day. In the saved text, under `winning_initials`, change `"2027-01-08"` to `"2027-01-09"`. On January 9, open that day's page for the first time, and win it.
- **The right answer** is a result of its own and "Streak: 3 days", as it is without the damage. README.md says that damage to what's saved for one page never costs another page's win or result. Its limit for a "believable entry" shouldn't cover this one, whose K, B, S and T can't win January 9's page.
- **What it did.** There was no warning. The calendar said "Streak: 0 days" before a move was made. The win said only "Finished" and "Streak: 0 days. Best: 2 days.", and a result never changes.
- **In the book too.** With pages 1 and 2 won, change `"1":["b"]` to `"3":["b"]`. The contents say "3 of 15 finished", with page 3 "finished with B". Winning page 3 unaided then gives "Finished", and not "Unaided".

**2. A press that changes nothing ends a hint, so the same hint is counted twice.**

- **Input.** On page 3, put Z beside lines 1 and 2, and press Hint, which says "The page can't be finished with Z. Scrape it away." Choose Z, which changes no initial and leaves the same rows marked. Press Hint again, and then win with no more help.
- **The right answer** is "With 1 hint". README.md says that a hint lasts until a move is made or undone, or its mark is changed or cleared, and that asking again meanwhile counts nothing more.
- **What it did.** It repeated the hint, and the result was "With 2 hints".
- **By a key too.** On a fresh page 1, press Hint, then Ctrl+Z while Undo is disabled, then Hint, and choose B. The mark never changes, and the result is "With 2 hints".

### For the owner to decide

I saw each of these. README.md allows them or doesn't say, but they could hurt a player.

- **Saved text that's cut short loses every win at once,** since all the work comes first in it. With pages 1 and 2 won, I cut it just before `"records"`. It warned of damage, and the contents said "0 of 15 finished" and called both pages "begun", though page 1 opened won and locked. Page 1 had taken a hint, and winning it again gave "Unaided".
- **Start over can lose a page's work in one press.** It doesn't ask, it's right beside Sort, and after a reload there's no Undo.
- **Dragging down page 1's margin marks only line 3.** "How to play" says to drag along the margin, but the three rows are already marked, so a drag from line 1 to line 3 shrinks the mark. Choosing B then says "2 lines still need an initial, and the gold is all used."
- **A hint can go back on the one before it,** which costs one more hint. On `?page=long-214`, put M beside lines 2 to 4, B beside 5 and 6, and T beside 12 and 13. Follow two hints, of which the second is "Try S beside lines 4 to 5." The third is "The S should stand beside just lines 4 to 8." This was the only such position in the 52,500.
- **A seal or a streak can be had without earning it.** With storage full, Hint and Gloss followed by a reload left the win "Unaided". With the clock set back, a missed day was won on time.
- **Two tabs that save at the same instant can lose one's move,** even on different pages. It never happened with 10 milliseconds between them, so one player is unlikely to meet it.

## 2027-01-09, a second look

I played the built page in Chromium, looking where the review above didn't. I found four more bugs, and didn't repeat that review's.

### What I tried

- Damage that meets a second tab or Back, damage several times over, and the build from before results (fae2b07) beside this one.
- High contrast, larger text, short and sideways phones, and the names that a screen reader is given.
- Two fingers, a resting finger, a cancelled touch, turning the phone or going Back during a drag, other mouse buttons, a held Enter, Caps Lock, Russian keys, and double taps through a dialog.
- Seven pairs of locale and time zone, including Thai, Persian and Arabic, and changing zone with the page open.
- The gloss on 120 pages at five widths, and each book page's advice against a separate solver.
- The word list against 23,000 words from programs' text and manuals, which showed no everyday word missing. I had no dictionary.

I didn't try another browser, a real phone or a real screen reader. High contrast and touch were emulated.

### Bugs

**1. With one page's work damaged, a move in a tab that was left open erases the wins, work and help saved since.**

- **Input.** Win page 1. Open `?page=short-1`, press Sort, and then load `?page=1` afresh from the address bar. In the saved text, change `"HEAT"` to `"XEAT"`. Open `?page=short-1` in a second tab, which warns of the damage, and leave it. In the first tab, win today's page, and take a hint on page 3. Then swap two lines in the second tab.
- **The right answer** is that only short-1 loses its work. README.md says that damage to one page never costs another's work, win, help or result, and that no other tab takes back help or changes a result. Without the damage, all of it is kept.
- **What it did.** Today's page was blank again and "untouched" in the calendar, and the streak and the best went from 1 day to 0. Winning page 3 then gave "Unaided", and not "With 1 hint".
- **With one tab too.** Win page 1, press Sort on page 4, and open page 2. Enter the address of today's page, and win it. Change `"OTION"` to `"XTION"`, press Back, and press Sort. Today's win and the streak are gone in the same way.

**2. Results that the older build sets aside aren't fetched back, if anything was set aside before.**

- **Input.** Replace the saved text with `junk`, and then load today's page and win it. Serve fae2b07 in place of this build, as in a rollback, open page 2 and swap two lines. Serve this build again, and open today's page.
- **The right answer** is its result as before, and "Streak: 1 day". README.md says that results are fetched back "whenever the saved text has none".
- **What it did.** It said "Finished" and "Streak: 0 days. Best: 0 days.", with no warning.
- **With no damage too,** if the older build is in another folder of the same site. Win page 1 here, move there, take a hint on page 3 here, and move there again. Winning page 3 then gives "Unaided".
- **It needs a rollback or a second folder.** After an ordinary update, an old tab says "Your changes couldn't be saved on this device.", and no result is lost.

**3. In dark high contrast, a line that's picked up can't be read.**

- **Input.** Turn on forced colors with a dark theme. On page 3, tap REAM.
- **The right answer** is that REAM can still be read, as it can with a light theme.
- **What it did.** The line became a blank white box. With either theme, the unspent leaves of gold are invisible too, and below 800 pixels nothing else shows how many are left.

**4. Asking the browser for larger text can make the puzzle too small to read.**

- **Input.** Set Chromium's font size to 24, which is "Very large", and open page 15 in a window 820 pixels wide.
- **The right answer** is endings no smaller than at the usual setting, where they're 17 pixels high on a page 372 wide.
- **What it did.** They were under 7 pixels, on a page 148 wide. At a width of 960, they fell from 23 pixels to 13, and at 1024, from 20 to 16.

### For the owner to decide

- **On a shorter phone, a drag can swap with a line that's hidden.** At 390 by 664, the desk covers page 15's last lines. Holding IELD over the top of the desk didn't scroll, and letting go swapped it with the unseen LIVE. The page did scroll with the finger at the very foot of the screen. "Try S beside lines 12 to 14." also marked rows that stayed hidden.
- **A line that's dropped far from the parchment is still swapped,** so a finger has no plain way to call off a drag. On page 2, dropping ROOM on the desk swapped it with LAME. Undo takes it back.
- **A screen reader isn't told which initial is beside a row.** Its button is just "Margin of line 1". The spelled word usually gives the letter, but with Gloss on, a wrong line has none, and sounds the same as a bare one.
- **An address with a name and password in it gives a blank page,** with an uncaught error, as in `http://name:password@…/?page=1`. That would only matter for a site that's shared from behind a password.
