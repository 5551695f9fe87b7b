# Reviews

## 2027-01-09, after Sort

I played the built page in Chromium, by mouse, keys and an emulated finger. I found two small bugs, and none in Sort.

### What I tried

- The ticket's six cases, and about 3,700 random gestures on 22 pages, of which 690 were Sorts. A separate model checked the order, the ink, the gold, the gilding, wins, Undo and reloads.
- Following the hints from 52,500 random positions, which always won, and composing 4,500 loose leaves and 1,500 daily pages.
- The word beside every ending, inked and not, at five widths from 320 to 1280.
- Two tabs, a Sort during a drag, Back from another site, double taps, keys pressed in a dialog, odd addresses, and a site in a folder.
- Full, blocked, damaged and cut-short storage, five years of saved daily wins, and midnight in two time zones.

I didn't try another browser or font, a real phone or a screen reader.

### Bugs

**1. One damaged character in one page's win costs another page its result, and can end the streak.**

- **Input.** Win the pages of 2027-01-07 and 2027-01-08, each on its own day. In the saved text, under `winning_initials`, change `"2027-01-08"` to `"2027-01-09"`. On January 9, open that day's page for the first time, and win it.
- **The right answer** is a result of its own and "Streak: 3 days", as it is without the damage. README.md says that damage to what's saved for one page never costs another page's win or result. Its limit for a "believable entry" shouldn't cover this one, whose K, B, S and T can't win January 9's page.
- **What it did.** There was no warning. The calendar said "Streak: 0 days" before a move was made. The win said only "Finished" and "Streak: 0 days. Best: 2 days.", and a result never changes.
- **In the book too.** With pages 1 and 2 won, change `"1":["b"]` to `"3":["b"]`. The contents say "3 of 15 finished", with page 3 "finished with B". Winning page 3 unaided then gives "Finished", and not "Unaided".

**2. A press that changes nothing ends a hint, so the same hint is counted twice.**

- **Input.** On page 3, put Z beside lines 1 and 2, and press Hint, which says "The page can't be finished with Z. Scrape it away." Choose Z, which changes no initial and leaves the same rows marked. Press Hint again, and then win with no more help.
- **The right answer** is "With 1 hint". README.md says that a hint lasts until a move is made or undone, or its mark is changed or cleared, and that asking again meanwhile counts nothing more.
- **What it did.** It repeated the hint, and the result was "With 2 hints".
- **By a key too.** On a fresh page 1, press Hint, then Ctrl+Z while Undo is disabled, then Hint, and choose B. The mark never changes, and the result is "With 2 hints".

### For the owner to decide

I saw each of these. README.md allows them or doesn't say, but they could hurt a player.

- **Saved text that's cut short loses every win at once,** since all the work comes first in it. With pages 1 and 2 won, I cut it just before `"records"`. It warned of damage, and the contents said "0 of 15 finished" and called both pages "begun", though page 1 opened won and locked. Page 1 had taken a hint, and winning it again gave "Unaided".
- **Start over can lose a page's work in one press.** It doesn't ask, it's right beside Sort, and after a reload there's no Undo.
- **Dragging down page 1's margin marks only line 3.** "How to play" says to drag along the margin, but the three rows are already marked, so a drag from line 1 to line 3 shrinks the mark. Choosing B then says "2 lines still need an initial, and the gold is all used."
- **A hint can go back on the one before it,** which costs one more hint. On `?page=long-214`, put M beside lines 2 to 4, B beside 5 and 6, and T beside 12 and 13. Follow two hints, of which the second is "Try S beside lines 4 to 5." The third is "The S should stand beside just lines 4 to 8." This was the only such position in the 52,500.
- **A seal or a streak can be had without earning it.** With storage full, Hint and Gloss followed by a reload left the win "Unaided". With the clock set back, a missed day was won on time.
- **Two tabs that save at the same instant can lose one's move,** even on different pages. It never happened with 10 milliseconds between them, so one player is unlikely to meet it.
