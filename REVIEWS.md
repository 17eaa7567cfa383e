# Reviews

Each is of the commit that it names. Both bugs below have since been fixed, and README.md has the owner's answers to the questions.

## 2027-01-09, at 156b84a

One small bug, which takes two tabs and loses nothing. No wrong figure was found.

### The bug: "Remove it" can do nothing, and not say so

**Input.** A and B are the days in the ticket "Remove a day that shouldn't count": A is `?day=77` with 100, 125, 110, 120, 100, 105, 95, 105, 125, 120, 118, 85, and B is `?day=1` with 100, 110, 95, 130, 90, 105, 120, 101, 135, 80, 112, 90.

1. Work A, and the first 11 carts of B. Open a second tab.
2. In the first tab, press "Close early", and leave its question open.
3. In the second, appraise the last cart. On B's ledger, press "Remove this day".
4. In the first, which is still asking, press "Close the bridge".
5. In the second, which is still asking about the same ledger, press "Remove it".

**The right answer.** B is removed, and A's ledger shows. The player said yes about a day that's over, on show and still in the diary, and no day was removed or begun meanwhile. README.md says that even in a tab that slept, "a yes removes the day that it showed, if that's still there".

**What it did.** The question closed with no notice, and B's ledger stayed. B was still in the saved diary. Asking again removed it. A market day did the same, and after a reload it still counted in the overall pull and in "Market days won".

### For the owner to decide

These are gaps that README.md names, or that follow from its rules. Each was tried.

1. **A link to a day that was played or removed says nothing.** Work A, remove it, and open `?day=77`. There's no invitation, and "Open the bridge" deals a random day while the address still says `?day=77`. With A and B saved, that link shows B's ledger. Someone who removes a guest's day so as to play that link could compare different carts with a friend. Should the page say that the link has been used?
2. **Rolling the site back changes saved days.** Once the build from before market days (7b020da) has saved, a won `?market=77` is an ordinary day with a gain of −30 and a miss of 23, with no notice, even back on today's build. The build from before removals (512d7fc) makes a removed day playable again. An old tab that's merely left open did neither, though README.md warns of it: it said that it couldn't save, and left the diary alone. Both old commits were built with today's Stet.
3. **One bad day hides every day.** With one estimate edited to 253, the notice shows, and the two sound days are set aside with it. Nothing that I did on the page damaged a diary.

### What was tried

All of it was on the built site in Chromium, with real clicks, touches, keys and tabs.

- 200 deals of both kinds, including seeds 0, 2³¹ and 2³² − 1, were read off the ledger and checked against the rules for twins. With random estimates and early closes, their totals, pull, miss, luck, warning and result matched a separate model. Sorting hid no market good.
- After each of 40 removals from a table that was sorted at random, the right day was gone, and the overall pull, the check for luck and the market record matched the model.
- Removing with a double click, a double tap over "Remove it", a held Enter or Space, two tabs asking at once, and Back to a page that was left with its question open. A second tap within 0.4 seconds didn't count as a yes.
- Storage that was full, cleared, or cut short under an open tab. Garbled and extreme links, and odd estimates.
- Windows from 320 by 568 to 1920 by 1080. A diary of 1,000 days opened in about a second, and a removal took half of one.

Not tried: other browsers, a screen reader, and two saves within a few milliseconds.

## 2027-01-09, at f467c7f

A second look at the same code, where the first didn't go. One bug, which takes large text on a narrow screen. No wrong figure was found. The bug and the questions above are still open, and A, B and M are the ticket's days.

### The bug: with large text on a phone, the barrel's price can't be seen

**Input.** Set Chromium's font size to 24 ("Very large"), and open the page in a touch window of 360 by 640. Open the bridge, and appraise a cart.

**The right answer.** All three prices can be read, or scrolled to. SPEC.md has the player value goods "with known prices", and the board is the only place that gives them.

**What it did.** The board showed "cheese 3 coins", "goose 7 coins" and part of a barrel. "barrel 12 coins" was wholly cut off, on the first screen and at the bridge, and a swipe didn't bring it in. The ends of the troll's question, the field and "Write it down" were cut off too. At size 32 the goose's price was partly gone, and a typed 120 read as 20.

The price was also cut off at the usual font size in a window of 240 by 427, which is what that phone has at 150% zoom. At size 20 it was nearly all gone at 320 wide. It fitted at the usual size from 320 wide up, and at size 24 on a phone on its side, a tablet and a laptop.

### For the owner to decide

1. **A browser that's killed forgets its latest saves, even a removal.** With A saved, work B at a normal pace, remove it, and kill the browser a few seconds later. It reopened with B under way at cart 10, with no notice, though B's ledger had shown every worth. In other runs a finished day came back at cart 6. Nothing was lost by quitting normally, or by a kill 70 seconds later. README.md doesn't name this among the limits of storage. Should saves outlast a crash?
2. **Drift alone can get "So luck is a poor explanation."** Work `?day=` 1, 2, 4, 6 and 7, each with 100 for six carts and 120 for the seventh, and close each there. Those answers ignore the troll, but "All your days" gives a pull of 17% and 1 of the 32 ways. Each row says "uneven", but the overall pull and the check have no warning. README.md says that uneven pairs count toward the pull. Should they count toward the check too?
3. **The ledger promises more about drift than README.md does.** It says that "over a whole day, growing bolder or more careful doesn't favor him". Work `?market=60` with 59, 58, 120, 126, 87, 125, 83, 140, 103, 141, 94, 158, which are the true worths, starting 22 under and growing 4 bolder with each cart. That same ledger says that he gained 40 coins, a pull of 6%. README.md names this gap, but a player doesn't see it.
4. **A market day's ledger can seem to contradict itself.** `?market=1` with 71, 131, 92, 129, 70, 117, 55, 113, 86, 133, 115, 108 has a pull of −14%. It says "The troll wins: his number moved you", then "The troll lost 96 coins", and then "there's no sign that he pulled you". Each follows its own rule.
5. **A tab that once had no room to save can stay cut off.** If another tab then saves, the first never saves again, even once there's room, and still lists a day that the other removed. Its notice that it couldn't save stays up, and it overwrote nothing. With only one tab, the whole day was saved once there was room.

### What was tried

All of it was on the built site in Chromium. Days that only had to be there, and those of questions 2 to 4, were written into storage. The rest were played with clicks and keys.

- A whole day in real time. Each 2-second glimpse was right to within a few milliseconds, and the wheel, as drawn, stopped on the number that was shouted.
- "Close early" and "Keep working" while a cart arrived, in the glimpse, in the spin and while typing. Leaving in mid-glimpse and coming Back. Full-width and Arabic digits are refused. An ↓ that's held through the spin answers "Less" at once, which changes no figure.
- Site data blocked altogether: a day could be played and removed, with a notice that it wasn't saved.
- Two tabs removing different days at once. Up to 10 ms apart, one removal was lost, as README.md warns. From 20 ms, the second question was withdrawn. Both tabs always ended with the same diary.
- A table of 60 days, sorted both ways by its five columns of figures, and walked both ways by Tab as rows and as cards.
- Dark mode, forced colors, print styles, the drawings for estimates of 0 and 252, and the accessibility tree during a glimpse.

Not tried: other browsers, a real phone and a screen reader.
