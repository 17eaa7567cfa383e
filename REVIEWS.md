# Reviews

## 2027-01-09, at 156b84a

One small bug, which takes two tabs and loses nothing. No wrong figure was found.

### The bug: "Remove it" can do nothing, and not say so

**Input.** A and B are the days in the ticket "Remove a day that shouldn't count": A is `?day=77` with 100, 125, 110, 120, 100, 105, 95, 105, 125, 120, 118, 85, and B is `?day=1` with 100, 110, 95, 130, 90, 105, 120, 101, 135, 80, 112, 90.

1. Work A, and the first 11 carts of B. Open a second tab.
2. In the first tab, press "Close early", and leave its question open.
3. In the second, appraise the last cart. On B's ledger, press "Remove this day".
4. In the first, which is still asking, press "Close the bridge".
5. In the second, which is still asking about the same ledger, press "Remove it".

**The right answer.** B is removed, and A's ledger shows. The player said yes about a day that's over, on show and still in the diary, and no day was removed or begun meanwhile. README.md says that even in a tab that slept, "a yes removes the day that it showed, if that's still there".

**What it did.** The question closed with no notice, and B's ledger stayed. B was still in the saved diary. Asking again removed it. A market day did the same, and after a reload it still counted in the overall pull and in "Market days won".

### For the owner to decide

These are gaps that README.md names, or that follow from its rules. Each was tried.

1. **A link to a day that was played or removed says nothing.** Work A, remove it, and open `?day=77`. There's no invitation, and "Open the bridge" deals a random day while the address still says `?day=77`. With A and B saved, that link shows B's ledger. Someone who removes a guest's day so as to play that link could compare different carts with a friend. Should the page say that the link has been used?
2. **Rolling the site back changes saved days.** Once the build from before market days (7b020da) has saved, a won `?market=77` is an ordinary day with a gain of −30 and a miss of 23, with no notice, even back on today's build. The build from before removals (512d7fc) makes a removed day playable again. An old tab that's merely left open did neither, though README.md warns of it: it said that it couldn't save, and left the diary alone. Both old commits were built with today's Stet.
3. **One bad day hides every day.** With one estimate edited to 253, the notice shows, and the two sound days are set aside with it. Nothing that I did on the page damaged a diary.

### What was tried

All of it was on the built site in Chromium, with real clicks, touches, keys and tabs.

- 200 deals of both kinds, including seeds 0, 2³¹ and 2³² − 1, were read off the ledger and checked against the rules for twins. With random estimates and early closes, their totals, pull, miss, luck, warning and result matched a separate model. Sorting hid no market good.
- After each of 40 removals from a table that was sorted at random, the right day was gone, and the overall pull, the check for luck and the market record matched the model.
- Removing with a double click, a double tap over "Remove it", a held Enter or Space, two tabs asking at once, and Back to a page that was left with its question open. A second tap within 0.4 seconds didn't count as a yes.
- Storage that was full, cleared, or cut short under an open tab. Garbled and extreme links, and odd estimates.
- Windows from 320 by 568 to 1920 by 1080. A diary of 1,000 days opened in about a second, and a removal took half of one.

Not tried: other browsers, a screen reader, and two saves within a few milliseconds.
