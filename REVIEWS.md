# Reviews

## 2027-01-08, after the icebox (50daafd)

I tried the built site in Chromium, and found three bugs, none in the rules of play.

- 18 whole weeks of random moves, ice, reloads and "Start over" matched a separate model that I wrote from README.md. It compared the board, shelves and till after every minute, and then each report's figures, the bookings and the best week.
- Eight untouched Sundays earned no hat, and came back the same after a reload. Leaving Sunday while it was being dealt did no harm.
- Nor did double clicks at six screen sizes, keys behind a dialog, sorting the guest book, blocked storage or having no worker.
- I also tried two tabs, restarting the browser and full storage. I tried no real phone, and didn't listen to the sounds.

### Bugs

**1. Giving up or finishing in a second tab loses the first tab's week, once that tab is closed.**
- Input: run the week to Friday's briefing, untouched (€675). Leave that tab open, and open a second, which shows a copy of the week. There, choose "Give up the week" and "Give up", as you must to reach a single evening. Close both tabs, and open the page again.
- Right: Friday's briefing, with €675. The first tab never gave up, and README.md says that "two tabs don't disturb each other", that they "go their own ways", and that a week survives a closed page. It does come back if there was no second tab.
- Seen: a single Tuesday's briefing. The week is gone, with no warning. Until it's closed, the first tab still shows the week, even after a reload.
- It happens in mid-evening too, with the browser restarted, and to single evenings: pause Tuesday at 7:30, finish its copy in a second tab, close both, and nothing comes back.

**2. With full storage, a reload can take up another tab's copy, and undo a finished evening.** This is rare, since session storage has to be full as well as local storage.
- Input: run the week, and pause Tuesday at 7:10. Open a second tab, cross off the omelet there, and close it. In the first, finish Tuesday (€152), and go on to Wednesday. Fill both kinds of storage, open the doors, and reload at 7:30.
- Right: no week, as happens without the second tab. README.md says that a reload gives a tab its own evening or none, and that if the browser stops saving, it "doesn't go back to an earlier minute".
- Seen: the other tab's week, with €0 and "Your evening is back, paused at 7:10."

**3. On a small phone held sideways, the regulars' cards in the briefing overlap.** This is only a matter of looks.
- Input: a week's Wednesday briefing, after an untouched Tuesday, at 740 by 360 or 700 by 380.
- Right: three separate cards, as at 844 by 390. README.md says that the regulars' booking doesn't overlap, from a phone's width up.
- Seen: each card's contents stick out by 11 or 18 pixels, and the next card covers part of the dish. At 700 it clips the name and the tip too.

### For the owner to decide

README.md gives each of these as intended.
- **Should the player be told when a week isn't being saved?** With local storage full, Wednesday played on with no notice, and closing the page lost the week. A best that can't be saved does get a notice.
- **Should Saturday's ice cost nothing?** "What's left on Saturday costs nothing", but what's still on ice is trash. In an untouched week, 14 onions that were put on ice on Saturday cost €14, just as they do with no ice, while the 14 beside them are free. The briefing does say so.
- **Should the week's report survive a reload?** Reloading it returns to the single evenings. After five evenings' play, only the best week's total is kept.
