# Reviews

## 2027-01-08, after the icebox (50daafd)

I tried the built site in Chromium, and found three bugs, none in the rules of play.

- 18 whole weeks of random moves, ice, reloads and "Start over" matched a separate model that I wrote from README.md. It compared the board, shelves and till after every minute, and then each report's figures, the bookings and the best week.
- Eight untouched Sundays earned no hat, and came back the same after a reload. Leaving Sunday while it was being dealt did no harm.
- Nor did double clicks at six screen sizes, keys behind a dialog, sorting the guest book, blocked storage or having no worker.
- I also tried two tabs, restarting the browser and full storage. I tried no real phone, and didn't listen to the sounds.

### Bugs

**1. Giving up or finishing in a second tab loses the first tab's week, once that tab is closed.**
- Input: run the week to Friday's briefing, untouched (€675). Leave that tab open, and open a second, which shows a copy of the week. There, choose "Give up the week" and "Give up", as you must to reach a single evening. Close both tabs, and open the page again.
- Right: Friday's briefing, with €675. The first tab never gave up, and README.md says that "two tabs don't disturb each other", that they "go their own ways", and that a week survives a closed page. It does come back if there was no second tab.
- Seen: a single Tuesday's briefing. The week is gone, with no warning. Until it's closed, the first tab still shows the week, even after a reload.
- It happens in mid-evening too, with the browser restarted, and to single evenings: pause Tuesday at 7:30, finish its copy in a second tab, close both, and nothing comes back.

**2. With full storage, a reload can take up another tab's copy, and undo a finished evening.** This is rare, since session storage has to be full as well as local storage.
- Input: run the week, and pause Tuesday at 7:10. Open a second tab, cross off the omelet there, and close it. In the first, finish Tuesday (€152), and go on to Wednesday. Fill both kinds of storage, open the doors, and reload at 7:30.
- Right: no week, as happens without the second tab. README.md says that a reload gives a tab its own evening or none, and that if the browser stops saving, it "doesn't go back to an earlier minute".
- Seen: the other tab's week, with €0 and "Your evening is back, paused at 7:10."

**3. On a small phone held sideways, the regulars' cards in the briefing overlap.** This is only a matter of looks.
- Input: a week's Wednesday briefing, after an untouched Tuesday, at 740 by 360 or 700 by 380.
- Right: three separate cards, as at 844 by 390. README.md says that the regulars' booking doesn't overlap, from a phone's width up.
- Seen: each card's contents stick out by 11 or 18 pixels, and the next card covers part of the dish. At 700 it clips the name and the tip too.

### For the owner to decide

README.md gives each of these as intended.
- **Should the player be told when a week isn't being saved?** With local storage full, Wednesday played on with no notice, and closing the page lost the week. A best that can't be saved does get a notice.
- **Should Saturday's ice cost nothing?** "What's left on Saturday costs nothing", but what's still on ice is trash. In an untouched week, 14 onions that were put on ice on Saturday cost €14, just as they do with no ice, while the 14 beside them are free. The briefing does say so.
- **Should the week's report survive a reload?** Reloading it returns to the single evenings. After five evenings' play, only the best week's total is kept.

## 2027-01-08, a second look (319fe0c)

I tried the built site in Chromium where the review above didn't, and found two more bugs, neither in the rules of play. The code hasn't changed since that review, and I didn't retry its three.

- I tried Back and Forward, touch at seven screen sizes, tall windows, dark mode, high contrast and damaged best scores.
- A week and two evenings that were saved by earlier builds came back as they were, and older best scores were kept.
- Through a week of random keys, all 529 minutes had the right plates left, forecast under the pointer and hearts, as worked out from the shelves and the cards.
- A week's controls work by the keyboard alone. Holding Enter or double-clicking a substitute spends one piece of chalk. Saturday's guest book has all 47 diners over its two pages, and adds up to the receipt.
- `stet test --js` passes, though it leaves out 117 tests, mostly the page's. I tried no other browser and no real phone, and didn't listen to the sounds.

### Bugs

**1. The Back button can undo finished evenings, in a single tab.**
- Input: run the week, and at 7:10 on Tuesday go to another page in the same tab. Open the game again by its address, as a bookmark would. Finish Tuesday untouched (€152), and go on to Wednesday. Press Back twice, cross off the omelet, and reload.
- Right: Wednesday, with €152. README.md says that "a finished evening stands", and there has been only one tab and one week. Back does show the later evening if Chromium's back/forward cache is turned off.
- Seen: Back shows Tuesday, paused at 7:10, with €0 and no warning. After the move, a reload and a new tab both give that Tuesday too.
- The later week isn't erased, but it turns up at the wrong time. Choose "Give up the week", close the tab and open the page again: there's Wednesday, with €152, in place of the single evenings.
- With two evenings finished, Forward showed Thursday and €263 again, but a reload there went back to Tuesday. README.md says that a reload never changes how a week turns out.

**2. In a tall window, the dark background stops short.** This is only a matter of looks.
- Input: open the page at 960 by 1000, which is half of a common monitor, or at 1024 by 1366, which is a large tablet held upright.
- Right: the bistro's dark background down to the bottom, as at 1920 by 1080.
- Seen: a blank, nearly white band below the game, 328 or 649 pixels tall, in the briefing and during the evening. It's 51 pixels at 1024 by 768, 128 at 1280 by 1024, and 96 at 2560 by 1440.

### For the owner to decide

- **Should the chef tell all of a minute's news?** Only the last piece is called out, and in a week much happens at 7:45. On an untouched Wednesday, 21 portions of six ingredients spoil, for €52, and the chef says just "Pouah! 5 portions of beef spoiled." Thursday's grocer comes in that minute too, and is never announced. The shelves and the till are right.
- **Should opening the doors scroll a phone to the top?** At 360 by 640, scroll down to put Wednesday's beef on ice, and open the doors. The evening starts with the whole board in view, but the clock, Pause, the chef and the first three tables' diners are above the screen. At 7:12 the room still looks empty. At 390 by 664, the clock, Pause and the chef are out of view.
