# Cross It Off

This is a game in which you run a bistro from its chalkboard alone. Diners drop hints about what they want, and the recipes share a dwindling pantry, so every omelet endangers the quiche. You cross dishes off and bring them back, to make the food last and send people home happy.

There are six evenings of two or three minutes each, and five of them can also be run as one week. The game is a page of HTML and SVG, written in Stet. To start it, run this with Node 22.15 or later, and open the address that it prints:

    stet run --watch

## A first evening

The page opens on Tuesday's briefing. Choose the snail at the top for a leisurely pace, and press P to pause and resume whenever you need to think. The board still works during a pause.

1. Click the omelet to cross it off, which saves the eggs for the quiche. Click the star beside the steak, and open the doors.
2. At 7:22 the till has €74, and the chef can't make another steak. Cross it off, click the gratin at the bottom to chalk it up, and star the croque.
3. At 7:46 the till has €219, and the eggs have run out. Cross off the quiche.
4. At 7:55 the farm brings ten eggs. Click the quiche to restore it.
5. At 7:58 the last of the ham has gone into a quiche. Restore the omelet, and let the evening run.

The bistro closes at 8:21 with €331, which earns all three chef's hats. The report shows that 14 diners got a favorite, two settled, one made do and one walked out. An untouched board would have made €152.

| To | Click | Or press |
|-|-|-|
| Cross a dish off, or restore it | the dish | 1 to 5 |
| Star a special, or rub the star out | the star beside it | Q W E R T |
| Chalk up a substitute | one of the four at the bottom | A S D F |
| Pause or resume | the button at the top | P |

Point at a dish, or tab to it, to see what one more order of it would leave of the others. The book at the top right has the rules for a player.

## The rules

### What must always hold

- Each diner orders their highest-ranked dish that's on the board at the moment that they choose.
- An accepted order reserves whole portions of its whole recipe, and stock never goes negative. An order that can't be made is sent back, and uses nothing.
- Over an evening or a week, every portion that came in is served, thrown out or still on a shelf. It's counted once, and none is carried over twice.
- When an evening is over, nothing that was due to spoil that night is on a shelf.
- On every Sunday, an untouched board earns no hat, and some run of moves earns all three.
- Single evenings have no leftovers or regulars.
- At most one ingredient is on ice in an evening, and the choice never changes once the doors are open.
- The same moves at the same minutes give the same report, so a reload never changes how an evening or a week turns out.
- A finished evening stands. A reload, Back or Forward never gives a tab an earlier minute, or another tab's game.
- Nothing that's done in one tab loses or changes the game of another that was open at the time.

### The board

The board has five different dishes, and one that's on offer can have the star. Crossing off, restoring and starring are free, and crossing off the special rubs out its star. A substitute costs a piece of chalk, and replaces the dish that was crossed off last.

### The diners

Each diner has a private ranking, which their remarks and glances hint at truthfully. They choose when the ring over their head runs out. About half of them have "whatever has the star" as their first or second wish. That counts as a place even when nothing is starred, and the star changes nobody's ranking.

A diner whose order is sent back tries again six minutes later, and leaves no tip. They walk out if it happens twice, or if the board is empty.

A favorite tips €8, and someone who settles for a second or third choice tips €3. Anyone else makes do, and leaves no tip. So does a diner who's served the dish that they rank last, even as the special. The report's guest book points those diners out, along with any who wanted the special while nothing had the star.

### The pantry

Within a minute, deliveries, spoilage and accidents come in that order, and then the diners choose, beginning with whoever sat down first. Orders and accidents take whatever spoils first. A shelf has a notice for each batch that will spoil.

However early the bistro closes, whatever is on a shelf and due to spoil that night goes in the trash. Food that keeps until tomorrow, or is reserved for an order, doesn't.

### Takings, goals and bests

Your takings are the bills and tips, less the cost of the trash. Each of three goals earns a hat. The till's gauge spaces the goals evenly, and on a narrow screen the briefing shows them instead.

Tuesday to Saturday have the same guests and goals every time. Their third goal is 93% to 98% of what a planner makes who knows every ranking.

Sunday is random, and its goals are fixed before the doors open. They climb in equal steps of whole euros, from what an untouched board makes to 95% of what the planner does. A Sunday is dealt again if those steps would be under €50.

The browser keeps your best finished evening for each day, and your best finished week. Sunday's best takings and its most hats are kept apart, and a best from when every Sunday had the same goals keeps its hats.

### The week

"Run the week" plays Tuesday to Saturday in order, each with its usual board, chalk, stock, guests and events. The week's takings earn hats at €2,000, €2,600 and €2,800. Its evenings earn no hats, and change no day's best. It's finished as Saturday closes, and its report comes above Saturday's.

**Leftovers** are whatever is on the shelves after closing. They join the next day's opening stock, and spoil at 7:45. What's left on Saturday costs nothing.

**The icebox** is in any briefing that has leftovers, and begins empty. Picking an ingredient puts all of its leftovers on ice, for free, and none of the day's own food. Picking another moves the ice, picking the same one takes it off, and neither changes the board. Food on ice stays good all evening, and its shelf counts it. It's used after all else that spoils that night and before what keeps. Any that's left at closing goes in the trash, on Saturday too. The report's figure for an untouched board uses the same ice.

**Bookings** come from pleased diners. A diner is pleased if their first wish is a dish, not the special, and they're served it with nothing sent back. Up to three book for the next evening: first tonight's pleased regulars in their order, and then the others, beginning with whoever ordered last. Within a minute, that's whoever sat down last. Nobody books on Saturday.

**Regulars** keep their names, faces and rankings. They come as one party at 8:00, behind any that's due by then, and wait for a table. They choose 13, 16 and 19 minutes after sitting down, and nothing is held back for them. Their booking is in view all evening, they count toward the most wanted dishes, and their favorites get hearts as they sit down. A guest who shares a regular's name gets one that nobody else has, and keeps it if they book.

A pleased regular tips €8 for each evening in a row that they've come, from €16 to €40. Any other tips as anyone would, and doesn't return. The week's report counts a regular's evenings and tips from the one on which they first booked.

### Stopping and coming back

Opening the doors scrolls the page to its top, and from then until closing only you scroll it. A pause lasts until you end it.

"Start over" and "Give up the week" both ask first. In a week, starting over replays only the current evening, with the same leftovers and regulars and nothing on ice.

A single evening is saved from when its doors open, and a week from its first briefing, with its board and its ice. The pace isn't saved. A game is forgotten when it's finished or given up, or when a single evening is started over.

A reload, Back or Forward gives a tab its own game as it was last played, or the single evenings if it has none. If the doors are open, the game comes back paused at the same minute, and says so.

A new tab takes up the unfinished game that was played last. If that game's tab has been closed, it's the same game, so ending it forgets it. Otherwise the new tab gets a copy, and the two go their own ways. Once the tabs are closed, each game that wasn't ended turns up in its turn. A copy in which nothing was played goes with its tab, unless its original has ended.

A save that can't be read, or couldn't have been played, is dropped. If the browser won't save, the game plays on with no notice, and a reload loses the evening, or the whole week.

## Limits

- Stet's pages are experimental, and this one has been tried only in Chromium.
- At 740 by 360 and 700 by 380, the regulars' cards overlap in a briefing.
- On a phone, the names at the tables are tiny, and the icebox and the substitutes can need scrolling.
- The chef tells only one piece of a minute's news, so the rest is never announced.
- Resuming begins the current minute again.
- The page can't always tell that a tab was closed. It knows if the tab was showing the game, or if the browser has quit since, for which it sets one cookie that's the same for everyone. It can't tell if the tab was at another page, had crashed or was asleep, or if the browser has no `pageswap` event. Then it keeps the game, however often a copy is ended. That lasts until the browser restarts, or longer in one that refuses cookies or keeps them over a restart.
- A game counts as closed if that cookie was deleted since it was last played, or if it was saved by a release that didn't keep track of tabs.

## What's proved and what's only tested

The proofs hold for any plan of an evening, which is its board, stock, guests, deliveries and accidents. They take the menu's recipes, prices and costs as written, and a test spells those out. They say nothing of a call that panics, or that an evening ever ends.

**The board.** What each move does is proved, including when a substitute is refused, and that a minute's passing changes nothing on the board. That a new board has five different dishes is checked on every call.

**Orders.** It's proved that each minute takes just the orders that are due, in their order, and that each is the diner's best choice on that minute's board. An order is accepted just when its recipe is there, and reserves exactly that. The second try and walking out are proved too. No party jumps the queue, no two people share a chair, and an evening isn't over until everyone has ordered or left. The minutes at which diners sit down, first order and leave are only tested.

**The pantry.** It's proved that stock is whole portions and never negative, and that every portion is accounted for. Deliveries, spoilage, accidents and closing bring or take just what they should, and nobody is served food that has turned. That the opening stock spoils at its planned minute is only tested, and so is that no day plans a delivery or an accident for a minute that's never played.

**Hints.** Whatever a diner says is proved true of their ranking, and so is their card. They glance only at their top three, and a dish has no more hearts than there are diners still choosing whose favorite it is. That remarks are made at all, and how they're worded, is only tested.

**The closing report.** The takings, each tip, each diner's group, who missed the special and the list of trash are proved. The figure for an untouched board is only tested.

**Goals and bests.** It's proved that a Sunday's goals rise and never change, that the figure for an untouched board reaches none, and that the planner's moves reach all three. A best is replaced just by a higher one, and no other record changes. Only a finished game is recorded, though that proof relies on Stet's experimental model of a page. It's only tested that the score which is recorded is the one that was earned, that most Sundays leave room for goals, and that the other days' goals and the week's can be reached.

**The week's food.** It's proved that the evenings go in order, that each opens with its usual stock and all that the last one left, and that every portion is counted once. No move changes an earlier evening or restarts a finished one. Picking a leftover does just what the rules say to the ice, which stays put once the doors are open. The leftovers' 7:45 and the ice's lasting all evening are proved of the plan, and only tested in play. It's only tested that moving the ice keeps the board, and that the week ends with Saturday.

**Regulars.** It's proved that as many book as should, that each is a pleased diner with one more evening and 13, 16 or 19 minutes to choose, and that regulars are first in line and then the latest to order. It's only tested that the first three in line get the bookings, that they and the usual guests all come, who gets another name, and that single evenings have no regulars or leftovers. So are the figures in the week's report.

**Saves.** It's proved that a game which comes back is exactly the one that was saved, and that even a damaged save can only come back as an unfinished game that its moves lead to. That a game does come back, and to the right tab, is only tested.

**The page.** Its words, controls, layout, forecasts and news are only tested, mostly against Tuesdays that were worked out by hand. The first evening above is one of those tests. The tests check which sound is chosen but not how it sounds, and the drawings were checked by eye.

Two plain models back the tests up. One plays evenings and whole weeks of random moves beside the game, and 200 Sundays both untouched and with the planner's moves. The other follows random sessions of several tabs. The scripts in test/ try Back and Forward, duplicated tabs, crashes, quitting and full storage in a real Chromium.

## The code

    stet test       # some tests need Chromium, and --scripts needs Python 3.10 too
    stet prove
    stet release    # writes the site to site/dist

The source is in site/src.

- rules/ has the game as plain types and functions, with the claims. Begin with play.stet, which says how the types nest, and then service.stet, which plays a minute.
- game.stet has the page's state, the clock and the player's moves, and records.stet has the bests.
- saves/ keeps a game in the browser. Begin with autosave.stet, which decides which game a tab gets.
- views/ has the screens, and art/ has the drawings and the chalk handwriting.

Keep the spec functions, and the plain models in rules/model.tests and saves/many_tabs.tests, apart from the code that they check, however alike they look.

A game is saved as its steps, with an evening's day and luck or a week's ice, and is resumed by playing those again. So a change to the rules, a day's plan or the planner also changes the games that people have saved, unless the files in saves/ get new keys.

The page tests share their steps in playing.tests. The simulated browser has no `pageswap` event, so each file of them says `with test_tabs, Navigations = NoNavigations {}`. Without that fake, they would all run in Chromium.

The page uses Stet's look, icons, data_table, dialog, tabs, toasts, tooltips and shortcuts. Toasts only say why a substitute was refused, and clicks go through them. The kitchen's news comes from the chef instead, since in a rush a pile of toasts would cover the tables, and would go away during a pause.
