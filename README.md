# Cross It Off

A game in which you run a bistro from its chalkboard alone. Diners drop hints about what they want, the recipes share a dwindling pantry, and every omelet endangers the quiche. There are six evenings of two or three minutes each, and each ends with a report of who got a favorite, who settled and what went in the trash. Five of them can also be run as one week, in which leftovers and regulars carry over.

It's a page of HTML and SVG, written in Stet. Stet's pages are experimental, and this one has been tried only in Chromium.

    stet run --watch    # serves the page, and needs Node 22.15 or later
    stet test           # a few of the tests need Chromium, and --scripts needs Python 3.10 too
    stet prove
    stet release        # writes the site to site/dist

## Playing

Pick a day or "Run the week", and open the doors. That brings the top of the page into view, and from then until closing it stays where you scroll it. Each diner orders when the ring over their head runs out.

| To | Click | Keys |
|-|-|-|
| Cross a dish off, or restore it | the dish | 1 to 5 |
| Star a special | the star beside it | Q W E R T |
| Chalk up a substitute, for a piece of chalk | one of the four at the bottom | A S D F |
| Pause, with the board still in reach | the button at the top | P |

Point at a dish, or tab to it, to see what one more order of it would leave of the others. Your takings are the bills and tips, less the trash, and earn up to three chef's hats. The book at the top right has the rules in full. The browser keeps your best for each day and for the week, and an evening or a week that's under way.

## What the owner has settled

- **Closing early doesn't escape spoilage.** At closing, every portion on a shelf that has a time to spoil tonight goes in the trash, at its usual cost. Food that keeps until tomorrow, or is reserved for an order, doesn't.
- **The star is a place in a ranking,** even when nothing is starred. But a diner who's served the dish that they rank last has "Made do", star or no star. They pay its price, and leave no tip. The guest book explains both.
- **Each Sunday has its own three goals,** in whole euros, each higher than the last. They're shown before the doors open, and never change. An untouched board earns no hat, and some run of moves earns all three. A Sunday that leaves too little room is dealt again.
- **Sunday's best takings and its most hats are kept apart.** A best that was saved before Sunday's goals varied keeps its amount and its hats.
- **The chef calls out one piece of news at a time.**
- **A reload keeps the evening,** and so does closing the page and opening it again. It comes back paused at the same minute, and says so. Finishing it, or sending everyone home, forgets it.
- **Back and Forward show what a reload would:** the tab's game as it was last played, paused if the doors are open, or the single evenings if that game has ended.
- **Two tabs don't disturb each other,** and a page that's opened afresh takes up the evening that was played last. A saved evening that can't be read, or couldn't have been played, is dropped. Where the browser won't save, the game still plays, with no notice.
- **Nothing that's done to a copy costs a tab that was still open its game.** A game that's taken up after its tab was closed is the same game, so ending it forgets it. Where the page can't tell which it is, it keeps the game.

These must always hold:
- Nothing that's done in one tab loses or changes the game in another that's open.
- A finished evening stands: a reload, Back or Forward never gives a tab an earlier minute, or another tab's game.
- When an evening is over, nothing that was due to spoil that night is on a shelf, and every portion that came in is still accounted for, once.
- On every Sunday, doing nothing earns no hat, and three hats can be earned.
- A reload never changes how an evening turns out: the same moves at the same minutes give the same report.

## Running the week

"Run the week" plays Tuesday to Saturday in order, each with its usual board, chalk, stock, guests and events. Sunday stays on its own.

- **Leftovers.** Whatever is on the shelves after closing joins the next day's opening stock, and spoils at 7:45. What's left on Saturday costs nothing.
- **The icebox.** In a briefing, pick an ingredient in the list of leftovers to put all of its leftovers on ice, for free. Picking another moves the ice, and picking the same one takes it off. Each briefing begins with nothing on ice, and with no leftovers there's no icebox.
- **Leftovers on ice** stay good all evening, and their shelf says how many there still are. The day's own stock and deliveries never go on ice. Orders and accidents take them after any portions that have a time to spoil, and before the rest. The closing report's untouched figure uses the same ice.
- **Booking.** A diner is pleased if their first wish is a dish, not the special, and they're served it with nothing sent back. Up to three book for the next evening: tonight's pleased regulars in their present order, and then the others, beginning with whoever ordered last. Nobody books on Saturday.
- **Regulars** keep their names, faces and rankings. They come as one party at 8:00, behind any that's due by then, and wait for a table. They choose 13, 16 and 19 minutes after sitting down, and nothing is held back for them. A guest who shares a regular's name gets another.
- **A pleased regular tips** €8 for each evening in a row that they've come, from €16 to €40. Any other tips as anyone would, and doesn't return.
- **The week's takings** earn hats at €2,000, €2,600 and €2,800, and the browser keeps the best finished week. Its evenings earn no hats, and change no day's record.
- **"Start over"** replays only the current evening, with the same leftovers and regulars, and nothing on ice. A finished evening stands. "Give up the week" asks first.
- **A week survives a reload** or a closed page, between evenings too, and so does its ice. Tabs, damaged saves and full storage work as for an evening.

These must always hold:
- Over a week, every portion that came in is served, thrown out or still on a shelf, counted once, and none is carried over twice.
- Single evenings have no leftovers or regulars, and play and score as if there were no week.
- A reload never changes how a week turns out.
- At most one ingredient is on ice in an evening, and the choice never changes once the doors are open.
- A week in which nothing goes on ice plays and scores as if there were no icebox.

## Where the brief was silent

- **The star changes nobody's ranking.** About half the diners have "whatever has the star" as their first or second wish.
- **An order that's sent back** gets one more try, six minutes later, and no tip. A second one, or an empty board, loses the diner.
- **Within a minute,** deliveries, spoilage and accidents come in that order, before anyone orders. Whoever sat down first orders first.
- **A substitute** replaces the dish that was crossed off last. Crossing off the special rubs out its star.
- **Tuesday to Saturday** have the same guests every time. Sunday is random.
- **Sunday's third goal** is 95% of what a planner makes who knows every ranking. On the other days it's 93% to 98%. The goals climb to it in equal steps from what an untouched board makes, and a Sunday is dealt again if those would be under €50. On a narrow screen, the briefing shows the goals.
- **A reload gives a tab its own evening,** or none if it had none. A new tab takes up a copy of the unfinished evening that was played last, even if another tab is still playing it. From there the two go their own ways, and each game that wasn't ended turns up in its turn once the tabs are closed. A copy in which nothing was played goes with its tab, unless the game that it copied has ended.
- **The pace isn't kept** by a reload, and nor is a single evening's board before the doors open. A week's is.
- **If the browser stops saving** during an evening, a reload loses that evening, and doesn't go back to an earlier minute or to another tab's game. In a week, it loses the whole week.
- **Of two pleased diners who ordered in the same minute,** whoever sat down later ordered last.
- **A guest who gets another name** has one that nobody else has that evening, and keeps it if they book.
- **Regulars count** toward the most wanted dishes, and their favorites get hearts as they sit down. Their booking stays in view all evening.
- **A regular's evenings and tips,** in the week's report, include the evening on which they first booked.
- **The week is finished as Saturday closes.** Its report comes above Saturday's closing report, and a reload then returns to the single evenings.
- **What's still on ice at closing goes in the trash,** at its usual cost, on Saturday too. It's good for that evening only, since no portion may be carried over twice.
- **Moving the ice keeps the board** as it has been set up.
- **A shelf has a notice for each batch that will spoil,** so that the leftovers don't hide the day's own.
- **The till's goals are evenly spaced,** whatever their amounts, and the gauge fills from one to the next.

## Limits

- At 740 by 360 and 700 by 380, the regulars' cards overlap in a briefing.
- On a phone, the names at the tables are tiny, and the icebox and the substitutes can need scrolling.
- The chef tells only one piece of a minute's news, so the rest is never announced.
- Resuming begins the current minute again.

## When the page can't tell that a tab was closed

It knows if the tab is closed while it shows the game, or if the browser has quit since. For that it sets one cookie, which is the same for everyone and ends with the browser.

It can't tell if the tab was closed while it was at another page, had crashed or had been put to sleep, or in a browser that has no `pageswap` event. Then the game is kept: a new tab gets a copy, and the game turns up again however often a copy is ended. This lasts until the browser is restarted, or longer in one that refuses cookies or keeps them over a restart.

A game that was last saved by a release from before these rules counts as closed. So does one whose tab was open when that cookie was deleted, until it's next played.

## What's proved

These hold for any evening, whatever its plan. A plan is all that's settled before the doors open: the board, stock, guests, deliveries and accidents.

**Orders**
- An evening opens with its planned board and number of portions. A diner's wishes stay in the order that they were given.
- A diner chooses their highest-ranked dish that's on the board, and always has a choice unless the board is empty.
- Each minute takes every order that's due, from that minute's board, in the order that people sat down. Nobody else's order changes.
- An order is accepted just when the pantry has its whole recipe. It then reserves exactly those portions, beginning with what spoils first. Any other order is sent back, and leaves the pantry as it was.
- A diner whose order is sent back tries again in six minutes. They walk out at a second one or at an empty board, and at nothing else.
- An evening isn't over until every guest has ordered or walked out. No party jumps the queue, and no two people share a chair.

**The pantry**
- Stock is whole portions, and is never negative. Every portion that came in is on a shelf, reserved or in the trash.
- All evening, what's reserved equals the recipes of the accepted orders.
- Each minute brings just the portions that its deliveries list. Nothing comes in or is thrown out after the minute's first order.
- Until closing, spoilage takes just the portions whose time has come, so none of those is served or stays on a shelf. A delivery's food keeps its time to spoil.
- Good food leaves the shelves only for an order, for that minute's accidents, or at closing. Accidents take the portions that the plan says, or all that there are.
- Closing leaves nothing on a shelf that was due to spoil tonight, and takes nothing that keeps until tomorrow.

**The board**
- It has five different dishes, and the star is never on one that's crossed off. Crossing off, restoring or chalking up a dish doesn't change which others can be ordered.
- Starring a dish that's on offer moves the star there, or rubs it out if it's there already. Crossing off the special rubs it out too, and no other move changes it. The passing of a minute changes nothing on the board.
- A substitute goes up just when it isn't up already, there's chalk, and a dish is crossed off. It takes the line that was crossed off last, and one piece of chalk. One that's refused changes nothing.

**Hints**
- Whatever a diner says, in any seat, is true of their ranking, and so is their card. They glance only at their top three. A dish has no more hearts than there are diners still choosing whose favorite it is.

**The report**
- The takings are the prices of the accepted orders and the tips, less the cost of every portion in the trash. A favorite tips €8, and a second or third choice €3, unless an order was sent back or they rank the dish last. A pleased regular tips €8 for each evening in a row.
- Each diner is in the group for how they fared, which is "Made do" for the dish that they rank last. The trash has every ingredient that was thrown out, with its count.
- A diner counts as having missed the special just when it was their first wish, and they were served while nothing had the star.

**The week**
- Its evenings go from Tuesday to Saturday, and each is over before the next begins. Each has its usual board, chalk, deliveries and accidents, and opens with its usual stock and all that the last one left.
- Every portion that came in over the week is served, trashed or still on a shelf, counted once. None is carried over twice.
- Leftovers are planned to spoil at 7:45, or to last the evening if they're on ice. The ice takes all of one ingredient's leftovers, or nothing, and changes no other food's time to spoil.
- Picking a leftover moves the ice there, or takes it off if it's there already. Picking an ingredient with no leftovers does nothing.
- No minute passes until the doors are open, and from then on the ice stays where it is. A new evening, or one that's started over, has nothing on ice.
- Each evening before Saturday ends with three bookings, or as many as it has pleased diners if that's fewer. Each has a pleased diner's name, face and ranking, counts one more evening, and allows 13, 16 or 19 minutes to choose.
- Pleased regulars are first in line to book, in their order, and then the others, from the latest to order. That the first three in line get the bookings, one each, is only tested.
- No move changes an earlier evening. Starting over keeps tonight's leftovers and regulars, and does nothing to a finished evening. Going on to the next day counts tonight once.

**Goals and saves**
- Each of a Sunday's goals is higher than the last, and none changes during the evening. An untouched board's takings reach none of them. The planner's reach all three, and so do those of anyone who makes the same moves.
- Only a finished evening or week is saved as a best. That a week isn't finished until Saturday closes is only tested.
- A new score replaces the best for its day, or for the week, just when it's higher. The same goes for Sunday's hats. No day loses a hat, and no other record changes.
- If a saved evening or week comes back, it's exactly as it was saved. Even a damaged save can only come back as an unfinished game that its moves lead to.

### Where the proofs stop

- They take the menu's recipes, prices and costs as written. A test spells those out.
- They don't say who comes to a week's evening. That the usual guests and the booked regulars all do is only tested.
- They don't say that the opening stock spoils at its planned minute, or that a diner first orders at theirs. So the leftovers' 7:45, the ice's lasting all evening and the regulars' minutes to choose are proved of the plan, and only tested in play.
- The first minute that's played is 7:01, so a delivery or an accident that was planned for earlier, or for after closing, would never come. A test checks that no day has one.
- They say that hints are true, and not that any are given.
- They cover what each move does to the board, and not that a click or a key makes that move. Nor do they cover the words and pictures on the page, or the figures in the week's report.
- They don't say that a Sunday is ever dealt, or that an untouched board's takings are worked out correctly.
- They don't say that the score and hats that are saved are those that were earned, or that a save is kept and comes back to the right tab.
- They say nothing of a call that panics, or that an evening ever ends.
- That a new board has five different dishes is checked on every call.
- That only a finished evening or week is a best relies on Stet's experimental model of a page.

## What's only tested

- That the opening stock, with any leftovers, spoils at just the minute that's planned, when parties sit down and leave, and the kitchen's news. All six days, and hectic evenings where much happens at once, are played with random moves beside a plain model. That has its own board, tables and timers, and after every minute the two are compared, with their money and trash.
- That the places go to the front of the line, where the regulars join the queue, who gets another name, that nobody books on Saturday, and the week's total and the rest of its report. Whole weeks of random moves are played beside the plain model, which hands on its own leftovers and regulars.
- That what's on ice is taken in its turn and trashed at closing, and that a week with no ice plays as it did. The plain model has its own icebox, and plays those weeks with and without ice.
- That moving the ice keeps the board, that none of a day's own food is on ice, and that a save with ice where there are no leftovers is dropped.
- That a week can earn three hats. A search that knew every ranking found moves that make €3,093, and both the game and the model play them. An untouched week with no ice makes €1,402.
- That single evenings have no regulars or leftovers, even after a week, and that a week's evenings set no day's best.
- How hints are worded, whose turn it is to speak, and that the favorite gets the most glances.
- That Tuesday to Saturday never change, that Sunday does and comes to an end, and how many diners wish for the star.
- That the goals are fair from Tuesday to Saturday. Doing nothing earns no hat, tidying up after the pantry earns one, and a planner who knows every ranking earns three.
- That most Sundays leave room for goals, and the untouched board's takings. The plain model plays 200 Sundays, both untouched and with the planner's moves.
- That an unfinished evening or week does come back, and which one a tab gets: after a reload, in a new tab, beside another, with a damaged save, and with full storage. Random sessions of several tabs are played beside a plain model of which games there are.
- Back and Forward, duplicated tabs, crashes, quitting the browser and its real quota. The scripts in test/ try those in Chromium, and compare each screen that Back or Forward gives with a fresh load.
- That the evening starts in sight and stays where it's scrolled, and that the background fills the window.
- The shelves' forecasts, the most wanted dishes and the chef's calls.
- What the page shows, its controls and its saved scores, even with two tabs playing at once. Page tests compare these with evenings that were worked out by hand, mostly Tuesdays.
- That the goals, the regulars' booking in the dining room and the fullest shelves, with or without ice, don't overlap at a few sizes, from a phone's width up.
- That a pause lasts until the player ends it, that toasts block no control, and that the keyboard can reach every tooltip.

The tests check which sound is chosen, but not how it sounds. The drawings were checked by eye.

## The code

In site/src, rules/ has the game as plain types and functions, with the claims, and the plain model in model.tests. There week.stet has the days' usual plans, and whole_week.stet joins them into one game. The ice is part of an evening's plan, in which those leftovers spoil in the night's last minute. game.stet has the state and the clock, records.stet and bookmark.stet have what the browser keeps, this_tab.stet and closing.stet tell which tab has which game open, views/ has the screens, and art/ has the drawings and the chalk handwriting.

An evening is saved as its day, its luck and its steps, and a week as the ice and the steps of each evening. Both are resumed by playing those again. So a release that changes the rules, a day's plan or the planner also changes the evenings and weeks that are saved, unless it gives bookmark.stet and this_tab.stet new keys.

The simulated browser has no `pageswap` event, so a file of page tests says `with test_tabs, Navigations = NoNavigations {}`. Without that fake, its tests would all run in Chromium.

The page uses Stet's look, icons, data_table, dialog, tabs, toasts, tooltips and shortcuts. Toasts only say why a substitute was refused, and clicks go through them. The kitchen's news comes from the chef instead, since in a rush a pile of toasts would cover the tables, and would go away during a pause.
