# Cross It Off

A game in which you run a bistro from its chalkboard alone. Diners drop hints about what they want, the recipes share a dwindling pantry, and every omelet endangers the quiche. There are six evenings of two or three minutes each, and each ends with a report of who got a favorite, who settled and what went in the trash.

It's a page of HTML and SVG, written in Stet. Stet's pages are experimental, and this one has been tried only in Chromium.

    stet run --watch    # serves the page, and needs Node 22.15 or later
    stet test           # a few of the tests need Chromium
    stet prove
    stet release        # writes the site to site/dist

## Playing

Pick a day, and open the doors. Each diner orders when the ring over their head runs out.

| To | Click | Keys |
|-|-|-|
| Cross a dish off, or restore it | the dish | 1 to 5 |
| Star a special | the star beside it | Q W E R T |
| Chalk up a substitute, for a piece of chalk | one of the four at the bottom | A S D F |
| Pause, with the board still in reach | the button at the top | P |

Point at a dish to see what one more order of it would leave of the others. Your takings are the bills and tips, less the trash, and earn up to three chef's hats. The book at the top right has the rules in full. The browser keeps your best for each day, but not an evening that's under way.

## Where the brief was silent

- **The star changes nobody's ranking.** About half the diners have "whatever has the star" as their first or second wish, and it counts as a place even when nothing is starred.
- **An order that's sent back** gets one more try, six minutes later, and no tip. A second one, or an empty board, loses the diner.
- **Within a minute,** deliveries, spoilage and accidents come before orders, and whoever sat down first orders first.
- **A substitute** replaces the dish that was crossed off last. Crossing off the special rubs out its star.
- **Tuesday to Saturday** have the same guests every time. Sunday is random, so its goals may be easy or out of reach.

## What's proved

These hold for any board, pantry and ranking.

- A diner chooses their highest-ranked dish that's on the board, and always has a choice unless the board is empty. The step that takes an order uses that minute's board, and does nothing for a diner whose minute it isn't.
- An order is accepted just when the pantry has its whole recipe. It then reserves exactly those portions, beginning with what spoils first. Any other order is sent back, and leaves the pantry as it was.
- Stock is whole portions, and is never negative. Every portion that came in is on a shelf, reserved or in the trash.
- All evening, what's reserved equals the recipes of the accepted orders.
- The board has five different dishes, and the star is never on one that's crossed off. Crossing off, restoring or chalking up a dish puts no other on or off offer. A substitute costs one piece of chalk, and one that's refused changes nothing.

## What's only tested

- That each minute takes every order that's due, and that deliveries and spoilage come on time. Whole evenings of random moves are compared with a plain model for this.
- Seating, accidents, walking out after a second try, tips and the report's sums.
- That hints are true.
- That the goals are fair from Tuesday to Saturday. Doing nothing earns no hat, tidying up after the pantry earns one, and a planner who knows every ranking earns three.
- What the page shows, its controls and its saved scores. Page tests compare these with Tuesdays that were worked out by hand.

The tests check which sound is chosen, but not how it sounds. The drawings were checked by eye.

## The code

In site/src, rules/ has the game as plain types and functions, with the claims. game.stet has the state and the clock, views/ has the screens, and art/ has the drawings and the chalk handwriting.

The page uses Stet's look, icons, data_table, dialog, tabs, toasts, tooltips and shortcuts. Toasts only say why a substitute was refused. The kitchen's news comes from the chef instead, since in a rush a pile of toasts would cover the tables, and would go away during a pause.
