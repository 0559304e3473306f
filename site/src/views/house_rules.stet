// The rules in full, with the keyboard's shortcuts.
import widgets/dialog
import widgets/shortcuts
import ../keys
import ../rules/diner { Verdict, rethinking_minutes }
import ../rules/menu { Ingredient }

pub view HouseRules(on.close) {
  costs = Ingredient.all.map(it => "{it.name} €{it.cost}").join(", ")

  <dialog.Dialog aria-label="House rules" class="house-rules" on.close={on.close()}>
    <h2 tabindex="-1" autofocus>"House rules"</h2>
    <ul>
      <li>
        <b>"Ordering. "</b>
        "When their ring runs out, each diner orders the dish on the board that they rank highest. About half of them rank “whatever has the star” first or second, and that counts as a place even when nothing is starred. Someone who's served the dish that they rank last makes do and won't tip, star or no star."
      </li>
      <li>
        <b>"Hints. "</b>
        "They glance at their top three, and most often at their favorite. A card with a heart keeps the favorite that they've named, or with a “?”, one of its ingredients."
      </li>
      <li>
        <b>"The kitchen. "</b>
        "An order takes its whole recipe at once, beginning with what spoils first. If anything is short, it's sent back and uses nothing. The diner chooses again {rethinking_minutes} minutes later and won't tip. If it happens twice, or the board is empty, they walk out."
      </li>
      <li>
        <b>"The board. "</b>
        "Crossing off, restoring and starring are free. A substitute costs a piece of chalk, and replaces the dish that you crossed off last. Point at a dish to see what one more order of it would leave of the others."
      </li>
      <li>
        <b>"The till. "</b>
        "A favorite tips €{Verdict.favorite.tip}. Someone who settles for a second or third choice tips €{Verdict.settled.tip}, and anyone else makes do and leaves nothing. You pay for each portion in the trash: {costs}."
      </li>
      <li>
        <b>"Closing. "</b>
        "However early you close, all that's still on a shelf and due to spoil tonight goes in the trash. Food that keeps until tomorrow, or is reserved for an order, doesn't."
      </li>
      <li>
        <b>"Sunday. "</b>
        "Each Sunday has its own three goals, which are set before the doors open. An untouched board earns no hat, and there's always a way to earn all three. Your best takings and your most hats are kept apart."
      </li>
      <li>
        <b>"Coming back. "</b>
        "If you reload the page, or close it and open it again, your evening comes back paused at the same minute. Finishing it, or sending everyone home, forgets it. Each tab has its own, and a new one takes up the evening that was played last."
      </li>
    </ul>
    <shortcuts.Sheet commands={keys.commands} class="keys wide-only"/>
    <button class="primary" on.click={on.close()}>"Got it"</button>
  </dialog.Dialog>
}
