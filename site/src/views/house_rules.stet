// The rules in full, with the keyboard's shortcuts.
import widgets/dialog
import widgets/shortcuts
import widgets/tabs
import ../game
import ../keys
import ../rules/carry_over { leftovers_spoil_at }
import ../rules/clock { time_of_day }
import ../rules/diner { Verdict, rethinking_minutes }
import ../rules/menu { Ingredient }
import ../rules/regulars { regulars_arrive_at, regulars_browsing_minutes }
import ../rules/tally { euros }
import ../rules/week { week_goals }

table Chapter | label: Str {
  evening     | "An evening"
  week        | "The week"
}

pub view HouseRules(on.close) {
  var chapter = if game.week is none { Chapter.evening } else { Chapter.week }

  <dialog.Dialog aria-label="House rules" class="house-rules" on.close={on.close()}>
    <div class="top">
      <h2 tabindex="-1" autofocus>"House rules"</h2>
      <tabs.Tabs
        id="rules"
        aria-label="Rules for"
        items={Chapter.all}
        selected={@chapter}
        on.select={@chapter = value}
      >
        view label(item) { {item.label} }
      </tabs.Tabs>
    </div>
    <tabs.Panel id="rules" class="chapter">
      match @chapter {
        :evening => <EveningRules/>
        :week => <WeekRules/>
      }
    </tabs.Panel>
    <shortcuts.Sheet commands={keys.commands} class="keys wide-only"/>
    <button class="primary" on.click={on.close()}>"Got it"</button>
  </dialog.Dialog>
}

view EveningRules() {
  costs = Ingredient.all.map(it => "{it.name} €{it.cost}").join(", ")

  <ul>
    <li>
      <b>"Ordering. "</b>
      "When their ring runs out, each diner orders the dish on the board that they rank highest. About half of them rank “whatever has the star” first or second, and that counts as a place even when nothing is starred. Someone who's served the dish that they rank last makes do and won't tip, star or no star."
    </li>
    <li>
      <b>"Hints. "</b>
      "They glance at their top three, and most often at their favorite. A card with a heart keeps the favorite that they've named, or with a “?”, one of its ingredients."
    </li>
    <li>
      <b>"The kitchen. "</b>
      "An order takes its whole recipe at once, beginning with what spoils first. If anything is short, it's sent back and uses nothing. The diner chooses again {rethinking_minutes} minutes later and won't tip. If it happens twice, or the board is empty, they walk out."
    </li>
    <li>
      <b>"The board. "</b>
      "Crossing off, restoring and starring are free. A substitute costs a piece of chalk, and replaces the dish that you crossed off last. Point at a dish to see what one more order of it would leave of the others."
    </li>
    <li>
      <b>"The till. "</b>
      "A favorite tips €{Verdict.favorite.tip}. Someone who settles for a second or third choice tips €{Verdict.settled.tip}, and anyone else makes do and leaves nothing. You pay for each portion in the trash: {costs}."
    </li>
    <li>
      <b>"Closing. "</b>
      "However early you close, all that's still on a shelf and due to spoil tonight goes in the trash. Food that keeps until tomorrow, or is reserved for an order, doesn't."
    </li>
    <li>
      <b>"Sunday. "</b>
      "Each Sunday has its own three goals, which are set before the doors open. An untouched board earns no hat, and there's always a way to earn all three. Your best takings and your most hats are kept apart."
    </li>
    <li>
      <b>"Coming back. "</b>
      "If you reload the page, or close it and open it again, your evening comes back paused at the same minute. Finishing it, or sending everyone home, forgets it. Each tab has its own, and a new one takes up the evening that was played last."
    </li>
  </ul>
}

view WeekRules() {
  [first, second, third] = regulars_browsing_minutes

  <ul>
    <li>
      <b>"Run the week. "</b>
      "Play Tuesday to Saturday in order, each with its usual board, chalk, stock, guests and events. Sunday stays on its own."
    </li>
    <li>
      <b>"Leftovers. "</b>
      "Whatever is on the shelves after closing joins the next day's stock, and spoils at {time_of_day(leftovers_spoil_at)}, at the usual cost. What's left on Saturday costs nothing."
    </li>
    <li>
      <b>"The icebox. "</b>
      "Before the doors open, you may put one ingredient's leftovers on ice, for free, by picking it in the briefing. They stay good all evening, and are used after food that has a time to spoil, and before the rest. Any that are left at closing go in the trash."
    </li>
    <li>
      <b>"Booking. "</b>
      "A diner is pleased if their first wish is a dish, not the special, and they're served it with nothing sent back. Up to three book for the next evening: first tonight's pleased regulars, in their order, and then the others, beginning with whoever ordered last. Nobody books on Saturday."
    </li>
    <li>
      <b>"Regulars. "</b>
      "They keep their rankings, come as one party at {time_of_day(regulars_arrive_at)}, and wait for a table like anyone. They choose {first}, {second} and {third} minutes after sitting down. The kitchen holds nothing back for them: that's your job."
    </li>
    <li>
      <b>"Their tips. "</b>
      "A pleased regular tips €{Verdict.favorite.tip} for each evening in a row that they've come. Otherwise they tip as anyone would, and don't return."
    </li>
    <li>
      <b>"Hats. "</b>
      "The week's total earns hats at {euros(week_goals[0])}, {euros(week_goals[1])} and {euros(week_goals[2])}, and your best finished week is kept. Its evenings earn no hats, and change no day's record."
    </li>
    <li>
      <b>"Stopping. "</b>
      "“Start over” replays only tonight, with the same leftovers and regulars and nothing on ice, and a finished evening stands. “Give up the week” returns to the single evenings. A week survives a reload or a closed page, between evenings too."
    </li>
  </ul>
}
