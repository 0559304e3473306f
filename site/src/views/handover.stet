// What one evening of a week hands on to the next: its regulars and its leftovers.
import icons { Icon }
import ../art/dishes { WishPicture }
import ../art/ingredients { Portion }
import ../art/people { Portrait }
import ../game
import ../rules/carry_over { leftovers }
import ../rules/diner { Guest }
import ../rules/pantry { Crate, Pantry }
import ../rules/tally { euros }

pub view Bookings(regulars: List<Guest>, is_compact: Bool = false) {
  <ul class="bookings" class.compact={is_compact}>
    for regular in regulars key regular.name {
      favorite = regular.ranking.wishes[0]
      <li>
        <Portrait seed={regular.seed} mood={:content} class="face"/>
        <b>"{regular.name} "</b>
        <WishPicture wish={favorite} class="picture" aria-hidden="true"/>
        <span class="favorite">"{favorite.label()} "</span>
        <span class="tip">"{euros(regular.promised_tip())} tip"</span>
      </li>
    }
    if regulars.is_empty() { <li class="muted">"Nobody has booked."</li> }
  </ul>
}

pub view Leftovers(pantry: Pantry, has_icebox: Bool = false) {
  live crates = leftovers(pantry).filter(crate => crate.count > 0)
  live ice = game.tonight.night.ice

  <ul class="leftovers" class.pickable={has_icebox}>
    for crate in @crates key crate.ingredient {
      <li>
        if has_icebox {
          <button
            class="plain"
            aria-pressed={@ice == crate.ingredient}
            aria-describedby="icebox"
            on.click={game.toggle_ice(crate.ingredient)}
          >
            <Leftover crate={crate}/>
            if @ice == crate.ingredient { <Icon name={icons.snowflake} class="snowflake"/> }
          </button>
        } else {
          <Leftover crate={crate}/>
        }
      </li>
    }
    if @crates.is_empty() { <li class="muted">"The shelves were left bare."</li> }
  </ul>
  if has_icebox and not @crates.is_empty() {
    <p>
      <span id="icebox">
        "Pick one to put on ice: it stays good all evening, and any left at closing is trash. "
      </span>
      <span class="on-ice" role="status">
        if @ice is some(ice) { "On ice: {ice.name}." } else { "Nothing is on ice." }
      </span>
    </p>
  }
}

view Leftover(crate: Crate) {
  <Portion ingredient={crate.ingredient} class="portion"/>
  "{crate.ingredient.label} × {crate.count}"
}
