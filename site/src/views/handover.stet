// What one evening of a week hands on to the next: its regulars and its leftovers.
import ../art/dishes { WishPicture }
import ../art/ingredients { Portion }
import ../art/people { Portrait }
import ../rules/diner { Guest }
import ../rules/pantry { Pantry }
import ../rules/tally { euros }
import ../rules/whole_week { leftovers }

pub view Bookings(regulars: List<Guest>, is_compact: Bool = false) {
  <ul class="bookings" class.compact={is_compact}>
    for regular in regulars key regular.name {
      favorite = regular.ranking.wishes[0]
      <li>
        <Portrait seed={regular.seed} mood={:content} class="face"/>
        <b>"{regular.name} "</b>
        <WishPicture wish={favorite} class="picture" aria-hidden="true"/>
        <span class="favorite">"{favorite.label()} "</span>
        <span class="tip">"{euros(regular.promised_tip())} tip"</span>
      </li>
    }
    if regulars.is_empty() { <li class="muted">"Nobody has booked."</li> }
  </ul>
}

pub view Leftovers(pantry: Pantry) {
  live crates = leftovers(pantry).filter(crate => crate.count > 0)

  <ul class="leftovers">
    for crate in @crates key crate.ingredient {
      <li>
        <Portion ingredient={crate.ingredient} class="portion"/>
        "{crate.ingredient.label} × {crate.count}"
      </li>
    }
    if @crates.is_empty() { <li class="muted">"The shelves were left bare."</li> }
  </ul>
}
