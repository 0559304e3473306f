// What one evening of a week hands on to the next: its regulars and its leftovers.
import ../art/dishes { WishPicture }
import ../art/people { Portrait }
import ../game
import ../rules/carry_over { leftovers_spoil_at }
import ../rules/clock { time_of_day }
import ../rules/diner { Guest }
import ../rules/pantry { Pantry }
import ../rules/regulars { regulars_arrive_at, regulars_in }
import ../rules/tally { euros }
import ./icebox { Icebox }

// This is part of the briefing, and `pantry` is as last night left it.
pub view Handover(pantry: Pantry) {
  <div class="handover">
    <h3>"Regulars, due at {time_of_day(regulars_arrive_at)}"</h3>
    <Bookings regulars={regulars_in(game.tonight.night.parties)}/>
    <h3>"Leftovers, which spoil at {time_of_day(leftovers_spoil_at)}"</h3>
    <Icebox pantry={pantry}/>
  </div>
}

pub view Bookings(regulars: List<Guest>, is_compact: Bool = false) {
  <ul class="bookings" class.compact={is_compact}>
    for regular in regulars key regular.name {
      favorite = regular.ranking.wishes[0]
      <li>
        <Portrait seed={regular.seed} mood={:content} class="face"/>
        <b>"{regular.name} "</b>
        <WishPicture wish={favorite} class="picture" aria-hidden="true"/>
        <span class="favorite">"{favorite.label()} "</span>
        <span class="tip">"{euros(regular.promised_tip())} tip"</span>
      </li>
    }
    if regulars.is_empty() { <li class="muted">"Nobody has booked."</li> }
  </ul>
}
