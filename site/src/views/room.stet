// The dining room.
import ../art/people { Chef }
import ../art/window { StreetWindow }
import ../game
import ../rules/chef
import ../rules/clock { time_of_day }
import ../rules/regulars { regulars_arrive_at, regulars_in }
import ../rules/service { table_count }
import ./dining_table { DiningTable }
import ./handover { Bookings }

pub view Room() {
  live regulars = regulars_in(game.tonight.night.parties)

  <section class="room" class.booked={not @regulars.is_empty()} aria-label="Dining room">
    <Wall/>
    <div class="floor">
      for number in 0..table_count {
        <DiningTable
          party={game.tonight.seated_at(number)}
          now={game.tonight.now}
          class="spot"
          role="group"
          aria-label="Table {number + 1}"
        />
      }
    </div>
    // This stays up once they've sat down, so that a phone's board doesn't move under a finger.
    if not @regulars.is_empty() {
      <div class="reservation">
        <p>"Regulars at {time_of_day(regulars_arrive_at)}"</p>
        <Bookings regulars={@regulars} is_compact={true}/>
      </div>
    }
    if game.phase == :paused { <p class="paused">{pause_notice()}</p> }
  </section>
}

fn pause_notice() -> Text {
  if not game.has_just_come_back { return "Paused. You can still use the chalk." }
  "Your evening is back, paused at {time_of_day(game.tonight.now)}."
}

view Wall() {
  live call = chef.call(game.tonight)

  <div class="wall">
    <Chef mood={if @call.is_trouble { :cross } else { :content }} class="hatch"/>
    <p class="call" class.trouble={@call.is_trouble} role="status">{@call.words}</p>
    <StreetWindow class="window"/>
  </div>
}
