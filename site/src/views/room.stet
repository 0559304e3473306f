// The dining room.
import ../rules/service { table_count }
import ./dining_table { DiningTable }

pub view Room() {
  <section class="room" aria-label="Dining room">
    <div class="floor">
      for number in 0..table_count { <DiningTable number={number}/> }
    </div>
  </section>
}
