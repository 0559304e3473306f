// An evening as it's played, a minute at a time. Nothing here is left to chance.
//
// The game comes first, from `play_a_minute` on. What's claimed of a whole minute comes last, in
// `advance`, and rests on what each step claims of itself.
import ./board { Board }
import ./clock { Minute }
import ./diner { Diner, Guest, has_had_turn }
import ./menu { Dish, Ingredient, portions }
import ./night { Accident, Delivery, Night, Party }
import ./pantry { Pantry, end_of_night, good_in, good_on_shelf, portions_in }
import ./ranking { is_best }

part service_specs

pub const table_count = 6

pub type Happening =
  | delivered(Delivery)
  | spoiled(ingredient: Ingredient, count: Int)
  | dropped(accident: Accident, count: Int)
  | sent_back(name: Text, dish: Dish)

pub data News { at: Minute, happening: Happening }

pub type Service {
  pub readonly night: Night,
  pub readonly now: Minute = 0,
  pub board: Board,
  pub readonly pantry: Pantry,
  // This is everyone who has sat down tonight, in the order that they did.
  pub readonly diners: List<Diner> = [],
  pub readonly news: List<News> = [],
  unseated: List<Party>,
}
  // What's reserved is the recipes of the accepted orders, and not a portion more or less.
  claim every ingredient: Ingredient {
    @pantry.bin(ingredient).reserved == @diners.sum(diner => portions_for(diner, ingredient))
  }
  // Every guest has sat down or is still to come, and no party jumps the queue.
  claim @diners.map(diner => diner.guest) + guests_of(@unseated) == guests_of(@night.parties)
  // Nobody goes home before they've ordered or given up.
  claim every diner in @diners { not (diner.has_gone_home and diner.stage is :choosing(_)) }
  claim every later in 0..@diners.size {
    every earlier in 0..later { not share_a_chair(@diners[earlier], @diners[later]) }
  }

pub fn Service.new(night: Night) -> Service {
  claim identical(result.night, night) and identical(result.board, night.board)
  claim result.now == 0 and result.diners.is_empty() and not result.is_over()
  claim every ingredient: Ingredient {
    result.pantry.stock(ingredient) == portions_in(night.stock, ingredient)
      and good_on_shelf(result.pantry, ingredient, end_of_night)
        == good_in(night.stock, ingredient, end_of_night)
      and result.pantry.bin(ingredient).trashed == 0
  }

  Service { night, board: night.board, pantry: Pantry(night.stock), unseated: night.parties }
}

// The pantry changes before anyone orders, so a delivery is in time for an order in the same
// minute, and food that turns in that minute isn't.
fn Service.play_a_minute(edit self) {
  @now += 1
  @receive_deliveries()
  @throw_out_spoiled()
  @have_accidents()
  @take_orders()
  @turn_tables()
  if @is_over() { @clear_the_shelves() }
}

fn Service.receive_deliveries(edit self) {
  claim freshens_nothing(old @pantry, @pantry)
  claim has_unloaded(old @pantry, @pantry, @night.deliveries.filter(it => it.at == @now))

  due = @night.deliveries.filter(it => it.at == @now)
  for done, delivery in due {
    invariant freshens_nothing(old @pantry, @pantry)
    invariant has_unloaded(old @pantry, @pantry, due[..done])

    @pantry.unload(delivery.crates)
    @announce(:delivered(delivery))
  }
}

fn Service.throw_out_spoiled(edit self) {
  claim every ingredient: Ingredient {
    @pantry.bin(ingredient).shelf == (old @pantry).bin(ingredient).shelf.filter(time => time > @now)
      and @pantry.bin(ingredient).received == (old @pantry).bin(ingredient).received
  }

  // This follows from the claim above, but `advance` needs it for a quick proof of its stock.
  claim every ingredient: Ingredient {
    @pantry.stock(ingredient) == good_on_shelf(old @pantry, ingredient, @now)
  }

  claim spares_what_keeps(old @pantry, @pantry)

  for ingredient in Ingredient.all {
    count = @pantry.throw_out_spoiled(ingredient, @now)
    if count > 0 { @announce(:spoiled(ingredient, count)) }
  }
}

fn Service.have_accidents(edit self) {
  claim has_lost(old @pantry, @pantry, @night.accidents.filter(it => it.at == @now))
  claim if is_fresh(old @pantry, @now) { is_fresh(@pantry, @now) }
  claim spares_what_keeps(old @pantry, @pantry)

  due = @night.accidents.filter(it => it.at == @now)
  for done, accident in due {
    invariant has_lost(old @pantry, @pantry, due[..done])

    count = @pantry.throw_out(accident.ingredient, accident.count)
    if count > 0 { @announce(:dropped(accident, count)) }
  }
}

fn Service.take_orders(edit self) {
  claim @diners.size == old @diners.size
  claim every i in 0..@diners.size { has_had_minute((old @diners)[i], @diners[i], @board, @now) }
  claim every i in 0..@diners.size { was_refused_fairly((old @diners)[i], @diners[i], @pantry) }
  claim if is_fresh(old @pantry, @now) { is_fresh(@pantry, @now) }

  claim freshens_nothing(old @pantry, @pantry)

  // Whatever leaves a shelf goes into an order.
  claim every ingredient: Ingredient {
    @pantry.stock(ingredient) + @pantry.bin(ingredient).reserved
      == (old @pantry).stock(ingredient) + (old @pantry).bin(ingredient).reserved
  }

  // Nobody orders in the minute of closing.
  claim if not is_anyone_busy(@diners, @now) {
    Diner.order never called and identical(@pantry, old @pantry)
  }

  // Whoever sat down first orders first.
  claim before Service.take_order_if_due(_, next) {
    every Service.take_order_if_due(_, earlier) returned _ { earlier < next }
  }

  for i in 0..@diners.size {
    invariant every Service.take_order_if_due(_, earlier) returned _ { earlier < i }
    invariant freshens_nothing(old @pantry, @pantry)
    invariant if is_fresh(old @pantry, @now) { is_fresh(@pantry, @now) }
    invariant if not is_anyone_busy(@diners, @now) {
      Diner.order never called and identical(@pantry, old @pantry)
    }

    // The reserve matches the orders after every turn.
    invariant every ingredient: Ingredient {
      @pantry.bin(ingredient).reserved == @diners.sum(diner => portions_for(diner, ingredient))
    }

    // Each turn changes just one diner, so those who are done stay done, and the rest are
    // untouched.
    invariant every done in 0..i {
      has_had_minute((old @diners)[done], @diners[done], @board, @now)
    } and every later in i..@diners.size { identical(@diners[later], (old @diners)[later]) }

    @take_order_if_due(i)
  }
}

fn Service.take_order_if_due(edit self, i: Size) {
  require i < @diners.size
  claim identical(self, old self) or is_anyone_busy(@diners, @now)
  claim if not is_anyone_busy(@diners, @now) { Diner.order never called }

  // Nobody orders early or changes an order, and the board that counts is this minute's.
  claim if old @diners[i].stage != :choosing(@now) {
    identical(self, old self)
  } else if @diners[i].stage is :ordered(choice, _) {
    is_best(choice, @diners[i].guest.ranking, @board)
  }

  if @diners[i].stage != :choosing(@now) { return }
  refusals = @diners[i].sent_back.size
  @diners[i].order(@board, edit @pantry, @now)
  prove every ingredient: Ingredient {
    @diners.sum(diner => portions_for(diner, ingredient))
      == (old @diners).sum(diner => portions_for(diner, ingredient))
        + portions_for(@diners[i], ingredient)
  }

  if @diners[i].sent_back.get(refusals) is some(dish) {
    @announce(:sent_back(@diners[i].guest.name, dish))
  }
}

fn Service.turn_tables(edit self) {
  claim keeps_orders(old @diners, @diners, @now)
  claim if is_anyone_busy(old @diners, @now) { not @is_over() }

  for table in 0..table_count { @turn_table(table) }
}

// Sees out a party that has finished, or seats the next one. A table is empty for a minute between.
fn Service.turn_table(edit self, table: Int) {
  claim keeps_orders(old @diners, @diners, @now)

  seated = @seated_at(table)
  if seated.is_empty() {
    @seat_next_party(table)
  } else if seated.all(diner => diner.has_finished(@now)) {
    for edit diner in @diners {
      if diner.table == table { diner.has_gone_home = true }
    }
  }
}

fn Service.seat_next_party(edit self, table: Int) {
  proved require every diner in @diners { diner.table != table or diner.has_gone_home }

  if @unseated.is_empty() or @unseated[0].arrives_at > @now { return }
  party = @unseated.remove(0)
  for seat, guest in party.guests {
    until = @now + guest.browsing_minutes
    @diners.push(Diner { guest, table, seat, seated_at: @now, stage: :choosing(until) })
  }
}

// Whatever would have spoiled later tonight is trash too, so closing early saves none of it.
fn Service.clear_the_shelves(edit self) {
  claim freshens_nothing(old @pantry, @pantry)
  claim is_fresh(@pantry, end_of_night)
  claim if is_fresh(old @pantry, @now) { is_fresh(@pantry, @now) }
  claim every ingredient: Ingredient {
    @pantry.stock(ingredient) == good_on_shelf(old @pantry, ingredient, end_of_night)
      and @pantry.bin(ingredient).received == (old @pantry).bin(ingredient).received
  }

  for done, ingredient in Ingredient.all {
    // The shelves are cleared one at a time.
    invariant every other: Ingredient {
      if Int(other) < done {
        @pantry.stock(other) == good_on_shelf(old @pantry, other, end_of_night)
      } else {
        identical(@pantry.bin(other), (old @pantry).bin(other))
      }
    }

    _ = @pantry.throw_out_spoiled(ingredient, end_of_night)
  }
}

fn Service.announce(edit self, take happening: Happening) {
  @news.push(News { at: @now, happening })
}

pub fn Service.is_over(self) -> Bool {
  // By closing, every guest has ordered or walked out, so the report leaves nobody out.
  claim if result {
    @diners.map(diner => diner.guest) == guests_of(@night.parties)
      and every diner in @diners { diner.stage is not :choosing(_) }
  }

  // Even an evening with no guests lasts a minute, at the end of which its shelves are cleared.
  @now >= max(@night.doors_close_at, 1)
    and @unseated.is_empty()
    and @diners.all(it => it.has_gone_home)
}

pub fn Service.seated_at(self, table: Int) -> List<Diner> {
  @diners.filter(diner => diner.table == table and not diner.has_gone_home)
}

// How many people have yet to sit down, whether or not they've arrived.
pub fn Service.still_to_come(self) -> Int { @unseated.sum(party => party.guests.size) }

pub fn Service.has_orders_to_come(self) -> Bool {
  not @unseated.is_empty() or @diners.any(diner => diner.stage is :choosing(_))
}

// Plays a minute, unless the evening is over. These claims are the rules of every minute.
pub fn Service.advance(edit self) {
  claim if old @is_over() { identical(self, old self) } else { @now == old @now + 1 }
  claim identical(@board, old @board) and identical(@night, old @night)

  // This minute's deliveries all come, and nothing that has turned stays on a shelf.
  claim if not old @is_over() {
    every ingredient: Ingredient {
      @pantry.bin(ingredient).received
        == (old @pantry).bin(ingredient).received
          + portions_due(@night.deliveries, ingredient, @now)
    }
  }

  claim if not old @is_over() { is_fresh(@pantry, @now) }

  // However early the evening ends, nothing that was due to spoil tonight is left on a shelf.
  claim if @is_over() and not old @is_over() { is_fresh(@pantry, end_of_night) }

  // Good food goes only to orders and to this minute's accidents, which take all that they can.
  // At closing, what's left of it stays only if it keeps until tomorrow.
  claim if not old @is_over() {
    every ingredient: Ingredient {
      good = good_on_shelf(old @pantry, ingredient, @now)
        + good_due(@night.deliveries, ingredient, @now, @now)
      ordered = @pantry.bin(ingredient).reserved - (old @pantry).bin(ingredient).reserved
      left = max(good - losses_due(@night.accidents, ingredient, @now), 0) - ordered
      keeping = good_on_shelf(old @pantry, ingredient, end_of_night)
        + good_due(@night.deliveries, ingredient, @now, end_of_night)
      @pantry.stock(ingredient) == if @is_over() { min(left, keeping) } else { left }
    }
  }

  claim freshens_nothing(old @pantry, @pantry)

  // No food comes in or is thrown out once the minute's first order has been taken.
  claim before Pantry.receive { Diner.order never called }
  claim before Pantry.throw_out { Diner.order never called }

  // Nobody is served food that has turned.
  claim before Diner.order(_, _, stocked, time) { is_fresh(stocked, time) }

  // Everyone whose minute it is has their turn, and nobody else's order changes.
  claim @diners.size >= old @diners.size
  claim if not old @is_over() {
    every i in 0..old @diners.size { has_had_minute((old @diners)[i], @diners[i], @board, @now) }
  }

  // Nobody is left waiting for a minute that has passed.
  claim if every diner in old @diners { not is_overdue(diner, old @now) } {
    every diner in @diners { not is_overdue(diner, @now) }
  }

  // Nobody is turned away while the food for their dish is left on the shelves.
  claim every i in 0..old @diners.size { was_refused_fairly((old @diners)[i], @diners[i], @pantry) }

  if not @is_over() { @play_a_minute() }
}
