// An evening as it's played, a minute at a time. Nothing here is left to chance.
import ./board { Board }
import ./clock { Minute }
import ./diner { Diner }
import ./menu { Dish, Ingredient, portions }
import ./night { Accident, Delivery, Night, Party }
import ./pantry { Pantry }
import ./ranking { is_best }

pub const table_count = 6

pub type Happening =
  | delivered(Delivery)
  | spoiled(ingredient: Ingredient, count: Int)
  | dropped(accident: Accident, count: Int)
  | sent_back(name: Text, dish: Dish)

pub data News { at: Minute, happening: Happening }

pub type Service {
  pub readonly night: Night,
  pub readonly now: Minute = 0,
  pub board: Board,
  pub readonly pantry: Pantry,
  // This is everyone who has sat down tonight, in the order that they did.
  pub readonly diners: List<Diner> = [],
  pub readonly news: List<News> = [],
  unseated: List<Party>,
}
  // What's reserved is the recipes of the accepted orders, and not a portion more or less.
  claim every ingredient: Ingredient {
    @pantry.bin(ingredient).reserved == @diners.sum(diner => portions_for(diner, ingredient))
  }

spec fn portions_for(diner: Diner, ingredient: Ingredient) -> Int {
  if diner.stage is :ordered(choice, _) { portions(choice.dish, ingredient) } else { 0 }
}

pub fn Service.new(night: Night) -> Service {
  Service { night, board: night.board, pantry: Pantry(night.stock), unseated: night.parties }
}

// The pantry changes before anyone orders, so a delivery is in time for an order in the same
// minute, and food that turns in that minute isn't.
pub fn Service.advance(edit self) {
  if @is_over() { return }
  @now += 1
  @receive_deliveries()
  @throw_out_spoiled()
  @have_accidents()
  for i in 0..@diners.size { @take_order_if_due(i) }
  for table in 0..table_count { @turn_table(table) }
}

pub fn Service.is_over(self) -> Bool {
  @now >= @night.doors_close_at and @unseated.is_empty() and @diners.all(it => it.has_gone_home)
}

pub fn Service.seated_at(self, table: Int) -> List<Diner> {
  @diners.filter(diner => diner.table == table and not diner.has_gone_home)
}

// How many people have yet to sit down, whether or not they've arrived.
pub fn Service.still_to_come(self) -> Int { @unseated.sum(party => party.guests.size) }

pub fn Service.has_orders_to_come(self) -> Bool {
  not @unseated.is_empty() or @diners.any(diner => diner.stage is :choosing(_))
}

fn Service.receive_deliveries(edit self) {
  for delivery in @night.deliveries.filter(it => it.at == @now) {
    for crate in delivery.crates { @pantry.receive(crate) }
    @announce(:delivered(delivery))
  }
}

fn Service.throw_out_spoiled(edit self) {
  for ingredient in Ingredient.all {
    count = @pantry.throw_out_spoiled(ingredient, @now)
    if count > 0 { @announce(:spoiled(ingredient, count)) }
  }
}

fn Service.have_accidents(edit self) {
  for accident in @night.accidents.filter(it => it.at == @now) {
    count = @pantry.throw_out(accident.ingredient, accident.count)
    if count > 0 { @announce(:dropped(accident, count)) }
  }
}

fn Service.take_order_if_due(edit self, i: Size) {
  require i < @diners.size

  // Nobody orders early or changes an order, and the board that counts is this minute's.
  claim if old @diners[i].stage != :choosing(@now) {
    identical(self, old self)
  } else if @diners[i].stage is :ordered(choice, _) {
    is_best(choice, @diners[i].guest.ranking, @board)
  }

  if @diners[i].stage != :choosing(@now) { return }
  refusals = @diners[i].sent_back.size
  @diners[i].order(@board, edit @pantry, @now)
  if @diners[i].sent_back.get(refusals) is some(dish) {
    @announce(:sent_back(@diners[i].guest.name, dish))
  }
}

// Sees out a party that has finished, or seats the next one. A table is empty for a minute between.
fn Service.turn_table(edit self, table: Int) {
  seated = @seated_at(table)
  if seated.is_empty() {
    @seat_next_party(table)
  } else if seated.all(diner => diner.has_finished(@now)) {
    for edit diner in @diners {
      if diner.table == table { diner.has_gone_home = true }
    }
  }
}

fn Service.seat_next_party(edit self, table: Int) {
  if @unseated.is_empty() or @unseated[0].arrives_at > @now { return }
  party = @unseated.remove(0)
  for seat, guest in party.guests {
    until = @now + guest.browsing_minutes
    @diners.push(Diner { guest, table, seat, seated_at: @now, stage: :choosing(until) })
  }
}

fn Service.announce(edit self, take happening: Happening) {
  @news.push(News { at: @now, happening })
}
