// A slow, plain model of an evening. It's given only the night's plan, the menu and the moves, and
// calls none of the game's rules, so that a slip in those can't be in both.
import ./diner { Guest, Verdict }
import ./menu { Dish, Ingredient, portions }
import ./night { Night, Party }
import ./pantry { Crate, tomorrow }
import ./run { Step }
import ./service { Happening, News }

pub type Move = cross_off(Dish) | restore(Dish) | star(Dish) | chalk_up(Dish)

// `crossed_by` is the number of the move that crossed it off.
pub data Line { dish: Dish, crossed_by: Int? = none, has_star: Bool = false }

pub data Portion { ingredient: Ingredient, spoils_at: Int, is_on_ice: Bool = false }

// What's on ice has no time to spoil, but it has been carried over once already.
fn Portion.keeps(self) -> Bool { @spoils_at >= tomorrow and not @is_on_ice }

// `minutes_left` counts down to their order, and after that to when they're ready to go.
pub data Visitor {
  guest: Guest,
  table: Int?,
  seat: Int,
  minutes_left: Int,
  sent_back: List<Dish> = [],
  served: Dish? = none,
  verdict: Verdict? = none,
}

pub data Model {
  night: Night,
  lines: List<Line>,
  chalk: Int,
  queue: List<Party>,
  now: Int = 0,
  moves_made: Int = 0,
  food: List<Portion> = [],
  trash: List<Ingredient> = [],
  visitors: List<Visitor> = [],
  news: List<News> = [],
  sales: Int = 0,
  tips: Int = 0,
  // These are positions in `visitors`, beginning with whoever ordered last.
  pleased: List<Int> = [],
}

pub fn Model.new(night: Night) -> Model {
  lines = night.board.lines.map(dish => Line { dish })
  var model = Model { night, lines, chalk: night.board.chalk, queue: night.parties }
  model.unload(night.stock)
  model
}

pub fn Model.make(edit self, move: Move) {
  @moves_made += 1
  match move {
    :cross_off(dish) => if @open_line(dish) is some(i) {
      @lines[i] = Line { dish, crossed_by: @moves_made }
    }
    :restore(dish) => if @lines.find_where(line => line.dish == dish) is some(i) {
      @lines[i].crossed_by = none
    }
    :star(dish) => if @open_line(dish) is not none {
      for edit line in @lines { line.has_star = line.dish == dish and not line.has_star }
    }
    :chalk_up(dish) => if @chalk > 0 and @lines.all(line => line.dish != dish) {
      latest = @lines.filter_map(line => line.crossed_by).max() else return
      @lines = @lines.map(line => if line.crossed_by == latest { Line { dish } } else { line })
      @chalk -= 1
    }
  }
}

fn Model.open_line(self, dish: Dish) -> Int? {
  @lines.find_where(line => line.dish == dish and line.crossed_by is none)
}

pub fn Model.special(self) -> Dish? { @lines.first_where(line => line.has_star)?.dish }

pub fn Model.is_over(self) -> Bool {
  @now > 0
    and @now >= @night.doors_close_at
    and @queue.is_empty()
    and @visitors.all(it => it.table is none)
}

pub fn Model.pass_a_minute(edit self) {
  @now += 1
  @change_the_pantry()
  for i in 0..@visitors.size {
    @visitors[i].minutes_left -= 1
    if @visitors[i].minutes_left == 0 and @visitors[i].verdict is none {
      var visitor = @visitors[i]
      @serve(edit visitor)
      @visitors[i] = visitor
      is_happy = visitor.verdict == :favorite and visitor.sent_back.is_empty()
      if is_happy and visitor.guest.ranking.wishes[0] != :special { @pleased.insert(0, i) }
    }
  }

  for table in 0..6 { @wait_on(table) }
  if @is_over() {
    @trash.extend(@food.filter(it => not it.keeps()).map(it => it.ingredient))
    @food.retain(it => it.keeps())
  }
}

fn Model.change_the_pantry(edit self) {
  for delivery in @night.deliveries.filter(it => it.at == @now) {
    @unload(delivery.crates)
    @tell(:delivered(delivery))
  }

  turned = @food.filter(it => it.spoils_at <= @now).map(it => it.ingredient)
  @food.retain(it => it.spoils_at > @now)
  @trash.extend(turned)
  for ingredient in Ingredient.all.filter(it => turned.has(it)) {
    @tell(:spoiled(ingredient, turned.count(it => it == ingredient)))
  }

  for accident in @night.accidents.filter(it => it.at == @now) {
    var lost = 0
    while lost < accident.count and take_one(edit @food, accident.ingredient) { lost += 1 }
    @trash.grow_by(lost, accident.ingredient)
    if lost > 0 { @tell(:dropped(accident, lost)) }
  }
}

fn Model.unload(edit self, crates: [Crate]) {
  for crate in crates {
    @food.grow_by(crate.count, Portion { ingredient: crate.ingredient, spoils_at: crate.spoils_at })
  }

  @sort_the_food()
}

fn Model.sort_the_food(edit self) { @food.sort_by(it => (it.spoils_at, not it.is_on_ice)) }

fn take_one(edit food: List<Portion>, ingredient: Ingredient) -> Bool {
  _ = food.remove(food.find_where(it => it.ingredient == ingredient) else return false)
  true
}

fn Model.serve(edit self, edit visitor: Visitor) {
  for place, wish in copy visitor.guest.ranking.wishes {
    dish = (if wish is :dish(named) { some(named) } else { @special() }) else continue
    if @open_line(dish) is none { continue }
    if @cook(dish) {
      (verdict, tip) = if visitor.guest.ranking.wishes.reversed()[0] == :dish(dish) {
        (Verdict.made_do, 0)
      } else {
        [(Verdict.favorite, 8), (:settled, 3), (:settled, 3)].get(place) else (:made_do, 0)
      }

      @sales += dish.price
      evenings = if place == 0 and wish != :special { visitor.guest.evenings_in_a_row } else { 1 }
      if visitor.sent_back.is_empty() { @tips += tip * evenings }
      visitor = Visitor { ..visitor, served: dish, verdict, minutes_left: 10 }
      return
    }

    visitor.sent_back.push(dish)
    @tell(:sent_back(visitor.guest.name, dish))
    if visitor.sent_back.size == 2 { break }
    visitor.minutes_left = 6
    return
  }

  visitor = Visitor { ..visitor, verdict: :walked_out, minutes_left: 3 }
}

fn Model.cook(edit self, dish: Dish) -> Bool {
  var rest = copy @food
  for needed in Ingredient.all {
    for _ in 0..portions(dish, needed) {
      if not take_one(edit rest, needed) { return false }
    }
  }

  @food = rest
  true
}

fn Model.wait_on(edit self, table: Int) {
  if @visitors.any(it => it.table == table and it.minutes_left > 0) { return }
  if @visitors.any(it => it.table == table) {
    for edit visitor in @visitors {
      if visitor.table == table { visitor.table = none }
    }
  } else if @queue.size > 0 and @queue[0].arrives_at <= @now {
    for seat, guest in @queue.remove(0).guests {
      @visitors.push(Visitor { guest, table, seat, minutes_left: guest.browsing_minutes })
    }
  }
}

fn Model.tell(edit self, take happening: Happening) { @news.push(News { at: @now, happening }) }

// Makes these steps, and then leaves the board alone until closing.
pub fn Model.played(night: Night, steps: [Step], icebox: List<Ingredient> = []) -> Model {
  var model = Model(night)
  model.food += icebox.map(it => Portion { ingredient: it, spoils_at: tomorrow, is_on_ice: true })
  model.sort_the_food()
  for step in steps {
    match step {
      :cross_off(dish) => model.make(:cross_off(dish))
      :restore(dish) => model.make(:restore(dish))
      :star(dish) => model.make(:star(dish))
      :chalk_up(dish) => model.make(:chalk_up(dish))
      :wait => model.pass_a_minute()
    }
  }

  while not model.is_over() { model.pass_a_minute() }
  model
}

pub fn Model.takings(self) -> Int { @sales + @tips - @trash.sum(it => it.cost) }

// Plays the next evening of a week. Names decide nothing, so nobody gets another here.
pub fn Model.hand_on(self, take night: Night, ice: Ingredient?, steps: [Step]) -> Model {
  for portion in @food.filter(it => it.ingredient != ice) {
    night.stock.push(Crate { ingredient: portion.ingredient, count: 1, spoils_at: 45 })
  }

  var keen = @pleased.sorted().filter(i => @visitors[i].guest.evenings_in_a_row > 1)
  keen += @pleased.filter(i => not keen.has(i))
  var guests = List<Guest>()
  for minutes in [13, 16, 19] {
    var guest = @visitors[keen.get(guests.size) else break].guest
    guest.browsing_minutes = minutes
    guest.evenings_in_a_row += 1
    guests.push(guest)
  }

  if guests.size > 0 { night.parties.push(Party { arrives_at: 60, guests }) }
  night.parties.sort_by(party => party.arrives_at)
  Model.played(night, steps, icebox: @food.map(it => it.ingredient).filter(it => it == ice))
}
