// The evening's figures, for the till and the closing report.
import ./diner { Diner, Verdict }
import ./menu { Dish, Ingredient }
import ./night { Night }
import ./service { Service }

pub data Waste { key ingredient: Ingredient, count: Int }

pub fn Waste.cost(self) -> Int { @count * @ingredient.cost }

pub data Tally { sales: Int, tips: Int, trash: List<Waste> }

spec fn owed_for_food(diner: Diner) -> Int {
  if diner.stage is :ordered(choice, _) { choice.dish.price } else { 0 }
}

spec fn ranks_last(diner: Diner, dish: Dish) -> Bool {
  wishes = diner.guest.ranking.wishes
  wishes.get(wishes.size - 1) == :dish(dish)
}

// A favorite tips €8, and a second or third choice €3, unless an order was sent back or the dish is
// the one that they rank last. A pleased regular tips €8 for each evening in a row.
spec fn owed_as_tip(diner: Diner) -> Int {
  :ordered(choice, _) = diner.stage else return 0
  evenings = diner.guest.evenings_in_a_row
  is_first_wish = diner.guest.ranking.wishes.get(0) == :dish(choice.dish)
  if evenings > 1 and is_first_wish and diner.sent_back.size == 0 { return 8 * evenings }
  if ranks_last(diner, choice.dish) { return 0 }
  if diner.sent_back.size > 0 or choice.place > 2 { 0 } else if choice.place == 0 { 8 } else { 3 }
}

spec fn lost_on(waste: Waste) -> Int { waste.count * waste.ingredient.cost }

pub fn Tally.new(service: Service) -> Tally {
  claim result.sales == service.diners.sum(owed_for_food)
  claim result.tips == service.diners.sum(owed_as_tip)
  claim result.trash.sum(lost_on)
    == Ingredient.all.sum(it => service.pantry.bin(it).trashed * it.cost)

  // The trash lists all that was thrown out, and nothing else.
  claim every waste in result.trash {
    0 < waste.count == service.pantry.bin(waste.ingredient).trashed
  }

  claim every ingredient: Ingredient {
    if service.pantry.bin(ingredient).trashed > 0 {
      any waste in result.trash { waste.ingredient == ingredient }
    }
  }

  trash = Ingredient.all.map(it => Waste { ingredient: it, count: service.pantry.bin(it).trashed })
  prove trash.sum(lost_on) == Ingredient.all.sum(it => service.pantry.bin(it).trashed * it.cost)
  prove every waste in trash { waste.count >= 0 }
  proof filter_sum(trash, waste => waste.count > 0, lost_on)
  prove trash.filter(waste => waste.count > 0).sum(lost_on) == trash.sum(lost_on)
  Tally {
    sales: service.diners.sum(diner => diner.bill()),
    tips: service.diners.sum(diner => diner.tip()),
    trash: trash.filter(waste => waste.count > 0),
  }
}

pub fn Tally.trash_cost(self) -> Int {
  claim result == @trash.sum(lost_on)

  @trash.sum(waste => waste.cost())
}

pub fn Tally.takings(self) -> Int {
  claim result == @sales + @tips - @trash.sum(lost_on)

  @sales + @tips - @trash_cost()
}

spec fn has_fared(diner: Diner, verdict: Verdict) -> Bool {
  if diner.stage is :ordered(served, _) and ranks_last(diner, served.dish) {
    return verdict == :made_do
  }

  match verdict {
    :favorite => diner.stage is :ordered(choice, _) and choice.place == 0
    :settled => diner.stage is :ordered(choice, _) and 1 <= choice.place <= 2
    :made_do => diner.stage is :ordered(choice, _) and choice.place > 2
    :walked_out => diner.stage is :left(_)
  }
}

pub fn diners_who(service: Service, verdict: Verdict) -> List<Diner> {
  claim result == service.diners.filter(diner => has_fared(diner, verdict))

  service.diners.filter(diner => diner.verdict() == verdict)
}

// What the evening makes if nobody ever picks up the chalk.
pub fn untouched_takings(night: Night) -> Int {
  var service = Service(night)
  while not service.is_over() { service.advance() }
  Tally(service).takings()
}

pub fn euros(amount: Int) -> Text {
  written = amount.with_commas()
  if written.strip_prefix("-") is some(digits) { "−€{digits}" } else { "€{written}" }
}
