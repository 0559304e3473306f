// The evening's figures, for the till and the closing report.
import ./diner { Diner, Verdict }
import ./menu { Ingredient }
import ./night { Night }
import ./service { Service }

pub data Waste { key ingredient: Ingredient, count: Int }

pub fn Waste.cost(self) -> Int { @count * @ingredient.cost }

pub data Tally { sales: Int, tips: Int, trash: List<Waste> }

pub fn Tally.new(service: Service) -> Tally {
  trash = Ingredient.all.map(it => Waste { ingredient: it, count: service.pantry.bin(it).trashed })
  Tally {
    sales: service.diners.sum(diner => diner.bill()),
    tips: service.diners.sum(diner => diner.tip()),
    trash: trash.filter(waste => waste.count > 0),
  }
}

pub fn Tally.trash_cost(self) -> Int { @trash.sum(waste => waste.cost()) }

pub fn Tally.takings(self) -> Int { @sales + @tips - @trash_cost() }

pub fn diners_who(service: Service, verdict: Verdict) -> List<Diner> {
  service.diners.filter(diner => diner.verdict() == verdict)
}

// What the evening makes if nobody ever picks up the chalk.
pub fn untouched_takings(night: Night) -> Int {
  var service = Service(night)
  while not service.is_over() { service.advance() }
  Tally(service).takings()
}

pub fn euros(amount: Int) -> Text {
  if amount < 0 { "−€{-amount}" } else { "€{amount}" }
}
