import ./pantry { Crate }
import ./samples { guest, night_for }

test "takings are the bills and tips, less the trash" {
  var night = night_for(
    [
      guest("Odile", [:steak]),
      guest("Remy", [:stew, :soup]),
      guest("Hugo", [:stew, :gratin, :tartine, :croque]),
      guest("Lise", [:omelet]),
    ],
    eggs: 2,
  )
  night.stock.push(Crate { ingredient: :beef, count: 5, spoils_at: 25 })
  var service = Service(night)
  while not service.is_over() { service.advance() }
  expect Tally(service)
    == Tally { sales: 18 + 10 + 11, tips: 8 + 3, trash: [Waste { ingredient: :beef, count: 3 }] }
  expect untouched_takings(night) == 39 + 11 - 15
  names = Verdict.all.map(it => diners_who(service, it).map(diner => diner.guest.name).join(" "))
  expect names == ["Odile", "Remy", "Hugo", "Lise"]
}

expect euros(12) == "€12" and euros(-3) == "−€3"
