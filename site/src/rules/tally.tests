import ./night { Accident }
import ./pantry { Crate }
import ./sample_nights { guest, night_for }

test "takings are the bills and tips, less the trash" {
  var night = night_for(
    [
      guest("Odile", [:steak]),
      guest("Remy", [:stew, :soup]),
      guest("Hugo", [:stew, :gratin, :tartine, :croque]),
      guest("Lise", [:omelet]),
    ],
    eggs: 2,
  )
  night.stock.push(Crate { ingredient: :beef, count: 5, spoils_at: 25 })
  var service = Service(night)
  while not service.is_over() { service.advance() }
  expect Tally(service)
    == Tally { sales: 18 + 10 + 11, tips: 8 + 3, trash: [Waste { ingredient: :beef, count: 3 }] }
  expect untouched_takings(night) == 39 + 11 - 15
  names = Verdict.all.map(it => diners_who(service, it).map(diner => diner.guest.name).join(" "))
  expect names == ["Odile", "Remy", "Hugo", "Lise"]
}

test "the trash charges for each ingredient in it, whether it spoiled or was dropped" {
  var night = night_for([guest("Odile", [:soup])])
  night.stock.push(Crate { ingredient: :cream, count: 2, spoils_at: 5 })
  night.stock.push(Crate { ingredient: :beef, count: 3, spoils_at: 6 })
  night.accidents.push(Accident { at: 7, story: "Oops!", ingredient: :ham, count: 1 })
  night.accidents.push(Accident { at: 7, story: "Oops!", ingredient: :beef, count: 4 })
  expect untouched_takings(night) == 10 + 8 - 2 * 2 - 1 * 3 - (3 + 4) * 5
}

expect euros(12) == "€12" and euros(-3) == "−€3"
expect [999, 1402, -1000].map(euros) == ["€999", "€1,402", "−€1,000"]

// A saved best can be any number at all.
test "any amount is written with its own sign and digits" (amount: Int) {
  expect euros(amount).replace("−", "-").replace("€", "").replace(",", "") == "{amount}"
}
