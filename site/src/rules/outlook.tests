import ./night { Delivery, Party }
import ./pantry { Crate, tomorrow }
import ./sample_nights { guest, night_for }

expect [45, ice_melts_at - 1, ice_melts_at, tomorrow].map(keeping)
  == [:perishable, :perishable, :on_ice, :until_tomorrow]

test "spoilage is counted a batch at a time, beginning with what turns first" {
  pantry = Pantry([
    Crate { ingredient: :ham, count: 4, spoils_at: 31 },
    Crate { ingredient: :ham, count: 2, spoils_at: 30 },
    Crate { ingredient: :eggs, count: 5 },
  ])
  expect spoilage(pantry, :ham) == [Change { count: 2, at: 30 }, Change { count: 4, at: 31 }]
  expect spoilage(pantry, :eggs).is_empty() and spoilage(pantry, :beef).is_empty()
}

test "the next delivery is the soonest that has the ingredient, in any of its crates" {
  (ham, beef) = (Crate { ingredient: :ham, count: 2 }, Crate { ingredient: :beef, count: 5 })
  var night = night_for([guest("Odile", [:soup])])
  night.deliveries = [
    Delivery { at: 3, supplier: "The market", crates: [ham] },
    Delivery { at: 2, supplier: "The butcher", crates: [beef, ham, ham] },
    Delivery { at: 1, supplier: "The farm", crates: [beef] },
  ]
  var service = Service(night)
  expect next_delivery(service, :ham) == Change { count: 4, at: 2 }
  for _ in 0..2 { service.advance() }
  expect next_delivery(service, :ham) == Change { count: 2, at: 3 }
  expect next_delivery(service, :beef) is none
}

test "the most wanted dishes count every party's favorites, and no second choices" {
  var night = night_for([Dish.stew, :stew, :soup].map(dish => guest("Odile", [dish, :omelet])))
  guests = [Dish.gratin, :soup, :stew].map(dish => guest("Remy", [dish, :omelet]))
  night.parties.push(Party { arrives_at: 5, guests })
  expect most_wanted(night) == [:stew, :soup, :gratin]
}
