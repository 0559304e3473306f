import ./night { Delivery }
import ./pantry { Crate }
import ./sample_nights { guest, night_for }

test "each event of an evening is heard once" {
  guests = [
    guest("Odile", [:omelet], browsing_minutes: 5),
    guest("Remy", [:stew, :soup], browsing_minutes: 6),
    guest("Hugo", [:quiche]),
  ]
  var service = Service(night_for(guests, eggs: 3)), heard = List<Cue>()
  while not service.is_over() {
    service.advance()
    if cue_for(service) is some(cue) { heard.push(cue) }
  }

  expect heard == [:door, :favorite, :order, :trouble, :trouble, :closing]
}

test "a delivery is heard over the door" {
  var night = night_for([guest("Odile", [:soup])])
  eggs = Crate { ingredient: :eggs, count: 6 }
  night.deliveries.push(Delivery { at: 1, supplier: "The farm", crates: [eggs] })
  var service = Service(night)
  service.advance()
  expect cue_for(service) == :delivery
}
