import ./night { Accident, Delivery }
import ./pantry { Crate }
import ./sample_nights { guest, night_for }

test "the chef names what came, and counts what was really lost" {
  crates: List<Crate> = [
    Crate { ingredient: :beef, count: 9 },
    Crate { ingredient: :ham, count: 6 },
  ]
  expect tell(:delivered(Delivery { at: 1, supplier: "The butcher", crates }))
    == "The butcher is here with the beef and ham!"
  accident = Accident { at: 1, story: "Oops!", ingredient: :eggs, count: 4 }
  expect tell(:dropped(accident, 2)) == "Oops! We lost 2 portions of eggs."
}

test "the chef stops nagging once the dish is crossed off, and knows when everyone is in" {
  var service = Service(night_for([guest("Odile", [:soup])], eggs: 2))
  expect call(service) == Call { words: "I can't make the omelet. Cross it off!", is_trouble: true }
  service.board.cross_off(:omelet)
  service.board.toggle_star(:quiche)
  expect call(service) == Call { words: "The quiche is the special? Très bien." }
  service.advance()
  expect call(service) == Call { words: "That's everyone in. Last orders!" }
}

test "a delivery is good news, for four minutes" {
  var night = night_for([guest("Odile", [:soup])])
  eggs = Crate { ingredient: :eggs, count: 6 }
  night.deliveries.push(Delivery { at: 1, supplier: "The farm", crates: [eggs] })
  var service = Service(night)
  for minute in 1..=5 {
    service.advance()
    expect (call(service) == Call { words: "The farm is here with the eggs!" }) == (minute <= 4)
  }
}
