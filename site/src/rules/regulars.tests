import ./day { Day }
import ./ranking { Choice }
import ./sample_nights { guest }

fn pleased(name: Str, at: Minute, evenings_in_a_row: Int = 1) -> Diner {
  Diner {
    guest: Guest { ..guest(name, [:soup]), evenings_in_a_row, seed: 7 },
    table: 0,
    seat: 0,
    seated_at: 0,
    stage: :ordered(Choice { dish: :soup, place: 0 }, at),
  }
}

fn who_books(diners: [Diner]) -> Text { bookings(diners).map(it => it.name).join(" ") }

test "the last three to order book, and within a minute whoever sat down later ordered later" {
  diners = [pleased("Odile", 30), pleased("Rémy", 40), pleased("Hugo", 30), pleased("Lise", 20)]
  expect who_books(diners) == "Rémy Hugo Odile" and who_books([]) == ""
}

test "pleased regulars keep their order, ahead of anyone who ordered later" {
  lost = Diner { ..pleased("Rémy", 76, evenings_in_a_row: 4), sent_back: [:soup] }
  diners = [
    pleased("Wen", 20),
    pleased("Odile", 73, evenings_in_a_row: 2),
    lost,
    pleased("Hugo", 79, evenings_in_a_row: 3),
    pleased("Lise", 90),
  ]
  expect who_books(diners) == "Odile Hugo Lise"
  expect bookings(diners).map(it => it.promised_tip()) == [24, 32, 16]
  expect bookings(diners).map(it => Int(it.browsing_minutes)) == [13, 16, 19]
  expect bookings(diners).all(it => it.seed == 7 and it.ranking == lost.guest.ranking)
}

test "the regulars come behind a party that's due at 8:00, and ahead of one at 8:01" {
  parties = [59, 60, 61].map(arrives_at => Party { arrives_at, guests: [guest("Wen", [:soup])] })
  regulars = bookings([pleased("Odile", 20)])
  booked = Party { arrives_at: 60, guests: regulars }
  expect with_regulars(parties, regulars) == [parties[0], parties[1], booked, parties[2]]
  expect with_regulars(parties[..1], regulars) == [parties[0], booked]
  expect with_regulars(parties, []) == parties
}

// Saturday's crowd has all but four of the names that there are.
test "whoever shares a regular's name gets one of their own, and is otherwise the same" (
  seed: Int,
) {
  visitors = crowd.parties(seed, 3, [], 90).flat_map(party => party.guests)
  regulars = bookings(visitors.map(it => pleased(it.name, 20)))
  parties = Day.saturday.night().parties
  queue = with_regulars(parties, regulars)
  everyone = queue.flat_map(party => party.guests)
  expect Set.of(everyone.map(it => it.name)).size == 47 and regulars_in(queue) == regulars

  others = everyone.filter(it => not it.is_regular())
  for i, usual in parties.flat_map(party => party.guests) {
    expect Guest { ..others[i], name: usual.name } == usual
    expect (others[i].name != usual.name) == regulars.any(it => it.name == usual.name)
  }
}
