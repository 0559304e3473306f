// Who books for the next evening, and how they join its crowd.
import ./clock { Minute }
import ./crowd
import ./diner { Browsing, Diner, Guest }
import ./night { Party }

pub const most_regulars = 3
pub const regulars_arrive_at: Minute = 60

// How long each takes to choose after sitting down, in the order that they booked.
pub const regulars_browsing_minutes: [Browsing; most_regulars] = [13, 16, 19]

spec fn got_first_wish(diner: Diner) -> Bool {
  :ordered(choice, _) = diner.stage else return false
  diner.guest.ranking.wishes.get(0) == :dish(choice.dish) and diner.sent_back.size == 0
}

spec fn is_back_as(guest: Guest, regular: Guest) -> Bool {
  regular.name == guest.name
    and regular.seed == guest.seed
    and identical(regular.ranking, guest.ranking)
    and regular.evenings_in_a_row == guest.evenings_in_a_row + 1
}

// These are tomorrow's regulars, as they'll be when they come.
pub fn bookings(diners: [Diner]) -> List<Guest> {
  claim result.size == min(diners.count(got_first_wish), 3)
  claim every place in 0..result.size { result[place].browsing_minutes == [13, 16, 19][place] }

  // Nobody comes back who was let down, or comes back as someone else.
  claim every regular in result {
    any diner in diners { got_first_wish(diner) and is_back_as(diner.guest, regular) }
  }

  keen = in_booking_order(diners)
  List.filled_by(min(keen.size, most_regulars), place => returning(keen[place].guest, place))
}

// Within a minute people order as they sat down, which the sort keeps and the reversal turns round.
fn in_booking_order(diners: [Diner]) -> List<Diner> {
  spec kept = diners.filter(diner => got_first_wish(diner) and diner.guest.evenings_in_a_row > 1)
  claim is_permutation(result, diners.filter(got_first_wish))
  claim identical(result[..kept.size], kept)
  claim every i in kept.size + 1..result.size {
    result[i - 1].chooses_at() >= result[i].chooses_at()
  }

  regulars = diners.filter(diner => diner.is_pleased() and diner.guest.is_regular())
  others = diners.filter(diner => diner.is_pleased() and not diner.guest.is_regular())
  regulars + others.sorted_by(diner => diner.chooses_at()).reversed()
}

fn returning(guest: Guest, place: Size) -> Guest {
  Guest {
    ..guest,
    browsing_minutes: regulars_browsing_minutes[place],
    evenings_in_a_row: guest.evenings_in_a_row + 1,
  }
}

pub fn with_regulars(parties: [Party], regulars: [Guest]) -> List<Party> {
  if regulars.is_empty() { return parties }
  var queue = without_namesakes(parties, regulars.map(regular => regular.name))
  place = queue.find_where(party => party.arrives_at > regulars_arrive_at) else queue.size
  queue.insert(place, Party { arrives_at: regulars_arrive_at, guests: regulars })
  queue
}

fn without_namesakes(take parties: List<Party>, names: [Text]) -> List<Party> {
  var taken = names + parties.flat_map(party => party.guests.map(guest => guest.name))
  for edit party in parties {
    for edit guest in party.guests {
      if not names.has(guest.name) { continue }
      guest.name = crowd.spare_name(taken)
      taken.push(guest.name)
    }
  }

  parties
}

pub fn regulars_in(parties: [Party]) -> List<Guest> {
  parties.flat_map(party => party.guests.filter(guest => guest.is_regular()))
}
