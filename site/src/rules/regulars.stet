// Who books for the next evening, and how they join its crowd.
import ./clock { Minute }
import ./crowd
import ./diner { Diner, Guest }
import ./night { Party }

pub const most_regulars = 3
pub const regulars_arrive_at: Minute = 60

// These are tomorrow's regulars, as they'll be when they come.
pub fn bookings(diners: [Diner]) -> List<Guest> {
  keen = in_booking_order(diners)
  List.filled_by(min(keen.size, most_regulars), place => returning(keen[place].guest, place))
}

// Within a minute people order as they sat down, which the sort keeps and the reversal turns round.
fn in_booking_order(diners: [Diner]) -> List<Diner> {
  regulars = diners.filter(diner => diner.is_pleased() and diner.guest.is_regular())
  others = diners.filter(diner => diner.is_pleased() and not diner.guest.is_regular())
  regulars + others.sorted_by(diner => diner.chooses_at()).reversed()
}

fn returning(guest: Guest, place: Size) -> Guest {
  Guest {
    ..guest,
    browsing_minutes: 13 + 3 * place,
    evenings_in_a_row: guest.evenings_in_a_row + 1,
  }
}

pub fn with_regulars(parties: [Party], regulars: [Guest]) -> List<Party> {
  if regulars.is_empty() { return parties }
  var queue = without_namesakes(parties, regulars.map(regular => regular.name))
  place = queue.find_where(party => party.arrives_at > regulars_arrive_at) else queue.size
  queue.insert(place, Party { arrives_at: regulars_arrive_at, guests: regulars })
  queue
}

fn without_namesakes(take parties: List<Party>, names: [Text]) -> List<Party> {
  var taken = names + parties.flat_map(party => party.guests.map(guest => guest.name))
  for edit party in parties {
    for edit guest in party.guests {
      if not names.has(guest.name) { continue }
      guest.name = crowd.spare_name(taken)
      taken.push(guest.name)
    }
  }

  parties
}

pub fn regulars_in(parties: [Party]) -> List<Guest> {
  parties.flat_map(party => party.guests.filter(guest => guest.is_regular()))
}
