// The week's figures, for its report.
import fields
import ./day { Day }
import ./diner { Diner, Verdict }
import ./menu { Ingredient }
import ./service { Service }
import ./tally { Tally, diners_who }
import ./week { Week, came_in_on, leftovers_are_carried_once, week_days }

pub data Entry { key day: Day, takings: Int, favorites: Int, walkouts: Int, trashed: Int }

pub Entry is fields.Fields

pub fn entries(week: Week) -> List<Entry> {
  List.filled_by(week.earlier.size + 1, i => Entry(week_days[i], week.service(i)))
}

fn Entry.new(day: Day, service: Service) -> Entry {
  tally = Tally(service)
  Entry {
    day,
    takings: tally.takings(),
    favorites: diners_who(service, :favorite).size,
    walkouts: diners_who(service, :walked_out).size,
    trashed: tally.trash.sum(waste => waste.count),
  }
}

pub data Portions { came_in: Int, served: Int, trashed: Int, left: Int }

pub fn all_portions(week: Week) -> Portions {
  claim result.came_in == result.served + result.trashed + result.left

  parts = Ingredient.all.map(ingredient => portions_of(week, ingredient))
  Portions {
    came_in: parts.sum(it => it.came_in),
    served: parts.sum(it => it.served),
    trashed: parts.sum(it => it.trashed),
    left: parts.sum(it => it.left),
  }
}

fn portions_of(week: Week, ingredient: Ingredient) -> Portions {
  claim result.came_in
    == range_list(0, week.earlier.size + 1).sum(i => came_in_on(week, i, ingredient))
  claim result.came_in == result.served + result.trashed + result.left
  claim result.left == week.tonight.service.pantry.stock(ingredient)

  var found = Portions { came_in: 0, served: 0, trashed: 0, left: 0 }
  for i in 0..=week.earlier.size {
    invariant found.came_in == range_list(0, i).sum(done => came_in_on(week, done, ingredient))
    invariant found.left == if i == 0 { 0 } else { week.service(i - 1).pantry.stock(ingredient) }

    proof leftovers_are_carried_once(week, i, ingredient)
    bin = week.service(i).pantry.bin(ingredient)

    // The bin received last night's leftovers too, but the week has counted those already.
    found.came_in += bin.received - found.left
    found.served += bin.reserved
    found.trashed += bin.trashed
    found.left = bin.shelf.size
  }

  found
}

// `tips` has every evening in a row that they came, from the one on which they first booked.
pub data Regular { last_visit: Diner, tips: List<(Day, Int)> }

// A name can pass to someone else once its regular has gone, so it stands for the latest to have
// it.
pub fn regulars_of(week: Week) -> List<Regular> {
  var found = List<Regular>()
  for i in 1..=week.earlier.size {
    for diner in week.service(i).diners.filter(it => it.guest.is_regular()) {
      if diner.guest.evenings_in_a_row == 2 {
        found.push(Regular { last_visit: diner, tips: [(week_days[i - 1], Verdict.favorite.tip)] })
      }

      place = found.find_last_where(it => it.last_visit.guest.name == diner.guest.name)
        else panic("a regular came last night too")
      found[place].last_visit = diner
      found[place].tips.push((week_days[i], diner.tip()))
    }
  }

  found
}
