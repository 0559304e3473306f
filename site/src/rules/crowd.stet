// Makes up an evening's guests. The same seed always gives the same people.
import random { Rng }
import ./clock { Minute }
import ./diner { Guest }
import ./menu { Dish }
import ./night { Party }
import ./ranking { Ranking, Wish }

const names: List<Text> = """
  Odile Rémy Hugo Lise Amara Basile Céleste Diego Elodie Farid Gaspard Hana Inès Jules Kenji Léonie
  Malik Noémie Oscar Priya Quentin Rosa Sami Théo Ursule Victor Wen Xavier Yasmin Zoé Anouk Bruno
  Colette Didier Esme Félix Greta Henri Idris Jeanne Kofi Lucien Margot Nadia Omar Paloma Raoul Suki
  """.words()
  .list()
  .map(name => "{name}")

// How much likelier a dish that's in demand is to be someone's favorite.
const craving_weight = 6.0

pub fn parties(seed: Int, size: Size, cravings: [Dish], last_arrival: Minute) -> List<Party> {
  require size <= names.size

  var rng = random.new(seed), found = List<Party>(), invited = 0
  tonights_names = rng.sample(names, size)
  while invited < size {
    party_size = min(pick([1.0, 3.0, 2.0], edit rng) + 1, size - invited)
    var guests = List<Guest>()
    for seat in 0..party_size {
      guests.push(guest(tonights_names[invited + seat], seat, cravings, edit rng))
    }

    found.push(Party { arrives_at: arrival(F64(invited) / F64(size), last_arrival), guests })
    invited += party_size
  }

  found
}

pub fn spare_name(taken: [Text]) -> Text {
  names.first_where(name => not taken.has(name)) else panic("no evening has so many guests")
}

// The curve is flattest in the middle of the crowd, which packs those arrivals into a rush.
fn arrival(share_before: F64, last_arrival: Minute) -> Minute {
  centered = 2.0 * share_before - 1.0
  share_of_evening = 0.5 + 0.32 * centered + 0.18 * centered * centered * centered
  (share_of_evening * F64(last_arrival)).to_int_clamped(1, last_arrival)
}

// The people at a table make up their minds one after another.
fn guest(name: Str, seat: Int, cravings: [Dish], edit rng: Rng) -> Guest {
  Guest {
    name,
    ranking: ranking(cravings, edit rng),
    browsing_minutes: 13 + 3 * seat + rng.below(3),
    seed: rng.below(1_000_000),
  }
}

fn ranking(cravings: [Dish], edit rng: Rng) -> Ranking {
  weights = Dish.all.map(dish => if cravings.has(dish) { craving_weight } else { 1.0 })
  favorite = Dish.all[pick(weights, edit rng)]
  var wishes = Dish.all.filter(dish => dish != favorite).map(dish => Wish.dish(dish))
  rng.shuffle(edit wishes)
  wishes.insert(0, :dish(favorite))

  // One in six wants the special above all, and two more have it as their second choice.
  match rng.below(6) {
    0 => wishes.insert(0, :special)
    1..=2 => wishes.insert(1, :special)
    else => {}
  }

  Ranking(wishes)
}

fn pick(weights: [F64], edit rng: Rng) -> Int { rng.weighted(weights) else panic("no weights") }
