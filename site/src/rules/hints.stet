// What a diner gives away about their ranking while they choose. Hints leave a lot out, but they're
// never false.
import ./clock { Minute }
import ./diner { Diner }
import ./menu { Dish, Ingredient, portions }
import ./ranking { Wish }

const minutes_a_glance = 2
const minutes_a_remark = 4

// The places in the ranking that their eyes go to in turn. The favorite gets most of the looks.
const glance_pattern = [0, 0, 1, 0, 0, 2, 0, 1]

pub type Remark = loves(Wish) | craves(Ingredient) | falls_back_on(Wish) | dislikes(Wish)

spec fn is_true_of(said: Remark, diner: Diner) -> Bool {
  wishes = diner.guest.ranking.wishes
  match said {
    :loves(wish) => wishes.first() == wish
    :craves(ingredient) => wishes.first() is some(:dish(dish)) and portions(dish, ingredient) > 0
    :falls_back_on(wish) => wishes.get(1) == wish
    :dislikes(wish) => wishes.last() == wish
  }
}

// What they're looking at, if they're still choosing.
pub fn glance(diner: Diner, now: Minute) -> Wish? {
  claim if result is some(wish) {
    any place in 0..3 { diner.guest.ranking.wishes.get(place) == wish }
  }

  claim (result is not none) == (diner.stage is :choosing(_) and now > diner.seated_at)

  if diner.stage is not :choosing(_) or now <= diner.seated_at { return none }
  turn = diner.guest.seed + (now - diner.seated_at) / minutes_a_glance
  diner.guest.ranking.wishes[glance_pattern[turn % glance_pattern.size]]
}

// What they're saying, if it's their turn. The talk goes round the table from the first seat.
pub fn remark(diner: Diner, party_size: Int, now: Minute) -> Remark? {
  claim if result is some(said) { is_true_of(said, diner) }

  if diner.stage is not :choosing(_) or now <= diner.seated_at { return none }
  turn = turn_of_talk(diner, now)
  if turn % party_size != diner.seat { return none }
  wishes = diner.guest.ranking.wishes
  match turn / party_size {
    0 => opening_remark(diner)
    1 => :falls_back_on(wishes[1])
    2 => :dislikes(wishes[wishes.size - 1])
    else => none
  }
}

// What they've said about their favorite so far, while it's still of use. A regular's is known
// from the start.
pub fn overheard(diner: Diner, now: Minute) -> Remark? {
  claim if result is some(said) { is_true_of(said, diner) and said is :loves(_) | :craves(_) }

  if diner.stage is not :choosing(_) { return none }
  if diner.guest.is_regular() { return :loves(diner.guest.ranking.wishes[0]) }
  if turn_of_talk(diner, now) < diner.seat { return none }
  opening_remark(diner)
}

// How many of those who are still choosing have named this dish as their favorite.
pub fn known_fans(diners: [Diner], dish: Dish, now: Minute) -> Int {
  claim result
    <= diners.count(it => it.stage is :choosing(_) and is_true_of(:loves(:dish(dish)), it))

  diners.count(diner => overheard(diner, now) == :loves(:dish(dish)))
}

fn turn_of_talk(diner: Diner, now: Minute) -> Int {
  (now - diner.seated_at - 1).floor_div(minutes_a_remark)
}

// One diner in three is coy, and names only an ingredient of their favorite.
fn opening_remark(diner: Diner) -> Remark {
  seed = diner.guest.seed
  match diner.guest.ranking.wishes[0] {
    :dish(dish) if seed % 3 == 0 => :craves(one_of(dish.ingredients(), seed / 3))
    favorite => :loves(favorite)
  }
}

// A sentence in three parts, so that its subject can stand out.
pub data Sentence { before: Text, subject: Text, after: Text }

pub fn Remark.worded(self, seed: Size) -> Sentence {
  (before, after) = one_of(@phrasings(), seed / 7).cut('_')
  Sentence { before, subject: @subject().lower_ascii(), after: after else "" }
}

pub fn Remark.subject(self) -> Str {
  match self {
    :craves(ingredient) => ingredient.label
    :loves(wish) | :falls_back_on(wish) | :dislikes(wish) => wish.label()
  }
}

fn Remark.phrasings(self) -> List<Text> {
  match self {
    :loves(:special) => ["I always have the _.", "Ooh, what's the _?", "I trust the chef's _!"]
    :loves(_) => [
      "I came for the _!",
      "I dreamt of the _.",
      "Oh, I adore their _.",
      "Please let there be _…",
      "Nothing beats the _!",
    ]
    :craves(_) => ["Something with _…", "Do I smell _?", "I'm in the mood for _."]
    :falls_back_on(_) => ["Failing that, the _.", "Or else the _?", "I'd settle for the _."]
    :dislikes(_) => ["I'm not keen on the _.", "Hmm, not the _.", "I rarely fancy the _."]
  }
}

fn one_of<T: Copy>(choices: [T], seed: Size) -> T { choices[seed % choices.size] }
