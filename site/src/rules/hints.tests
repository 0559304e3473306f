import ./crowd
import ./samples { guest }

fn soup_lover(seat: Int) -> Diner {
  var odile = guest("Odile", [:soup, :steak])
  odile.seed = 1
  Diner { guest: odile, table: 0, seat, seated_at: 10, stage: :choosing(30) }
}

test "no hint is false, and the favorite gets the most glances" (seed: Int) {
  someone = crowd.parties(seed, 1, [], 10)[0].guests[0]
  diner = Diner { guest: someone, table: 0, seat: 0, seated_at: 0, stage: :choosing(13) }
  wishes = someone.ranking.wishes
  var glances = List<Wish>()
  for now in 1..13 {
    glances.push(glance(diner, now) else panic("no glance"))
    match remark(diner, 1, now) else panic("no remark") {
      :loves(wish) => expect wish == wishes[0]
      :craves(ingredient) => expect wishes[0] is :dish(dish) and dish.uses(ingredient)
      :falls_back_on(wish) => expect wish == wishes[1]
      :dislikes(wish) => expect wishes.last() == wish
    }
  }

  expect glances.all(wish => wishes[..3].has(wish))
  expect wishes.max_by(wish => glances.count(it => it == wish)) == wishes[0]
}

test "a favorite isn't known until its diner has had a turn to speak" {
  second = soup_lover(1)
  expect remark(second, 2, 14) is none and overheard(second, 14) is none
  expect remark(second, 2, 15) == :loves(:dish(:soup))
  expect remark(second, 2, 19) is none and overheard(second, 19) == :loves(:dish(:soup))
  expect overheard(soup_lover(0), 10) is none
}

test "someone who has finished choosing gives no hints" {
  gone = Diner { ..soup_lover(0), stage: :left(11) }
  expect glance(gone, 12) is none and remark(gone, 1, 12) is none and overheard(gone, 12) is none
}

expect Remark.craves(:ham).worded(7)
  == Sentence { before: "Do I smell ", subject: "ham", after: "?" }
