import ./crowd
import ./diner { Guest }
import ./sample_nights { guest }

fn soup_lover(seat: Int) -> Diner {
  var odile = guest("Odile", [:soup, :steak])
  odile.seed = 1
  Diner { guest: odile, table: 0, seat, seated_at: 10, stage: :choosing(30) }
}

test "no hint is false, and the favorite gets the most glances" (seed: Int) {
  someone = crowd.parties(seed, 1, [], 10)[0].guests[0]
  diner = Diner { guest: someone, table: 0, seat: 0, seated_at: 0, stage: :choosing(13) }
  wishes = someone.ranking.wishes
  var glances = List<Wish>()
  for now in 1..13 {
    glances.push(glance(diner, now) else panic("no glance"))
    match remark(diner, 1, now) else panic("no remark") {
      :loves(wish) => expect wish == wishes[0]
      :craves(ingredient) => expect wishes[0] is :dish(dish) and dish.uses(ingredient)
      :falls_back_on(wish) => expect wish == wishes[1]
      :dislikes(wish) => expect wishes.last() == wish
    }
  }

  expect glances.all(wish => wishes[..3].has(wish))
  expect wishes.max_by(wish => glances.count(it => it == wish)) == wishes[0]
}

test "a favorite isn't known until its diner has had a turn to speak" {
  second = soup_lover(1)
  expect remark(second, 2, 14) is none and overheard(second, 14) is none
  expect remark(second, 2, 15) == :loves(:dish(:soup))
  expect remark(second, 2, 19) is none and overheard(second, 19) == :loves(:dish(:soup))
  expect overheard(soup_lover(0), 10) is none
}

test "someone who has finished choosing gives no hints" {
  gone = Diner { ..soup_lover(0), stage: :left(11) }
  expect glance(gone, 12) is none and remark(gone, 1, 12) is none and overheard(gone, 12) is none
}

test "the talk goes round a table of three: favorites, then second choices, then dislikes" {
  party = [0, 1, 2].map(soup_lover)
  for now in 11..47 {
    (round, speaker) = ((now - 11) / 12, (now - 11) / 4 % 3)
    said =
      [Remark.loves(:dish(:soup)), :falls_back_on(:dish(:steak)), :dislikes(:dish(:stew))][round]
    for diner in party {
      expect remark(diner, 3, now) == if diner.seat == speaker { some(said) } else { none }
    }

    expect known_fans(party, :soup, now) == if round == 0 { speaker + 1 } else { 3 }
  }

  expect party.all(diner => remark(diner, 3, 47) is none)
}

// Nobody in a crowd chooses in under 13 minutes, and a second try takes it to 27 at most.
test "the favorite gets the most glances in any seat, however long they choose" {
  var diner = soup_lover(each(0..3))
  diner.guest.seed = each(0..8)
  for minutes in 13..=27 {
    glances = List.filled_by(minutes, minute => glance(diner, diner.seated_at + minute))
    looks = diner.guest.ranking.wishes.map(wish => glances.count(it => it == wish))
    expect looks[1..].all(count => count < looks[0])
  }
}

test "a coy diner's card has just the ingredient that they named, and earns no heart" {
  var coy = soup_lover(0)
  coy.guest.seed = 6
  expect remark(coy, 1, 11) == :craves(:onions) and overheard(coy, 20) == :craves(:onions)
  expect known_fans([coy], :soup, 20) == 0
}

test "a regular's card has their favorite as they sit down, even if they're coy or speak last" {
  var regular = soup_lover(2)
  regular.guest = Guest { ..regular.guest, seed: 6, evenings_in_a_row: 2 }
  expect overheard(regular, 10) == :loves(:dish(:soup)) and known_fans([regular], :soup, 10) == 1
  expect overheard(Diner { ..regular, stage: :left(30) }, 30) is none
}

fn Remark.sentences(self) -> List<Text> {
  var found = List<Text>()
  for seed in 0..100 {
    words = @worded(seed)
    sentence = words.before + words.subject + words.after
    if not found.has(sentence) { found.push(sentence) }
  }

  found
}

// A true remark would still mislead in another kind's words.
test "each kind of remark is worded as what it is" {
  expect Remark.loves(:special).sentences()
    == ["I always have the special.", "Ooh, what's the special?", "I trust the chef's special!"]
  expect Remark.loves(:dish(:quiche)).sentences() == [
    "I came for the quiche!",
    "I dreamt of the quiche.",
    "Oh, I adore their quiche.",
    "Please let there be quiche…",
    "Nothing beats the quiche!",
  ]
  expect Remark.craves(:ham).sentences()
    == ["Something with ham…", "Do I smell ham?", "I'm in the mood for ham."]
  expect Remark.falls_back_on(:special).sentences()
    == ["Failing that, the special.", "Or else the special?", "I'd settle for the special."]
  expect Remark.dislikes(:dish(:gratin)).sentences()
    == ["I'm not keen on the gratin.", "Hmm, not the gratin.", "I rarely fancy the gratin."]
}

expect Remark.craves(:ham).worded(7)
  == Sentence { before: "Do I smell ", subject: "ham", after: "?" }
