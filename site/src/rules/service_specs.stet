// The words in which service.stet makes its claims: about the diners, then the plan, then the
// pantry. None of this is built into the game, and it's kept apart from the code that it checks.
part of service

spec fn guests_of(parties: [Party]) -> [Guest] { parties.flat_map(party => party.guests) }

spec fn share_a_chair(a: Diner, b: Diner) -> Bool {
  a.table == b.table and a.seat == b.seat and not a.has_gone_home and not b.has_gone_home
}

spec fn is_overdue(diner: Diner, now: Minute) -> Bool {
  diner.stage is :choosing(until) and until <= now
}

// Someone isn't ready to go, so the evening can't close this minute.
spec fn is_anyone_busy(diners: [Diner], now: Minute) -> Bool {
  any i in 0..diners.size {
    not diners[i].has_gone_home and not diners[i].has_finished(now)
  }
}

spec fn portions_for(diner: Diner, ingredient: Ingredient) -> Int {
  if diner.stage is :ordered(choice, _) { portions(choice.dish, ingredient) } else { 0 }
}

spec fn has_had_minute(before: Diner, after: Diner, board: Board, now: Minute) -> Bool {
  seated = Diner { ..after, has_gone_home: before.has_gone_home }
  if before.stage == :choosing(now) {
    has_had_turn(before, seated, board, now)
  } else {
    identical(seated, before)
  }
}

spec fn was_refused_fairly(before: Diner, after: Diner, pantry: Pantry) -> Bool {
  if after.sent_back.get(before.sent_back.size) is some(dish) {
    any needed: Ingredient { pantry.stock(needed) < portions(dish, needed) }
  }
}

// People may have come or gone home, but that's all.
spec fn keeps_orders(before: [Diner], after: [Diner], now: Minute) -> Bool {
  if after.size < before.size { return false }
  every i in 0..after.size {
    if i < before.size {
      identical(before[i], Diner { ..after[i], has_gone_home: before[i].has_gone_home })
        and (after[i].has_gone_home == before[i].has_gone_home or before[i].has_finished(now))
    } else {
      after[i].stage is :choosing(until) and until > now
    }
  }
}

spec fn portions_due(deliveries: [Delivery], ingredient: Ingredient, now: Minute) -> Int {
  deliveries.filter(it => it.at == now).sum(delivery => portions_in(delivery.crates, ingredient))
}

// How many of the portions that come now will still be good at `time`.
spec fn good_due(deliveries: [Delivery], ingredient: Ingredient, now: Minute, time: Minute) -> Int {
  deliveries.filter(it => it.at == now).sum(delivery => good_in(delivery.crates, ingredient, time))
}

spec fn losses_due(accidents: [Accident], ingredient: Ingredient, now: Minute) -> Int {
  accidents
    .filter(it => it.at == now)
    .sum(it => if it.ingredient == ingredient { it.count } else { 0 })
}

pub spec fn delivered_by(deliveries: [Delivery], ingredient: Ingredient, now: Minute) -> Int {
  deliveries
    .filter(it => 1 <= it.at <= now)
    .sum(delivery => portions_in(delivery.crates, ingredient))
}

pub proof fn deliveries_add_up(deliveries: [Delivery], ingredient: Ingredient, now: Minute) {
  about delivered_by
  claim delivered_by(deliveries, ingredient, now)
    == if now < 1 {
      0
    } else {
      delivered_by(deliveries, ingredient, now - 1) + portions_due(deliveries, ingredient, now)
    }
}

pub spec fn is_fresh(pantry: Pantry, now: Minute) -> Bool {
  every ingredient: Ingredient {
    every spoils_at in pantry.bin(ingredient).shelf { spoils_at > now }
  }
}

// No food that keeps until tomorrow has gone, unless all the rest of its shelf has.
spec fn spares_what_keeps(before: Pantry, after: Pantry) -> Bool {
  every ingredient: Ingredient {
    good_on_shelf(after, ingredient, end_of_night)
      == min(after.stock(ingredient), good_on_shelf(before, ingredient, end_of_night))
  }
}

// Only a delivery adds to the food that keeps until tomorrow.
spec fn freshens_nothing(before: Pantry, after: Pantry) -> Bool {
  every ingredient: Ingredient {
    good_on_shelf(after, ingredient, end_of_night) - good_on_shelf(before, ingredient, end_of_night)
      <= after.bin(ingredient).received - before.bin(ingredient).received
  }
}

// Just these deliveries have come in, each with its time to spoil, and nothing was thrown out.
spec fn has_unloaded(before: Pantry, after: Pantry, deliveries: [Delivery]) -> Bool {
  every ingredient: Ingredient {
    brought = deliveries.sum(it => portions_in(it.crates, ingredient))
    after.bin(ingredient).received == before.bin(ingredient).received + brought
      and after.bin(ingredient).trashed == before.bin(ingredient).trashed
      and every time: Minute {
        good_on_shelf(after, ingredient, time)
          == good_on_shelf(before, ingredient, time)
            + deliveries.sum(it => good_in(it.crates, ingredient, time))
      }
  }
}

// These accidents have taken all that they could, and nothing has come in.
spec fn has_lost(before: Pantry, after: Pantry, accidents: [Accident]) -> Bool {
  every ingredient: Ingredient {
    lost = accidents.sum(it => if it.ingredient == ingredient { it.count } else { 0 })
    after.stock(ingredient) == max(before.stock(ingredient) - lost, 0)
      and after.bin(ingredient).received == before.bin(ingredient).received
  }
}
