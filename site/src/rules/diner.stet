// One diner's visit: choosing, ordering, and what they leave on the table.
import ./board { Board }
import ./clock { Minute }
import ./menu { Dish }
import ./pantry { Pantry, has_reserved }
import ./ranking { Choice, Ranking, is_best }

// A diner whose order is sent back looks at the board for this long, and then tries once more.
pub const rethinking_minutes = 6
pub const cooking_minutes = 4
const eating_minutes = 6
const storming_out_minutes = 3

pub type Browsing = Int where it >= 1

pub data Guest {
  name: Text,
  ranking: Ranking,
  browsing_minutes: Browsing,
  // This decides how they look and what they let slip.
  seed: Size = 0,
  // This counts tonight.
  evenings_in_a_row: Int = 1,
}

pub fn Guest.is_regular(self) -> Bool { @evenings_in_a_row > 1 }

pub fn Guest.promised_tip(self) -> Int { Verdict.favorite.tip * @evenings_in_a_row }

pub type Stage = choosing(until: Minute) | ordered(choice: Choice, at: Minute) | left(at: Minute)

pub data Diner {
  guest: Guest,
  table: Int,
  seat: Int,
  seated_at: Minute,
  stage: Stage,
  sent_back: List<Dish> = [],
  has_gone_home: Bool = false,
}

pub table Verdict | label: Str       | tip: Int {
  favorite        | "Got a favorite" | 8
  settled         | "Settled"        | 3
  made_do         | "Made do"        | 0
  walked_out      | "Walked out"     | 0
}

// The ways in which a turn to order can end. Nothing else about the diner changes.
pub spec fn has_had_turn(before: Diner, after: Diner, board: Board, now: Minute) -> Bool {
  refusals = before.sent_back.size
  identical(after, Diner { ..before, stage: after.stage, sent_back: after.sent_back })
    and match after.stage {
      :ordered(choice, at) => at == now
        and is_best(choice, before.guest.ranking, board)
        and after.sent_back == before.sent_back
      :choosing(until) => until == now + 6 and refusals == 0 and after.sent_back.size == 1
      :left(at) => at == now
        and if every dish: Dish { not board.offers(dish) } {
          after.sent_back == before.sent_back
        } else {
          refusals > 0 and after.sent_back.size == refusals + 1
        }
    }
}

// The diner picks from the board as it is now, and the kitchen accepts the order or sends it back.
pub fn Diner.order(edit self, board: Board, edit pantry: Pantry, now: Minute) {
  require @stage is :choosing(_)
  claim has_had_turn(old self, self, board, now)
  claim match @guest.ranking.choose(board) {
    some(choice) if (old pantry).can_make(choice.dish) =>
      @stage == :ordered(choice, now) and has_reserved(old pantry, pantry, choice.dish)
    some(choice) => @sent_back == old @sent_back + [choice.dish] and @stage is not :ordered(_, _)
    none => @stage == :left(now)
  }

  // No food goes to someone who isn't fed, and nobody is given a dish that was crossed off.
  claim if @stage is :ordered(choice, _) {
    board.offers(choice.dish)
  } else {
    identical(pantry, old pantry)
  }

  // The order alone is enough to tell afterward that there was no star.
  claim @missed_the_special()
    == (@stage is :ordered(_, _) and @guest.ranking.wishes[0] == :special and board.special is none)

  choice = @guest.ranking.choose(board) else {
    @stage = :left(now)
    return
  }

  if pantry.reserve(choice.dish) {
    @stage = :ordered(choice, now)
  } else {
    @stage = if @sent_back.is_empty() { :choosing(now + rethinking_minutes) } else { :left(now) }
    @sent_back.push(choice.dish)
  }
}

pub fn Diner.choice(self) -> Choice? {
  if @stage is :ordered(choice, _) { choice } else { none }
}

// This is when they ordered or gave up, or else when they next will.
pub fn Diner.chooses_at(self) -> Minute {
  match @stage {
    :choosing(at) | :ordered(_, at) | :left(at) => at
  }
}

pub fn Diner.has_finished(self, now: Minute) -> Bool {
  match @stage {
    :choosing(_) => false
    :ordered(_, at) => now >= at + cooking_minutes + eating_minutes
    :left(at) => now >= at + storming_out_minutes
  }
}

// The star can get someone to order the dish that they rank last, but not to enjoy it.
pub fn Diner.got_least_liked(self) -> Bool {
  @stage is :ordered(choice, _) and @guest.ranking.wishes.last() == :dish(choice.dish)
}

// Whether they put the special first, and were served while nothing had the star.
pub fn Diner.missed_the_special(self) -> Bool {
  @stage is :ordered(choice, _) and choice.place > 0 and @guest.ranking.wishes.first() == :special
}

// Only someone who's pleased books for the next evening.
pub fn Diner.is_pleased(self) -> Bool {
  @stage is :ordered(choice, _)
    and @guest.ranking.wishes.first() == :dish(choice.dish)
    and @sent_back.is_empty()
}

// This is none until they've ordered or given up.
pub fn Diner.verdict(self) -> Verdict? {
  match @stage {
    :choosing(_) => none
    :left(_) => :walked_out
    :ordered(choice, _) => if @got_least_liked() { :made_do } else { verdict_at(choice.place) }
  }
}

table verdict_at(place: Size) -> Verdict {
  0     => :favorite
  1..=2 => :settled
  else  => :made_do
}

pub fn Diner.bill(self) -> Int { @choice()?.dish.price else 0 }

// Someone whose order was sent back leaves no tip, whatever they got in the end.
pub fn Diner.tip(self) -> Int {
  if @guest.is_regular() and @is_pleased() { return @guest.promised_tip() }
  if @sent_back.is_empty() { @verdict()?.tip else 0 } else { 0 }
}
