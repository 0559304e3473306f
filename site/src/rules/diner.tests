import ./menu { Ingredient }
import ./pantry { Crate }
import ./ranking { Wish }
import ./sample_nights { usual_board }

fn pantry_with(count: u8) -> Pantry {
  Pantry(Ingredient.all.map(ingredient => Crate { ingredient, count }))
}

fn diner_who_wants(wishes: [Wish]) -> Diner {
  guest = Guest { name: "Odile", ranking: Ranking(wishes), browsing_minutes: 10 }
  Diner { guest, table: 0, seat: 0, seated_at: 0, stage: :choosing(10) }
}

fn after_ordering(wishes: [Wish], board: Board) -> Diner {
  var diner = diner_who_wants(wishes), pantry = pantry_with(9)
  diner.order(board, edit pantry, 10)
  diner
}

test "a diner passes over dishes that are crossed off or aren't up" {
  var board = usual_board()
  board.cross_off(:steak)
  diner = after_ordering([:dish(:stew), :dish(:steak), :dish(:soup)], board)
  expect diner.choice() == Choice { dish: :soup, place: 2 }
  expect diner.verdict() == :settled and diner.bill() == 10 and diner.tip() == 3
}

test "a favorite earns the most, and a fourth choice no tip" {
  expect after_ordering([:dish(:steak)], usual_board()).tip() == 8
  diner = after_ordering([:dish(:stew), :dish(:gratin), :dish(:tartine)], usual_board())
  expect diner.verdict() == :made_do and diner.bill() == 9 and diner.tip() == 0
}

test "the special wins only from its own place in the ranking" {
  var board = usual_board()
  expect after_ordering([:special, :dish(:soup)], board).choice()?.dish == :soup
  board.toggle_star(:croque)
  expect after_ordering([:special, :dish(:soup)], board).choice()?.dish == :croque
  expect after_ordering([:dish(:soup), :special], board).choice()?.dish == :soup
}

// Each of these rankings ends with the stew, and has the steak just above it.
test "the star sells the dish that's ranked last, but earns no tip for it" {
  wishes: List<Wish> = if each(true, false) { [:special] } else { [:dish(:gratin), :special] }
  var board = Board([:omelet, :quiche, :croque, :steak, :stew], 2)
  board.toggle_star(:stew)
  diner = after_ordering(wishes, board)
  expect diner.verdict() == :made_do and diner.bill() == 15 and diner.tip() == 0
  board.toggle_star(:steak)
  expect after_ordering(wishes, board).tip() == if wishes[0] == :special { 8 } else { 3 }
}

test "a diner can both miss the special and get the dish that they like least" {
  var board = Board([:omelet, :quiche, :croque, :steak, :stew], 2)
  for dish in [Dish.omelet, :quiche, :croque, :steak] { board.cross_off(dish) }
  diner = after_ordering([:special], board)
  expect diner.missed_the_special() and diner.got_least_liked()
}

test "an order that's sent back uses nothing, and the next one earns no tip" {
  var diner = diner_who_wants([:dish(:omelet), :dish(:quiche)])
  var board = usual_board(), pantry = pantry_with(2)
  diner.order(board, edit pantry, 10)
  expect diner.stage == :choosing(16) and pantry == pantry_with(2)
  board.cross_off(:omelet)
  diner.order(board, edit pantry, 16)
  expect diner.bill() == 14 and diner.tip() == 0 and pantry.stock(:eggs) == 0
}

test "a diner walks out when a second order is sent back" {
  var diner = diner_who_wants([:dish(:omelet)]), pantry = pantry_with(2)
  diner.order(usual_board(), edit pantry, 10)
  diner.order(usual_board(), edit pantry, 16)
  expect diner.stage == :left(16) and diner.sent_back == [:omelet, :omelet] and diner.bill() == 0
}

test "a diner walks out if everything is crossed off" {
  var board = usual_board()
  for dish in Dish.all { board.cross_off(dish) }
  expect after_ordering([], board).verdict() == :walked_out
}

test "a diner is pleased only by a dish that they put first, and not by the special" {
  var board = usual_board()
  board.toggle_star(:soup)
  expect after_ordering([:dish(:soup)], board).is_pleased()
  expect not after_ordering([:special, :dish(:soup)], board).is_pleased()
  expect not after_ordering([:dish(:stew), :dish(:soup)], board).is_pleased()
}

test "a pleased regular tips €8 for each evening in a row, and one who settles as anyone would" {
  (evenings, promised) = each((2, 16), (3, 24), (4, 32), (5, 40))
  (favorite, tip) = each((Dish.steak, promised), (Dish.stew, 3))
  var regular = after_ordering([:dish(favorite)], usual_board())
  regular.guest.evenings_in_a_row = evenings
  expect regular.tip() == tip
}

test "a regular who gets their favorite at the second try isn't pleased, and leaves no tip" {
  var regular = diner_who_wants([:dish(:omelet)]), pantry = pantry_with(2)
  regular.guest.evenings_in_a_row = 3
  regular.order(usual_board(), edit pantry, 10)
  pantry.receive(Crate { ingredient: :eggs, count: 1 })
  regular.order(usual_board(), edit pantry, 16)
  expect regular.verdict() == :favorite and not regular.is_pleased() and regular.tip() == 0
}
