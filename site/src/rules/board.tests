import ./sample_nights { usual_board }

test "a dish is off while it's crossed, and one restoring undoes two crossings" {
  var board = usual_board()
  board.cross_off(:soup)
  board.cross_off(:soup)
  expect not board.offers(:soup)
  board.restore(:soup)
  expect board == usual_board()
}

test "a substitute takes the line that was crossed off last" {
  var board = usual_board()
  board.cross_off(:soup)
  board.cross_off(:quiche)
  board.chalk_up(:stew)
  expect board.lines == [:omelet, :stew, :croque, :soup, :steak]
  expect board.substitutes() == [:quiche, :souffle, :tartine, :gratin]
  expect board.chalk == 1 and board.last_crossed() == :soup
}

test "a substitute needs a crossed line and some chalk" {
  var board = usual_board(chalk: 1)
  expect board.chalk_up(:stew) fails Refusal.no_free_line
  board.cross_off(:soup)
  expect board.chalk_up(:soup) fails Refusal.already_up
  board.chalk_up(:stew)
  board.cross_off(:stew)
  expect board.chalk_up(:soup) fails Refusal.no_chalk
}

test "there's one star, and only a dish that's on offer can have it" {
  var board = usual_board()
  board.toggle_star(:soup)
  board.toggle_star(:steak)
  board.toggle_star(:stew)
  expect board.special == :steak
  board.cross_off(:steak)
  board.restore(:steak)
  expect board.special is none
  board.toggle_star(:soup)
  board.toggle_star(:soup)
  expect board.special is none
}

test "the star stays put while other dishes come and go" {
  var board = usual_board()
  board.toggle_star(:steak)
  board.cross_off(:soup)
  board.cross_off(:quiche)
  board.chalk_up(:stew)
  board.restore(:soup)
  expect board.special == :steak
}

test "substitutes work back through the crossings, and skip a dish that was restored" {
  var board = usual_board()
  for dish in [Dish.croque, :omelet, :steak, :quiche, :omelet] { board.cross_off(dish) }
  board.restore(:croque)
  board.chalk_up(:stew)
  board.chalk_up(:gratin)
  expect board.lines == [:omelet, :stew, :croque, :soup, :gratin]
}
