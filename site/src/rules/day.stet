// The six days, and the usual plan for each. Five are fixed, and Sunday is different every time.
import random
import ./board { Board }
import ./clock { Minute }
import ./crowd
import ./goals { Goals }
import ./menu { Dish, Ingredient }
import ./night { Accident, Delivery, Night }
import ./pantry { Crate, tomorrow }

// Each Sunday has goals of its own.
pub table Day | label: Str  | title: Str            | fixed_goals: Goals? {
  tuesday     | "Tuesday"   | "Not enough eggs"     | [240, 290, 330]
  wednesday   | "Wednesday" | "A glut of mushrooms" | [300, 360, 410]
  thursday    | "Thursday"  | "The cheese is late"  | [390, 450, 500]
  friday      | "Friday"    | "The rugby club"      | [490, 550, 600]
  saturday    | "Saturday"  | "The fridge gives up" | [540, 610, 665]
  sunday      | "Sunday"    | "Pot luck"            | none
}

pub table story(day: Day) -> Str {
  :tuesday   => "Word has got round about your quiche, and the farm isn't due until 7:55. An omelet takes three eggs, and a quiche only two."
  :wednesday => "The forager has overdone it, and her mushrooms won't last. Get them onto plates before they turn. The star will help."
  :thursday  => "It's snowing, and everyone wants something with cheese on top. The cheesemonger's van is in a ditch until 8:10."
  :friday    => "They won, and they want beef. A steak takes two portions, and a stew makes one go round."
  :saturday  => "It's a full house in a heat wave, and the fridge is dying a shelf at a time. Cook whatever turns next."
  :sunday    => "You get whatever the market had left, and whoever walks by. It's a new pantry and a new crowd every time."
}

pub fn Day.next(self) -> Day? { Day.all.get(Int(self) + 1) }

// Only Sunday depends on `luck`.
pub fn Day.night(self, luck: Int = 0) -> Night {
  match self {
    :tuesday => tuesday()
    :wednesday => wednesday()
    :thursday => thursday()
    :friday => friday()
    :saturday => saturday()
    :sunday => sunday(luck)
  }
}

fn crate(ingredient: Ingredient, count: u8, spoils_at: Minute = tomorrow) -> Crate {
  Crate { ingredient, count, spoils_at }
}

// The counts are of eggs, cheese, cream, ham, bread, onions, mushrooms, potatoes and beef.
fn staples(counts: [u8; 9]) -> List<Crate> { Ingredient.all.map(it => crate(it, counts[Int(it)])) }

fn delivery(at: Minute, supplier: Str, crates: [Crate]) -> Delivery {
  Delivery { at, supplier, crates }
}

fn tuesday() -> Night {
  Night {
    board: Board([:omelet, :quiche, :croque, :soup, :steak], 3),
    stock: staples([10, 8, 5, 9, 9, 7, 6, 8, 5]) + [crate(:cream, 4, spoils_at: 50)],
    parties: crowd.parties(9, 18, [:quiche, :omelet], 65),
    deliveries: [delivery(55, "The farm", [crate(:eggs, 10)])],
    doors_close_at: 65,
  }
}

fn wednesday() -> Night {
  Night {
    board: Board([:omelet, :quiche, :souffle, :gratin, :steak], 4),
    stock: staples([16, 9, 5, 4, 7, 8, 0, 8, 8]) + [crate(:mushrooms, 12, spoils_at: 55)],
    parties: crowd.parties(2, 24, [:stew, :tartine], 75),
    deliveries: [
      delivery(40, "The baker", [crate(:bread, 7)]),
      delivery(58, "The forager", [crate(:mushrooms, 12, spoils_at: 90)]),
    ],
    doors_close_at: 75,
  }
}

fn thursday() -> Night {
  Night {
    board: Board([:souffle, :croque, :soup, :gratin, :stew], 5),
    stock: staples([18, 11, 10, 5, 8, 14, 9, 16, 7]),
    parties: crowd.parties(3, 30, [:souffle, :soup, :gratin], 85),
    deliveries: [
      delivery(45, "The grocer", [crate(:onions, 6), crate(:bread, 8, spoils_at: 90)]),
      delivery(70, "The cheesemonger", [crate(:cheese, 10)]),
    ],
    accidents: [Accident { at: 52, story: "I slipped on the ice!", ingredient: :eggs, count: 4 }],
    doors_close_at: 85,
  }
}

fn friday() -> Night {
  Night {
    board: Board([:omelet, :croque, :soup, :gratin, :steak], 5),
    stock: staples([16, 15, 3, 11, 10, 14, 14, 12, 10]) + [crate(:cream, 4, spoils_at: 55)],
    parties: crowd.parties(4, 36, [:steak, :stew, :croque], 95),
    deliveries: [
      delivery(48, "The baker", [crate(:bread, 12, spoils_at: 100)]),
      delivery(68, "The butcher", [crate(:beef, 9), crate(:potatoes, 6)]),
    ],
    accidents: [Accident { at: 78, story: "Who let that dog in?", ingredient: :ham, count: 3 }],
    doors_close_at: 95,
  }
}

fn saturday() -> Night {
  Night {
    board: Board([:quiche, :souffle, :tartine, :gratin, :steak], 6),
    stock: staples([4, 6, 0, 4, 16, 14, 14, 18, 0]) + [
      crate(:cream, 6, spoils_at: 45),
      crate(:beef, 10, spoils_at: 62),
      crate(:eggs, 14, spoils_at: 76),
      crate(:ham, 6, spoils_at: 88),
      crate(:cheese, 12, spoils_at: 100),
    ],
    parties: crowd.parties(5, 44, [:quiche, :souffle, :steak, :croque], 110),
    deliveries: [
      delivery(66, "The neighbor", [crate(:cream, 5), crate(:cheese, 6)]),
      delivery(84, "The night market", [crate(:eggs, 10), crate(:beef, 6)]),
    ],
    accidents: [Accident { at: 70, story: "The toast is on fire!", ingredient: :bread, count: 3 }],
    doors_close_at: 110,
  }
}

fn sunday(luck: Int) -> Night {
  var rng = random.new(luck), stock = List<Crate>(), deliveries = List<Delivery>()
  usual = staples([12, 10, 4, 4, 8, 6, 8, 8, 6])

  // On top of a little of everything, three things come late, three spoil and three are plentiful.
  for turn, staple in rng.sample(usual, usual.size) {
    extra = crate(staple.ingredient, u8(rng.between(4, 8)))
    stock.push(staple)
    match turn % 3 {
      0 => deliveries.push(delivery(35 + 5 * turn, "The market", [extra]))
      1 => stock.push(Crate { ..extra, spoils_at: 40 + 5 * turn })
      else => stock.push(extra)
    }
  }

  Night {
    board: Board(rng.sample(Dish.all, 5), 6),
    stock,
    parties: crowd.parties(luck, 30, rng.sample(Dish.all, 2), 85),
    deliveries,
    doors_close_at: 85,
  }
}
