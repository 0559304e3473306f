import ./night { Accident, Delivery }
import ./pantry { Crate }

test "the chef names what came, and counts what was really lost" {
  crates: List<Crate> = [
    Crate { ingredient: :beef, count: 9 },
    Crate { ingredient: :ham, count: 6 },
  ]
  expect tell(:delivered(Delivery { at: 1, supplier: "The butcher", crates }))
    == "The butcher is here with the beef and ham!"
  accident = Accident { at: 1, story: "Oops!", ingredient: :eggs, count: 4 }
  expect tell(:dropped(accident, 2)) == "Oops! We lost 2 portions of eggs."
}
