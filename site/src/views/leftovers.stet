// What an evening left on the shelves.
import ../art/ingredients { Portion }
import ../rules/carry_over { leftovers }
import ../rules/pantry { Crate, Pantry }

pub fn crates_left(pantry: Pantry) -> List<Crate> {
  leftovers(pantry).filter(crate => crate.count > 0)
}

pub view Leftovers(crates: List<Crate>, item: view(Crate) = Leftover, ...ul) {
  <ul class="leftovers" ...>
    for crate in crates key crate.ingredient { <li>item(crate)</li> }
    if crates.is_empty() { <li class="muted">"The shelves were left bare."</li> }
  </ul>
}

pub view Leftover(crate: Crate) {
  <Portion ingredient={crate.ingredient} class="portion"/>
  "{crate.ingredient.label} × {crate.count}"
}
