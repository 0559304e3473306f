// The pantry, with a picture for every portion.
import ../art/ingredients { Portion }
import ../game
import ../rules/clock { time_of_day }
import ../rules/menu { Ingredient }
import ../rules/outlook

const urgent_minutes = 15

pub view Shelves() {
  <ul class="shelves" class.fuller={game.week is not none} aria-label="Pantry">
    for ingredient in Ingredient.all { <Shelf ingredient={ingredient}/> }
  </ul>
}

view Shelf(ingredient: Ingredient) {
  live shelf = game.tonight.pantry.bin(ingredient).shelf
  live on_ice = outlook.on_ice(game.tonight.pantry, ingredient)

  <li
    data-shelf={ingredient.name}
    class.bare={@shelf.is_empty()}
    class.needed={game.considered?.uses(ingredient) else false}
  >
    <div class="pile">
      for i, spoils_at in @shelf key i {
        keeping = outlook.keeping(spoils_at)
        <span class.perishable={keeping == :perishable} class.chilled={keeping == :on_ice}>
          <Portion ingredient={ingredient}/>
        </span>
      }
    </div>
    <p class="label"><span>"{ingredient.label} "</span><b>{@shelf.size}</b></p>
    <div class="outlook">
      for change in outlook.spoilage(game.tonight.pantry, ingredient) key change.at {
        <p class="spoiling" class.urgent={change.at - game.tonight.now <= urgent_minutes}>
          "{change.count.with_noun("spoils", "spoil")} {time_of_day(change.at)}"
        </p>
      }
      if @on_ice > 0 { <p class="iced">"{@on_ice} on ice"</p> }
      if outlook.next_delivery(game.tonight, ingredient) is some(change) {
        <p class="coming">"+{change.count} at {time_of_day(change.at)}"</p>
      }
    </div>
  </li>
}
