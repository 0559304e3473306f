// The chalkboard: its five lines, the substitutes, and the chalk that's left.
import icons { Icon }
import ../art/chalk { Chalked }
import ../art/dishes { DishPicture }
import ../art/ingredients { Portion }
import ../game
import ../rules/hints
import ../rules/menu { Dish, portions }
import ../rules/outlook

live board = game.tonight.board

pub view Chalkboard() {
  <section class="chalkboard" aria-label="Chalkboard" tabindex="-1">
    <h2><Chalked text={game.day.label}/></h2>
    <ul class="lines">
      for dish in @board.lines { <Line dish={dish}/> }
    </ul>
    <p class="advice">{substitute_advice()}</p>
    <ul class="substitutes">
      for dish in @board.substitutes() { <Substitute dish={dish}/> }
    </ul>
    <p class="tray">
      for _ in 0..@board.chalk { <i></i> }
      <span>"{Int(@board.chalk).with_noun("piece", "pieces")} of chalk"</span>
    </p>
  </section>
}

fn substitute_advice() -> Text {
  if @board.chalk == 0 { return "There's no chalk left for substitutes." }
  erased = @board.last_crossed() else return "Cross a dish off to make room for a substitute."
  "Chalk up a substitute in place of the {erased.label.lower_ascii()}:"
}

view Line(dish: Dish) {
  live is_offered = @board.offers(dish)

  <li class="line" class.crossed={not @is_offered} data-dish={dish.name}>
    <Entry
      dish={dish}
      aria-label="{if @is_offered { "Cross off" } else { "Restore" }} {dish.label}"
      on.click={game.cross_off_or_restore(dish)}
    />
    <button
      class="plain star"
      aria-label="Star {dish.label}"
      aria-pressed={@board.special == dish}
      disabled={not @is_offered}
      on.click={game.toggle_star(dish)}
    >
      <Icon name={icons.star}/>
    </button>
  </li>
}

view Substitute(dish: Dish) {
  <li
    class="substitute"
    class.ready={@board.chalk > 0 and @board.last_crossed() is not none}
    data-dish={dish.name}
  >
    <Entry dish={dish} aria-label="Chalk up {dish.label}" on.click={game.chalk_up(dish)}/>
  </li>
}

// A dish is considered when it's tabbed to, and not on any focus, which would linger after a tap.
view Entry(dish: Dish, ...button) {
  <button
    class="plain entry"
    aria-describedby="plates-{dish.name} recipe-{dish.name}"
    on.pointerenter={game.consider(dish)}
    on.pointerleave={game.stop_considering(dish)}
    on.keyup={if event.key == "Tab" { game.consider(dish) }}
    on.blur={game.stop_considering(dish)}
    ...
  >
    <DishPicture dish={dish} class="picture"/>
    <span class="name"><Chalked text={dish.label}/></span>
    <span class="price">"€{dish.price}"</span>
    <span class="notes"><Recipe dish={dish}/><Fans dish={dish}/></span>
    <PlatesLeft dish={dish}/>
  </button>
}

view Fans(dish: Dish) {
  live fans = hints.known_fans(game.tonight.diners, dish, game.tonight.now)

  <span class="fans" role="img" aria-label="{@fans} hoping for it">
    for _ in 0..@fans { <Icon name={icons.heart}/> }
  </span>
}

view PlatesLeft(dish: Dish) {
  live plates = game.tonight.pantry.plates_left(dish)
  live endangered = match game.considered {
    some(other) if other != dish => outlook.plates_endangered(game.tonight.pantry, other, dish)
    else => 0
  }

  <span class="plates" id="plates-{dish.name}" class.low={@plates <= 2} class.out={@plates == 0}>
    if @plates == 0 {
      "none left"
    } else if @endangered > 0 {
      <mark>"{@plates} → {@plates - @endangered}"</mark>
    } else {
      "{@plates} left"
    }
  </span>
}

// There's a picture for each portion, and those that the pantry lacks are marked.
view Recipe(dish: Dish) {
  words = dish.ingredients().map(it => "{it.label} {portions(dish, it)}").join(", ")

  <span class="recipe" id="recipe-{dish.name}" role="img" aria-label={words}>
    for ingredient in dish.ingredients() {
      for portion in 0..portions(dish, ingredient) {
        <span class.missing={portion >= game.tonight.pantry.stock(ingredient)}>
          <Portion ingredient={ingredient} class="portion"/>
        </span>
      }
    }
  </span>
}
