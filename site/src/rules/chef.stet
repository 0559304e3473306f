// What the chef calls out through the hatch.
import ./menu { Dish }
import ./service { Happening, News, Service }

// A piece of news is repeated for this long, unless something newer happens.
const news_minutes = 4

pub data Call { words: Text, is_trouble: Bool = false }

pub fn call(service: Service) -> Call {
  if headline(service) is some(news) {
    return Call { words: tell(news.happening), is_trouble: news.happening is not :delivered(_) }
  }

  offered = service.board.lines.filter(dish => service.board.offers(dish))
  if offered.is_empty() {
    return Call { words: "An empty board? They'll all walk out!", is_trouble: true }
  }

  if offered.first_where(dish => not service.pantry.can_make(dish)) is some(dish) {
    return Call { words: "I can't make the {spoken(dish)}. Cross it off!", is_trouble: true }
  }

  Call { words: small_talk(service) }
}

// An order that's sent back shows at its table too, so it doesn't drown out the pantry's news.
fn headline(service: Service) -> News? {
  recent = service.news.filter(news => service.now < news.at + news_minutes)
  recent.last_where(news => news.happening is not :sent_back(_, _)) else try recent.last()
}

fn small_talk(service: Service) -> Text {
  if service.still_to_come() == 0 { return "That's everyone in. Last orders!" }
  special = service.board.special
    else return "Star a special. Some people will order whatever has the star."
  "The {spoken(special)} is the special? Très bien."
}

fn tell(happening: Happening) -> Text {
  match happening {
    :delivered(delivery) => {
      goods = delivery.crates.map(crate => crate.ingredient.label.lower_ascii()).join(" and ")
      "{delivery.supplier} is here with the {goods}!"
    }
    :spoiled(ingredient, count) => "Pouah! {amount(count, ingredient.label)} spoiled."
    :dropped(accident, count) =>
      "{accident.story} We lost {amount(count, accident.ingredient.label)}."
    :sent_back(name, dish) => "No more {spoken(dish)}! I sent {name}'s order back."
  }
}

fn amount(count: Int, label: Str) -> Text {
  "{count.with_noun("portion", "portions")} of {label.lower_ascii()}"
}

fn spoken(dish: Dish) -> Text { dish.label.lower_ascii() }

expect tell(:spoiled(:eggs, 1)) == "Pouah! 1 portion of eggs spoiled."
