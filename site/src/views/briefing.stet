// What's shown before the doors open: the choice of day, its story, and how to play.
import widgets/tabs
import ../art/dishes { DishPicture }
import ../art/hats { Hats }
import ../game
import ../records
import ../rules/day { Day, story }
import ../rules/diner { Diner, Guest, Verdict }
import ../rules/goals { hats_for }
import ../rules/ledger
import ../rules/menu { Dish }
import ../rules/outlook { most_wanted }
import ../rules/ranking { Choice, Ranking }
import ../rules/tally { euros }
import ../rules/week { Week, week_days, week_goals }
import ./dining_table { DiningTable }
import ./handover { Handover }

pub view Briefing() {
  <section class="briefing" aria-label="Before opening">
    if game.week is some(week) {
      <Progress week={week}/>
      <div class="tonight">
        <Story/>
        if week.earlier.last() is some(last_night) {
          <Handover pantry={last_night.service.pantry}/>
        } else {
          <Example/>
        }
      </div>
    } else {
      <Choices/>
      <tabs.Panel id="days" class="tonight"><Story/><Example/></tabs.Panel>
    }
    <Lessons/>
  </section>
}

view Choices() {
  <div class="choices">
    <tabs.Tabs
      id="days"
      aria-label="Day"
      items={Day.all}
      selected={game.day}
      on.select={if value != game.day { game.prepare(value) }}
    >
      view label(day) {
        <span>{day.label}</span>
        <Hats count={records.hats(day)} data-day={day.name}/>
      }
    </tabs.Tabs>
    <div class="whole-week">
      <button class="minor" on.click={game.run_the_week()}>"Run the week"</button>
      if records.week() is some(best) {
        <small>
          <Hats count={hats_for(week_goals, best)}/><span>"Best week {euros(best)}"</span>
        </small>
      }
    </div>
  </div>
}

view Progress(week: Week) {
  live finished = ledger.entries(week).filter(entry => entry.day != week.day())

  <ol class="progress" aria-label="The week so far">
    for i, day in week_days key i {
      <li class.current={day == week.day()}>
        "{day.label} "
        if @finished.get(i) is some(entry) { <b>{euros(entry.takings)}</b> }
        if day == week.day() { <b>"Tonight"</b> }
      </li>
    }
  </ol>
}

view Example() {
  <div class="example" aria-hidden="true"><DiningTable party={example_party()} now={5}/></div>
}

view Story() {
  <div class="story">
    <h2>{game.day.title}</h2>
    <p>{story(game.day)}</p>
    if game.phase == :dealing {
      <p class="muted" role="status">"The chef is at the market…"</p>
    } else {
      <Prospects/>
    }
  </div>
}

view Prospects() {
  <p class="wanted">
    <small>"Most wanted tonight"</small>
    for dish in most_wanted(game.tonight.night) {
      <span><DishPicture dish={dish} class="picture" aria-hidden="true"/>{dish.label}</span>
    }
  </p>
  <p class="goals">
    for i, goal in game.play.goals() key i {
      <span><Hats count={i + 1}/>{euros(goal)}</span>
    }
  </p>
  <div class="row">
    <button class="primary" on.click={game.open_doors()}>"Open the doors"</button>
    if game.week is not none {
      <button class="minor" on.click={game.give_up_the_week()}>"Give up the week"</button>
    } else if records.best(game.day) is some(best) {
      <span class="muted">"Your best is {euros(best)}."</span>
    }
  </div>
}

view Lessons() {
  <ol class="lessons">
    <li>
      <h3>"Read the room"</h3>
      "Chatter and glances hint at what each diner wants. When their ring runs out, they order the dish on the board that they rank highest."
    </li>
    <li>
      <h3>"Work the chalk"</h3>
      "Click a dish to cross it off, and again to restore it. Chalk up a substitute over a crossed dish. Star a special to sway the undecided."
    </li>
    <li>
      <h3>"Make it last"</h3>
      "A favorite tips €{Verdict.favorite.tip}, and a second or third choice €{Verdict.settled.tip}. An order that can't be made is sent back, and you pay for what spoils."
    </li>
  </ol>
}

fn example_party() -> List<Diner> {
  [
    Diner {
      ..example_diner("Colette", 0, :soup, 23),
      stage: :ordered(Choice { dish: :soup, place: 0 }, 0),
    },
    example_diner("Malik", 1, :quiche, 38),
    example_diner("Zoé", 2, :omelet, 46),
  ]
}

fn example_diner(name: Str, seat: Int, favorite: Dish, seed: Size) -> Diner {
  guest = Guest { name, ranking: Ranking([:dish(favorite)]), browsing_minutes: 15, seed }
  Diner { guest, table: 0, seat, seated_at: 0, stage: :choosing(7 + 5 * seat) }
}
