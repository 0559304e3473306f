// The closing report: the takings, how everyone fared, and what went in the trash.
import ../art/ingredients { Portion }
import ../art/people { Portrait, mood_of }
import ../game
import ../rules/carry_over { leftovers_spoil_at }
import ../rules/clock { time_of_day }
import ../rules/diner { Diner, Verdict }
import ../rules/tally { diners_who, euros, untouched_takings }
import ../rules/week { Week }
import ./guest_book { GuestBook }
import ./handover { Bookings }
import ./leftovers { Leftovers, crates_left }
import ./report_frame { Rating, ReportFrame }
import ./week_report { WeekReport }

pub view Report() {
  is_week_finished = game.week?.is_finished() else false

  if game.week is some(week) and is_week_finished { <WeekReport week={week}/> }
  <ReportFrame title="Closing report" has_focus={not is_week_finished} receipt={Receipt}>
    <div class="verdicts">
      if game.week is some(week) { <Tomorrow week={week}/> }
      for verdict in Verdict.all { <Group verdict={verdict}/> }
      <Trash/>
    </div>
    <h3 class="book">"What they really wanted"</h3>
    <GuestBook diners={game.tonight.diners}/>
  </ReportFrame>
}

view Receipt() {
  <p>"{game.day.label}, closed at {time_of_day(game.tonight.now)}"</p>
  match game.play {
    :single(evening) => <SingleEvening hats={evening.hats()}/>
    :week(week) => <WeekSoFar week={week}/>
  }
}

view SingleEvening(hats: Int) {
  <Rating takings={game.tally.takings()}><Takings/></Rating>
  <footer>
    <button class.primary={hats == 0} on.click={game.prepare(game.day)}>
      "Play {game.day.label} again"
    </button>
    if game.day.next() is some(day) {
      <button class.primary={hats > 0} on.click={game.prepare(day)}>"On to {day.label}"</button>
    }
  </footer>
}

view WeekSoFar(week: Week) {
  <Takings/>
  <p>"The week stands at {euros(week.takings())}."</p>
  if week.tomorrow() is some(day) {
    <footer>
      <button class="primary" on.click={game.move_on()}>"On to {day.label}"</button>
      <button on.click={game.give_up_the_week()}>"Give up the week"</button>
    </footer>
  }
}

view Takings() {
  live untouched = untouched_takings(game.tonight.night)

  <dl>
    <div><dt>"Dishes sold"</dt><dd>{euros(game.tally.sales)}</dd></div>
    <div><dt>"Tips"</dt><dd>{euros(game.tally.tips)}</dd></div>
    <div><dt>"Trash"</dt><dd>{euros(-game.tally.trash_cost())}</dd></div>
    <div class="total"><dt>"Takings"</dt><dd>{euros(game.tally.takings())}</dd></div>
  </dl>
  <p>"An untouched board would have made {euros(@untouched)}."</p>
}

view Group(verdict: Verdict) {
  live diners = diners_who(game.tonight, verdict)

  <section data-verdict={verdict.name}>
    <h3><b>"{@diners.size} "</b>{verdict.label}</h3>
    <People diners={@diners}/>
  </section>
}

view People(diners: List<Diner>) {
  <ul>
    for diner in diners key diner.guest.name {
      <li class="person">
        <Portrait seed={diner.guest.seed} mood={mood_of(diner)}/>
        {diner.guest.name}
      </li>
    }
    if diners.is_empty() { <li class="muted">"Nobody."</li> }
  </ul>
}

view Trash() {
  <section class="trash">
    <h3><b>"{game.tally.trash.sum(waste => waste.count)} "</b>"In the trash"</h3>
    <ul>
      for waste in game.tally.trash {
        <li class="waste">
          <span>
            for _ in 0..waste.count { <Portion ingredient={waste.ingredient} class="portion"/> }
          </span>
          "{waste.ingredient.label} × {waste.count}: {euros(waste.cost())}"
        </li>
      }
      if game.tally.trash.is_empty() { <li class="muted">"Not a crumb."</li> }
    </ul>
  </section>
}

view Tomorrow(week: Week) {
  live lost = game.tonight.diners.filter(it => it.guest.is_regular() and not it.is_pleased())
  live crates = crates_left(game.tonight.pantry)

  if not @lost.is_empty() {
    <section class="not-returning">
      <h3>"Regulars who won't return"</h3>
      <People diners={@lost}/>
    </section>
  }
  if week.tomorrow() is some(day) {
    <section>
      <h3>"Booked for {day.label}"</h3>
      <Bookings regulars={week.booked()}/>
    </section>
    <section>
      <h3>"Leftovers " <small>"spoil tomorrow at {time_of_day(leftovers_spoil_at)}"</small></h3>
      <Leftovers crates={@crates}/>
    </section>
  } else {
    <section><h3>"Booked"</h3><p>"Nobody books on Saturday."</p></section>
    <section>
      <h3>"Leftovers " <small>"cost nothing"</small></h3>
      <Leftovers crates={@crates}/>
    </section>
  }
}
