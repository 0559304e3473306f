// The week's report: its total, its days, its portions and its regulars.
import extra/data_table
import ../art/people { Portrait, mood_of }
import ../game
import ../rules/ledger
import ../rules/tally { euros }
import ../rules/week { Week }
import ./report_frame { Rating, ReportFrame }

pub view WeekReport(week: Week) {
  <ReportFrame title="The week's report" has_focus={true}>
    view receipt() { <Receipt total={week.takings()}/> }
    <h3>"Day by day"</h3>
    <Days week={week}/>
    <h3>"Portions"</h3>
    <Portions week={week}/>
    <h3>"Regulars"</h3>
    <Regulars week={week}/>
  </ReportFrame>
}

view Receipt(total: Int) {
  <p>"Tuesday to Saturday"</p>
  <Rating takings={total}>
    <dl><div class="total"><dt>"Total"</dt><dd>{euros(total)}</dd></div></dl>
  </Rating>
  <footer>
    <button class="primary" on.click={game.run_the_week()}>"Run the week again"</button>
    <button on.click={game.prepare(:tuesday)}>"Back to single evenings"</button>
  </footer>
}

view Days(week: Week) {
  live entries = ledger.entries(week)
  live columns = [
    data_table.column("day", "Day", sortable: false),
    data_table.column("takings", "Takings", sortable: false),
    data_table.column("favorites", "Favorites", sortable: false),
    data_table.column("walkouts", "Walkouts", sortable: false),
    data_table.column("trashed", "Portions trashed", sortable: false),
  ]
  live days = data_table.table(@entries, entry => "{entry.day.name}", @columns)

  <data_table.Table table={@days} label="Day by day" class="days">
    view cell(entry, field) {
      match field {
        "day" => "{entry.day.label}"
        "takings" => "{euros(entry.takings)}"
        else => "{@days.cell_text(entry, field)}"
      }
    }
  </data_table.Table>
}

view Portions(week: Week) {
  live portions = ledger.all_portions(week)

  <ul class="portions">
    <li><b>"{@portions.came_in} "</b>"came in"</li>
    <li><b>"{@portions.served} "</b>"served"</li>
    <li><b>"{@portions.trashed} "</b>"trashed"</li>
    <li><b>"{@portions.left} "</b>"left"</li>
  </ul>
}

view Regulars(week: Week) {
  live regulars = ledger.regulars_of(week)

  <ul class="regulars">
    for i, regular in @regulars key i {
      diner = regular.last_visit
      evenings = regular.tips.size.with_noun("evening", "evenings")
      <li>
        <Portrait seed={diner.guest.seed} mood={mood_of(diner)} class="face"/>
        <p>
          <b>"{diner.guest.name}: "</b>
          "{evenings}, {euros(regular.tips.sum(((_, tip)) => tip))} in tips "
          <small>{regular.tips.map(((day, tip)) => "{day.label} {euros(tip)}").join(", ")}</small>
        </p>
      </li>
    }
    if @regulars.is_empty() { <li class="muted">"Nobody booked all week."</li> }
  </ul>
}
