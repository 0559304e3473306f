// The part of the closing report where everyone's private ranking comes out.
import fields
import extra/data_table
import ../art/dishes { WishPicture }
import ../rules/clock { time_of_day }
import ../rules/diner { Diner, Verdict }
import ../rules/tally { euros }

// `number` is the diner's position in the evening's list.
data Visit { number: Int, time: Text, name: Text, served: Text, verdict: Verdict?, paid: Int }

Visit is fields.Fields

fn Visit.new(number: Int, diner: Diner) -> Visit {
  Visit {
    number,
    time: time_of_day(diner.chooses_at()),
    name: diner.guest.name,
    served: diner.choice()?.dish.label else "Nothing",
    verdict: diner.verdict(),
    paid: diner.bill() + diner.tip(),
  }
}

pub view GuestBook(diners: List<Diner>) {
  live visits = List.filled_by(diners.size, number => Visit(number, diners[number]))
  live columns = [
    data_table.column("name", "Guest"),
    data_table.column("time", "Chose at"),
    data_table.column("ranking", "Top three wishes", has_data: false),
    data_table.column("served", "Served", cell_class: "wrap"),
    data_table.column("verdict", "Verdict", cell_class: "wrap"),
    data_table.column("paid", "Paid"),
  ]
  live book = data_table.table(@visits, visit => "{visit.number}", @columns, default_sort: "time")

  <data_table.Table table={@book} label="Guest book">
    view cell(visit, field) {
      diner = diners.get(visit.number) else return
      match field {
        "name" => {
          {visit.name}
          if diner.guest.is_regular() { <small class="regular">" Regular"</small> }
        }
        "ranking" => <TopWishes diner={diner}/>
        "served" => {
          {visit.served}
          if not diner.sent_back.is_empty() {
            <small>" Sent back: {diner.sent_back.map(dish => dish.label).join(", ")}"</small>
          }
        }
        "verdict" => {
          "{visit.verdict?.label else ""}"
          if diner.missed_the_special() {
            <small>" Wanted the special, and nothing had the star."</small>
          }
          if diner.got_least_liked() { <small>" It's the dish they like least."</small> }
        }
        "paid" => "{euros(visit.paid)}"
        else => "{@book.cell_text(visit, field)}"
      }
    }
  </data_table.Table>
  if @book.page_count > 1 { <data_table.Footer table={@book}/> }
}

view TopWishes(diner: Diner) {
  <span class="wishes">
    for place, wish in diner.guest.ranking.wishes[..3] key place {
      <span class.granted={diner.choice()?.place == place}>
        <WishPicture wish={wish} class="picture" aria-hidden="true"/>
        {wish.label()}
      </span>
    }
  </span>
}
