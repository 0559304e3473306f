// Tuesday to Saturday as one game, in which each evening hands its leftovers and regulars on.
import json { Json }
import ./board { Refusal }
import ./carry_over { carried_into }
import ./day { Day }
import ./diner { Guest }
import ./goals { Goals }
import ./menu { Ingredient }
import ./night { Night }
import ./pantry { end_of_night, good_in, good_on_shelf, portions_in }
import ./regulars { bookings }
import ./run { Run, Step }
import ./service { Service, delivered_by }
import ./tally { Tally }

part week_save

pub const week_days: [Day; 5] = [:tuesday, :wednesday, :thursday, :friday, :saturday]
pub const week_goals: Goals = [2000, 2600, 2800]

// This is optional only because a proof reads a call that doesn't return as none.
fn plan_after(earlier: [Run], ice: Ingredient?) -> Night? {
  last_night = earlier.last() else return Day.tuesday.night()
  carried_into(week_days[earlier.size].night(), last_night.service, ice)
}

pub type Week {
  // These are the evenings before tonight, from Tuesday on.
  pub readonly earlier: List<Run> = [],
  pub readonly tonight: Run,
  pub readonly has_opened: Bool = false,
}
  claim @earlier.size < week_days.size
  // Each evening was played to its end, and the next one's plan follows from it.
  claim every i in 0..@earlier.size {
    @earlier[i].service.is_over()
      and identical(
        some(@earlier[i].service.night),
        plan_after(@earlier[..i], @earlier[i].service.night.ice),
      )
  }
  claim identical(some(@tonight.service.night), plan_after(@earlier, @tonight.service.night.ice))
  // Nobody gets to see a minute of the evening while they can still move the ice.
  claim @has_opened or not @tonight.steps.has(:wait)

pub fn Week.new() -> Week { Week { tonight: Run(Day.tuesday.night()) } }

pub fn Week.day(self) -> Day { week_days[@earlier.size] }

pub fn Week.tomorrow(self) -> Day? { week_days.get(@earlier.size + 1) }

// `number` counts the evenings from 0, which is Tuesday.
pub fn Week.service(self, number: Size) -> read Service {
  require number <= @earlier.size

  if number < @earlier.size { @earlier[number].service } else { @tonight.service }
}

pub fn Week.is_finished(self) -> Bool { @tomorrow() is none and @tonight.service.is_over() }

pub fn Week.ice(self) -> Ingredient? { @tonight.service.night.ice }

fn Week.has_leftovers_of(self, ingredient: Ingredient) -> Bool {
  @earlier.last() is some(last_night) and last_night.service.pantry.stock(ingredient) > 0
}

// Moves the ice to this ingredient's leftovers, or takes it off if it's there already.
pub fn Week.toggle_ice(edit self, ingredient: Ingredient) {
  claim identical(@earlier, old @earlier) and @has_opened == old @has_opened
  claim if @has_opened
      or @earlier.is_empty()
      or @service(@earlier.size - 1).pantry.stock(ingredient) == 0 {
    identical(self, old self)
  } else {
    @ice() == if old @ice() == ingredient { none } else { some(ingredient) }
  }

  if @has_opened or not @has_leftovers_of(ingredient) { return }
  var run = @fresh_run(if @ice() == ingredient { none } else { some(ingredient) })

  // The board may have been set up already.
  for step in @tonight.steps { run.make(step) }
  @tonight = run
}

fn Week.fresh_run(self, ice: Ingredient?) -> Run {
  Run(plan_after(@earlier, ice) else panic("every evening has a plan"))
}

pub fn Week.open_doors(edit self) {
  claim identical(self, Week { ..old self, has_opened: true })

  @has_opened = true
}

// The board can be set up before the doors open, but no time passes.
pub fn Week.make(edit self, step: Step) -> ignorable Refusal? {
  claim identical(@earlier, old @earlier)
  claim @ice() == old @ice() and @has_opened == old @has_opened

  if step == :wait and not @has_opened { return none }
  @tonight.make(step)
}

// A finished evening stands.
pub fn Week.start_over(edit self) {
  claim identical(@earlier, old @earlier)
  claim if old @tonight.service.is_over() {
    identical(self, old self)
  } else {
    @tonight.steps.is_empty()
      and @ice() is none
      and identical(some(@tonight.service.night), plan_after(@earlier, none))
  }

  if @tonight.service.is_over() { return }
  @tonight = @fresh_run(none)
  @has_opened = false
}

// Goes on from a finished evening to the next one's briefing.
pub fn Week.move_on(edit self) {
  claim if old @tonight.service.is_over() and old @day() != :saturday {
    identical(@earlier, old @earlier + [old @tonight])
      and @tonight.steps.is_empty()
      and @ice() is none
  } else {
    identical(self, old self)
  }

  if not @tonight.service.is_over() { return }
  day = @tomorrow() else return
  next = Run(carried_into(day.night(), @tonight.service, none))
  @earlier.push(replace(edit @tonight, next))
  @has_opened = false
}

// Who has booked for tomorrow, once tonight is over.
pub fn Week.booked(self) -> List<Guest> {
  if @tomorrow() is none { [] } else { bookings(@tonight.service.diners) }
}

pub fn Week.takings(self) -> Int {
  @earlier.sum(run => Tally(run.service).takings()) + Tally(@tonight.service).takings()
}

// What a day's usual plan brought in that evening, which leaves out the leftovers.
pub spec fn came_in_on(week: Week, number: Size, ingredient: Ingredient) -> Int {
  usual = week_days[number].night()
  portions_in(usual.stock, ingredient)
    + delivered_by(usual.deliveries, ingredient, week.service(number).now)
}

pub proof fn leftovers_are_carried_once(week: Week, number: Size, ingredient: Ingredient) {
  require number <= week.earlier.size

  spec service = week.service(number)
  spec carried = if number == 0 { 0 } else { week.service(number - 1).pantry.stock(ingredient) }
  claim service.pantry.bin(ingredient).received == came_in_on(week, number, ingredient) + carried

  // An evening leaves no more than came in fresh that day.
  claim if service.is_over() {
    service.pantry.stock(ingredient) <= came_in_on(week, number, ingredient)
  }

  stock = week_days[number].night().stock
  prove good_in(stock, ingredient, end_of_night) <= portions_in(stock, ingredient)
  prove good_in(service.night.stock, ingredient, end_of_night)
    == good_in(stock, ingredient, end_of_night)
  prove if service.is_over() {
    service.pantry.stock(ingredient) == good_on_shelf(service.pantry, ingredient, end_of_night)
  }
}
