// Tuesday to Saturday as one game, in which each evening hands its leftovers and regulars on.
import json { Json }
import ./board { Refusal }
import ./clock { Minute }
import ./diner { Guest }
import ./goals { Goals }
import ./menu { Ingredient }
import ./night { Night }
import ./pantry { Crate, Pantry, end_of_night, good_in, good_on_shelf, ice_melts_at, portions_in }
import ./regulars { bookings, with_regulars }
import ./run { Run, Step }
import ./service { Service, delivered_by }
import ./tally { Tally }
import ./day { Day }

pub const week_days: [Day; 5] = [:tuesday, :wednesday, :thursday, :friday, :saturday]
pub const week_goals: Goals = [2000, 2600, 2800]
pub const leftovers_spoil_at: Minute = 45

pub fn leftovers(pantry: Pantry, ice: Ingredient? = none) -> List<Crate> {
  claim every ingredient: Ingredient { portions_in(result, ingredient) == pantry.stock(ingredient) }
  claim every crate in result {
    crate.spoils_at == if crate.ingredient == ice { end_of_night } else { 45 }
  }

  Ingredient.all.map(ingredient => Crate {
    ingredient,
    count: u8(pantry.stock(ingredient)),
    spoils_at: if ingredient == ice { ice_melts_at } else { leftovers_spoil_at },
  })
}

fn carried_into(usual: Night, last_night: Service, ice: Ingredient?) -> Night {
  claim identical(result, Night { ..usual, stock: result.stock, ice, parties: result.parties })
  claim every ingredient: Ingredient {
    portions_in(result.stock, ingredient)
        == portions_in(usual.stock, ingredient) + last_night.pantry.stock(ingredient)
      and good_in(result.stock, ingredient, end_of_night)
        == good_in(usual.stock, ingredient, end_of_night)
  }

  // The ice is on all of one ingredient's leftovers, and changes nothing else's time to spoil.
  claim every ingredient: Ingredient {
    every time: Minute {
      is_good = time < if ingredient == ice { end_of_night } else { 45 }
      good_in(result.stock, ingredient, time)
        == good_in(usual.stock, ingredient, time)
          + if is_good { last_night.pantry.stock(ingredient) } else { 0 }
    }
  }

  Night {
    ..usual,
    stock: usual.stock + leftovers(last_night.pantry, ice: ice),
    ice,
    parties: with_regulars(usual.parties, bookings(last_night.diners)),
  }
}

// This is optional only because a proof reads a call that doesn't return as none.
fn plan_after(earlier: [Run], ice: Ingredient?) -> Night? {
  last_night = earlier.last() else return Day.tuesday.night()
  carried_into(week_days[earlier.size].night(), last_night.service, ice)
}

pub type Week {
  // These are the evenings before tonight, from Tuesday on.
  pub readonly earlier: List<Run> = [],
  pub readonly tonight: Run,
  pub readonly has_opened: Bool = false,
}
  claim @earlier.size < week_days.size
  // Each evening was played to its end, and the next one's plan follows from it.
  claim every i in 0..@earlier.size {
    @earlier[i].service.is_over()
      and identical(
        some(@earlier[i].service.night),
        plan_after(@earlier[..i], @earlier[i].service.night.ice),
      )
  }
  claim identical(some(@tonight.service.night), plan_after(@earlier, @tonight.service.night.ice))
  // Nobody gets to see a minute of the evening while they can still move the ice.
  claim @has_opened or not @tonight.steps.has(:wait)

pub fn Week.new() -> Week { Week { tonight: Run(Day.tuesday.night()) } }

pub fn Week.day(self) -> Day { week_days[@earlier.size] }

pub fn Week.tomorrow(self) -> Day? { week_days.get(@earlier.size + 1) }

// `number` counts the evenings from 0, which is Tuesday.
pub fn Week.service(self, number: Size) -> read Service {
  require number <= @earlier.size

  if number < @earlier.size { @earlier[number].service } else { @tonight.service }
}

pub fn Week.is_finished(self) -> Bool { @tomorrow() is none and @tonight.service.is_over() }

pub fn Week.ice(self) -> Ingredient? { @tonight.service.night.ice }

fn Week.has_leftovers_of(self, ingredient: Ingredient) -> Bool {
  @earlier.last() is some(last_night) and last_night.service.pantry.stock(ingredient) > 0
}

// Moves the ice to this ingredient's leftovers, or takes it off if it's there already.
pub fn Week.toggle_ice(edit self, ingredient: Ingredient) {
  claim identical(@earlier, old @earlier) and @has_opened == old @has_opened
  claim if @has_opened
      or @earlier.is_empty()
      or @service(@earlier.size - 1).pantry.stock(ingredient) == 0 {
    identical(self, old self)
  } else {
    @ice() == if old @ice() == ingredient { none } else { some(ingredient) }
  }

  if @has_opened or not @has_leftovers_of(ingredient) { return }
  var run = @fresh_run(if @ice() == ingredient { none } else { some(ingredient) })

  // The board may have been set up already.
  for step in @tonight.steps { run.make(step) }
  @tonight = run
}

fn Week.fresh_run(self, ice: Ingredient?) -> Run {
  Run(plan_after(@earlier, ice) else panic("every evening has a plan"))
}

pub fn Week.open_doors(edit self) {
  claim identical(self, Week { ..old self, has_opened: true })

  @has_opened = true
}

// The board can be set up before the doors open, but no time passes.
pub fn Week.make(edit self, step: Step) -> ignorable Refusal? {
  claim identical(@earlier, old @earlier)
  claim @ice() == old @ice() and @has_opened == old @has_opened

  if step == :wait and not @has_opened { return none }
  @tonight.make(step)
}

// A finished evening stands.
pub fn Week.start_over(edit self) {
  claim identical(@earlier, old @earlier)
  claim if old @tonight.service.is_over() {
    identical(self, old self)
  } else {
    @tonight.steps.is_empty()
      and @ice() is none
      and identical(some(@tonight.service.night), plan_after(@earlier, none))
  }

  if @tonight.service.is_over() { return }
  @tonight = @fresh_run(none)
  @has_opened = false
}

// Goes on from a finished evening to the next one's briefing.
pub fn Week.move_on(edit self) {
  claim if old @tonight.service.is_over() and old @day() != :saturday {
    identical(@earlier, old @earlier + [old @tonight])
      and @tonight.steps.is_empty()
      and @ice() is none
  } else {
    identical(self, old self)
  }

  if not @tonight.service.is_over() { return }
  day = @tomorrow() else return
  next = Run(carried_into(day.night(), @tonight.service, none))
  @earlier.push(replace(edit @tonight, next))
  @has_opened = false
}

// Who has booked for tomorrow, once tonight is over.
pub fn Week.booked(self) -> List<Guest> {
  if @tomorrow() is none { [] } else { bookings(@tonight.service.diners) }
}

pub fn Week.takings(self) -> Int {
  @earlier.sum(run => Tally(run.service).takings()) + Tally(@tonight.service).takings()
}

// What a day's usual plan brought in that evening, which leaves out the leftovers.
pub spec fn came_in_on(week: Week, number: Size, ingredient: Ingredient) -> Int {
  usual = week_days[number].night()
  portions_in(usual.stock, ingredient)
    + delivered_by(usual.deliveries, ingredient, week.service(number).now)
}

pub proof fn leftovers_are_carried_once(week: Week, number: Size, ingredient: Ingredient) {
  require number <= week.earlier.size

  spec service = week.service(number)
  spec carried = if number == 0 { 0 } else { week.service(number - 1).pantry.stock(ingredient) }
  claim service.pantry.bin(ingredient).received == came_in_on(week, number, ingredient) + carried

  // An evening leaves no more than came in fresh that day.
  claim if service.is_over() {
    service.pantry.stock(ingredient) <= came_in_on(week, number, ingredient)
  }

  stock = week_days[number].night().stock
  prove good_in(stock, ingredient, end_of_night) <= portions_in(stock, ingredient)
  prove good_in(service.night.stock, ingredient, end_of_night)
    == good_in(stock, ingredient, end_of_night)
  prove if service.is_over() {
    service.pantry.stock(ingredient) == good_on_shelf(service.pantry, ingredient, end_of_night)
  }
}

// The leftovers, the regulars and the takings all follow from the ice and the steps, so none of
// them is saved.
pub data WeekSave {
  earlier: List<List<Step>>,
  tonight: List<Step>,
  has_opened: Bool,
  // This has a place for each of the week's days.
  ice: [Ingredient?; 5] = [none; 5],
}

pub WeekSave is Json { is_saved = true }

pub fn Week.save(self) -> WeekSave {
  claim every i in 0..=@earlier.size { result.ice[i] == @service(i).night.ice }
  claim identical(result.earlier, @earlier.map(run => run.steps))
  claim identical(result.tonight, @tonight.steps) and result.has_opened == @has_opened

  var ice: [Ingredient?; 5] = [none; 5]
  for i in 0..=@earlier.size { ice[i] = @service(i).night.ice }
  WeekSave {
    earlier: @earlier.map(run => run.steps),
    tonight: @tonight.steps,
    has_opened: @has_opened,
    ice,
  }
}

// This is none unless a player could have made those choices, and the week would still be under
// way.
pub fn Week.resume(save: WeekSave) -> Week? {
  claim if result is some(resumed) {
    identical(resumed.save(), save) and not resumed.is_finished()
  }

  var week = Week()
  for steps in save.earlier {
    week.restore_ice(save)
    week.open_doors()
    for step in steps { week.make(step) }
    week.move_on()
  }

  week.restore_ice(save)
  if save.has_opened { week.open_doors() }
  for step in save.tonight { week.make(step) }
  if week.save() != save or week.is_finished() { return none }
  week
}

fn Week.restore_ice(edit self, save: WeekSave) {
  if save.ice[@earlier.size] is some(ingredient) { @toggle_ice(ingredient) }
}

// What comes back from a save is the very week that was saved.
pub proof fn resuming_changes_nothing(week: Week) {
  claim if Week.resume(week.save()) is some(resumed) { identical(resumed, week) }

  if Week.resume(week.save()) is some(resumed) {
    steps_decide_evenings(resumed, week, week.earlier.size)
    prove resumed.ice() == week.save().ice[week.earlier.size] == week.ice()
  }
}

proof fn steps_decide_evenings(a: Week, b: Week, count: Size) {
  require identical(a.save(), b.save()) and count <= a.earlier.size
  claim identical(a.earlier[..count], b.earlier[..count])

  if count > 0 {
    steps_decide_evenings(a, b, count - 1)
    prove identical(a.earlier[count - 1].steps, b.earlier[count - 1].steps)
  }
}
