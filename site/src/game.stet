// The evening or the week that's being played, and the player's moves.
import worker
import widgets/dialog
import widgets/toasts
import ./bookmark
import ./records
import ./sound
import ./rules/board { Refusal }
import ./rules/cues { cue_for }
import ./rules/day { Day }
import ./rules/evening { Evening, deal_count }
import ./rules/menu { Dish, Ingredient }
import ./rules/play { Play }
import ./rules/run { Step }
import ./rules/tally { Tally }
import ./rules/week { Week }

pub type Phase = dealing | briefing | serving | paused | closed

// `minute` is how long one of the evening's minutes lasts.
pub table Pace | label: Str  | minute: Duration {
  leisurely    | "Leisurely" | 2500ms
  steady       | "Steady"    | 1500ms
  brisk        | "Brisk"     | 600ms
}

fn first_evening() -> Play {
  :single(Evening.deal(:tuesday, 0) else panic("Tuesday's goals are fixed"))
}

pub var day = Day.tuesday

// While a day is being dealt, this is still what came before it.
pub var play = first_evening()
pub var phase = Phase.briefing
pub var pace = Pace.steady

// Whether this is the pause that the page opened on.
pub var has_just_come_back = false

// This is the dish that the player is pointing at, whose cost to the others is shown.
pub var considered: Dish? = none

pub live tonight = @play.tonight()
pub live week: Week? = if @play is :week(running) { running } else { none }
pub live tally = Tally(@tonight)
pub live is_open = @phase is :serving | :paused

// Back and Forward can bring the page back as it was left, though the tab has played on since.
task open_the_page {
  loop {
    come_back(bookmark.take_up())
    await Window.wait_for(["pagehide"])
    prepare.stop()
    start_over.stop()
    give_up_the_week.stop()
    await Window.wait_for(["pageshow"])
  }
}

fn come_back(saved: Play?) {
  @play = saved else first_evening()
  @day = @play.day()
  @phase = match saved {
    none => :briefing
    some(:week(running)) if not running.has_opened => :briefing
    else => if @tonight.is_over() { :closed } else { :paused }
  }

  @pace = :steady
  @considered = none
  @has_just_come_back = saved is not none
}

task run_the_clock {
  run while @phase == :serving

  @has_just_come_back = false
  bookmark.keep(@play)
  while not @tonight.is_over() {
    // Once the last order is in there's nothing left to decide, so the clock hurries to closing.
    await sleep(if @tonight.has_orders_to_come() { @pace.minute } else { 400ms })
    make(:wait)
    if cue_for(@tonight) is some(cue) { sound.play(cue) }
  }

  if @play.is_finished() {
    records.record(@play)
    bookmark.forget()
  }

  @phase = :closed
}

task pause_when_hidden {
  run while @phase == :serving

  while Window.is_visible() { await Window.wait_for(["visibilitychange"]) }
  @phase = :paused
}

// Lays the tables for a day, and forgets any evening or week that was under way.
pub action prepare(chosen: Day) {
  restart if running

  bookmark.forget()
  @day = chosen
  @phase = :dealing
  @considered = none
  @play = :single(await deal(chosen))
  @phase = :briefing
}

// Finding a Sunday's goals means playing it hundreds of times, so a worker does it if there is one.
fn deal(chosen: Day) -> Evening {
  loop {
    luck = Random.below(deal_count)
    from_worker = if chosen == :sunday {
      await worker.run(() => Evening.deal(chosen, luck))
    } else {
      none
    }

    if (from_worker else Evening.deal(chosen, luck)) is some(dealt) { return dealt }
  }
}

pub fn run_the_week() {
  prepare.stop()
  @play = :week(Week())
  brief()
}

pub fn move_on() {
  if edit @play is :week(running) { running.move_on() }
  brief()
}

// Shows the briefing for the evening that the week has come to.
fn brief() {
  bookmark.keep(@play)
  @day = @play.day()
  @phase = :briefing
  @considered = none
}

pub fn toggle_ice(ingredient: Ingredient) {
  if edit @play is :week(running) { running.toggle_ice(ingredient) }
  bookmark.keep(@play)
}

pub fn open_doors() {
  if @phase != :briefing { return }
  if edit @play is :week(running) { running.open_doors() }
  @phase = :serving

  // On a phone, the briefing may have been scrolled past where the clock and the tables will be.
  Window.scroll("html", 0, 0)
}

pub fn pause() {
  if @phase == :serving { @phase = :paused }
}

pub fn pause_or_resume() {
  if @phase == :paused { @phase = :serving } else { pause() }
}

pub action start_over() {
  skip if running

  was_serving = @phase == :serving
  pause()
  if await dialog.confirm(
    "Start the evening over?",
    detail: "Tonight's takings won't count.",
    accept: "Send everyone home",
    decline: "Carry on",
  ) {
    send_everyone_home()
  } else if was_serving {
    @phase = :serving
  }
}

fn send_everyone_home() {
  if @play is :single(_) { return prepare(@day) }
  if edit @play is :week(running) { running.start_over() }
  brief()
}

pub action give_up_the_week() {
  skip if running

  was_serving = @phase == :serving
  pause()
  if await dialog.confirm(
    "Give up the week?",
    detail: "Its takings, leftovers and regulars will be lost.",
    accept: "Give up",
    decline: "Carry on",
    is_destructive: true,
  ) {
    prepare(:tuesday)
  } else if was_serving {
    @phase = :serving
  }
}

pub fn set_pace(chosen: Pace) { @pace = chosen }

pub fn consider(dish: Dish) { @considered = dish }

// The pointer and the focus can be on different dishes, so each lets go only of its own.
pub fn stop_considering(dish: Dish) {
  if @considered == dish { @considered = none }
}

// A single evening is kept only once its doors have opened, and a week from its first briefing on.
fn make(step: Step) -> ignorable Refusal? {
  refusal = @play.make(step)
  if @is_open or @play is :week(_) { bookmark.keep(@play) }
  refusal
}

pub fn cross_off_or_restore(dish: Dish) {
  sound.scratch(1)
  if @tonight.board.offers(dish) { make(:cross_off(dish)) } else { make(:restore(dish)) }
}

pub fn toggle_star(dish: Dish) {
  if @tonight.board.offers(dish) { sound.scratch(2) }
  make(:star(dish))
}

pub fn chalk_up(dish: Dish) {
  erased = @tonight.board.last_crossed()
  if make(:chalk_up(dish)) is some(refusal) {
    toasts.show(excuse(refusal), duration: 3s)
    return
  }

  // Both of their buttons are removed, so neither will hear the pointer or the focus leave.
  if @considered == dish or @considered == erased { @considered = none }
  sound.scratch(4)
}

table excuse(refusal: Refusal) -> Str {
  :already_up   => "That's on the board already."
  :no_chalk     => "You're out of chalk for tonight."
  :no_free_line => "The board is full. Cross a dish off first."
}
