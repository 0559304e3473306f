// The evening or the week that's being played, and the player's moves.
import worker
import widgets/dialog
import widgets/toasts
import ./records
import ./rules/board { Refusal }
import ./rules/cues { cue_for }
import ./rules/day { Day }
import ./rules/evening { Evening, deal_count }
import ./rules/menu { Dish, Ingredient }
import ./rules/play { Play }
import ./rules/run { Step }
import ./rules/tally { Tally }
import ./rules/week { Week }
import ./saves/autosave
import ./sound

pub type Phase = dealing | briefing | serving | paused | closed

// `minute` is how long one of the evening's minutes lasts.
pub table Pace | label: Str  | minute: Duration {
  leisurely    | "Leisurely" | 2500ms
  steady       | "Steady"    | 1500ms
  brisk        | "Brisk"     | 600ms
}

fn first_evening() -> Play {
  :single(Evening.deal(:tuesday, 0) else panic("Tuesday's goals are fixed"))
}

pub var day = Day.tuesday

// While a day is being dealt, this is still what came before it.
pub var play = first_evening()
pub var phase = Phase.briefing
pub var pace = Pace.steady

// Whether this is the pause that the page opened on.
pub var has_just_come_back = false

// This is the dish that the player is pointing at, whose cost to the others is shown.
pub var considered: Dish? = none

pub live tonight = @play.tonight()
pub live week: Week? = if @play is :week(running) { running } else { none }
pub live tally = Tally(@tonight)
pub live is_open = @phase is :serving | :paused

// Each evening arrives on the screen through here, so that nothing of the last one is left.
fn show(chosen: Day, next: Phase) {
  @day = chosen
  @phase = next
  @considered = none
}

// This alone decides when the game is saved, and when it's forgotten.
fn save_or_forget() {
  match @phase {
    :dealing => autosave.forget()
    :briefing => if @play.has_a_briefing_to_keep() { autosave.save(@play) }
    :serving | :paused => autosave.save(@play)
    :closed => if @play.is_finished() { autosave.forget() }
  }
}

// Back and Forward can bring the page back as it was left, though the tab has played on since.
task open_the_page {
  loop {
    come_back(autosave.load())
    await Window.wait_for(["pagehide"])
    prepare.stop()
    start_over.stop()
    give_up_the_week.stop()
    await Window.wait_for(["pageshow"])
  }
}

fn come_back(saved: Play?) {
  @play = saved else first_evening()
  show(@play.day(), if saved is none { :briefing } else { phase_on_return(@play) })
  @pace = :steady
  @has_just_come_back = saved is not none
}

fn phase_on_return(saved: Play) -> Phase {
  if saved.has_a_briefing_to_keep() { return :briefing }
  if saved.tonight().is_over() { :closed } else { :paused }
}

// Lays the tables for a single evening, in place of any game that was under way.
pub action prepare(chosen: Day) {
  restart if running

  show(chosen, :dealing)
  save_or_forget()
  @play = :single(await deal(chosen))
  brief()
}

// Finding a Sunday's goals means playing it hundreds of times, so a worker does it if there is one.
fn deal(chosen: Day) -> Evening {
  loop {
    luck = Random.below(deal_count)
    from_worker = if chosen == :sunday {
      await worker.run(() => Evening.deal(chosen, luck))
    } else {
      none
    }

    if (from_worker else Evening.deal(chosen, luck)) is some(dealt) { return dealt }
  }
}

fn brief() {
  show(@play.day(), :briefing)
  save_or_forget()
}

pub fn run_the_week() {
  prepare.stop()
  @play = :week(Week())
  brief()
}

pub fn move_on() {
  change_the_week(running => running.move_on())
  brief()
}

pub fn toggle_ice(ingredient: Ingredient) {
  change_the_week(running => running.toggle_ice(ingredient))
  save_or_forget()
}

fn change_the_week(change: fn(edit Week)) {
  if edit @play is :week(running) { change(edit running) }
}

pub fn open_doors() {
  if @phase != :briefing { return }
  @play.open_doors()
  @phase = :serving

  // On a phone, the briefing may have been scrolled past where the clock and the tables will be.
  Window.scroll("html", 0, 0)
}

task run_the_clock {
  run while @phase == :serving

  @has_just_come_back = false
  save_or_forget()
  while not @tonight.is_over() {
    // Once the last order is in there's nothing left to decide, so the clock hurries to closing.
    await sleep(if @tonight.has_orders_to_come() { @pace.minute } else { 400ms })
    make(:wait)
    if cue_for(@tonight) is some(cue) { sound.play(cue) }
  }

  if @play.is_finished() { records.record(@play) }
  @phase = :closed
  save_or_forget()
}

task pause_when_hidden {
  run while @phase == :serving

  while Window.is_visible() { await Window.wait_for(["visibilitychange"]) }
  @phase = :paused
}

pub fn pause() {
  if @phase == :serving { @phase = :paused }
}

pub fn pause_or_resume() {
  if @phase == :paused { @phase = :serving } else { pause() }
}

pub action start_over() {
  skip if running

  if await pause_to_ask(
    "Start the evening over?",
    "Tonight's takings won't count.",
    "Send everyone home",
  ) {
    send_everyone_home()
  }
}

// A single evening is dealt afresh, while a week keeps tonight's leftovers and regulars.
fn send_everyone_home() {
  match @play {
    :single(_) => prepare(@day)
    :week(_) => {
      change_the_week(running => running.start_over())
      brief()
    }
  }
}

pub action give_up_the_week() {
  skip if running

  if await pause_to_ask(
    "Give up the week?",
    "Its takings, leftovers and regulars will be lost.",
    "Give up",
    is_destructive: true,
  ) {
    prepare(:tuesday)
  }
}

// If the player carries on, the clock runs again only if it was running before.
fn pause_to_ask(question: Str, detail: Str, accept: Str, is_destructive: Bool = false) -> Bool {
  was_serving = @phase == :serving
  pause()
  has_agreed = await dialog.confirm(
    question,
    detail: detail,
    accept: accept,
    decline: "Carry on",
    is_destructive: is_destructive,
  )

  if was_serving and not has_agreed { @phase = :serving }
  has_agreed
}

pub fn set_pace(chosen: Pace) { @pace = chosen }

pub fn consider(dish: Dish) { @considered = dish }

// The pointer and the focus can be on different dishes, so each lets go only of its own.
pub fn stop_considering(dish: Dish) {
  if @considered == dish { @considered = none }
}

fn make(step: Step) -> ignorable Refusal? {
  refusal = @play.make(step)
  save_or_forget()
  refusal
}

pub fn cross_off_or_restore(dish: Dish) {
  sound.scratch(1)
  if @tonight.board.offers(dish) { make(:cross_off(dish)) } else { make(:restore(dish)) }
}

pub fn toggle_star(dish: Dish) {
  if @tonight.board.offers(dish) { sound.scratch(2) }
  make(:star(dish))
}

pub fn chalk_up(dish: Dish) {
  erased = @tonight.board.last_crossed()
  if make(:chalk_up(dish)) is some(refusal) {
    toasts.show(excuse(refusal), duration: 3s)
    return
  }

  // Both of their buttons are removed, so neither will hear the pointer or the focus leave.
  if @considered == dish or @considered == erased { @considered = none }
  sound.scratch(4)
}

table excuse(refusal: Refusal) -> Str {
  :already_up   => "That's on the board already."
  :no_chalk     => "You're out of chalk for tonight."
  :no_free_line => "The board is full. Cross a dish off first."
}
