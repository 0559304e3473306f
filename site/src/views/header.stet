// The strip under the awning: the clock, the till and the controls.
import icons { Drawing, Icon }
import ../art/chalk { Chalked }
import ../game { Pace }
import ../rules/clock { time_of_day }
import ../rules/goals { Goals }
import ../rules/tally { euros }
import ../sound
import ./house_rules { HouseRules }

pub view Header() {
  <header class.in-week={game.week is not none}>
    <h1><Chalked text="Cross It Off"/></h1>
    <p class="clock">
      <time>{time_of_day(game.tonight.now)}</time>
      <small>"{game.tonight.still_to_come()} still to come"</small>
    </p>
    <Till/>
    <Controls/>
  </header>
}

view Controls() {
  var shows_rules = false

  // Back and Forward show what a reload would.
  task close_the_rules_on_leaving {
    run while @shows_rules

    await Window.wait_for(["pagehide"])
    @shows_rules = false
  }

  <div class="controls">
    <div class="paces" role="group" aria-label="Pace">
      for pace in Pace.all {
        <Control
          label={pace.label}
          icon={pace_icon(pace)}
          aria-pressed={game.pace == pace}
          on.click={game.set_pace(pace)}
        />
      }
    </div>
    is_paused = game.phase == :paused
    <Control
      label={if is_paused { "Resume" } else { "Pause" }}
      icon={if is_paused { icons.play } else { icons.pause }}
      disabled={not game.is_open}
      on.click={game.pause_or_resume()}
    />
    <Control
      label="Start over"
      icon={icons.rotate_ccw}
      disabled={not game.is_open}
      on.click={game.start_over()}
    />
    // Between evenings, the briefing and the report offer this.
    if game.week is not none and game.is_open {
      <Control label="Give up the week" icon={icons.flag} on.click={game.give_up_the_week()}/>
    }
    <Control
      label={if sound.is_muted { "Unmute" } else { "Mute" }}
      icon={if sound.is_muted { icons.volume_x } else { icons.volume_2 }}
      on.click={sound.toggle()}
    />
    <Control
      label="Read the rules"
      icon={icons.book_open}
      on.click={
        game.pause()
        @shows_rules = true
      }
    />
  </div>
  if @shows_rules { <HouseRules on.close={@shows_rules = false}/> }
}

table pace_icon(pace: Pace) -> Drawing {
  :leisurely => icons.snail
  :steady    => icons.footprints
  :brisk     => icons.rabbit
}

view Control(label: Str, icon: Drawing, ...button) {
  <button class="plain" aria-label={label} data-tip={label} ...><Icon name={icon}/></button>
}

view Till() {
  takings = game.tally.takings()

  <div class="till" role="group" aria-label="Takings, and the goals for chef's hats">
    if game.week is some(week) {
      <p class="amount"><strong>{euros(takings)}</strong><small>" tonight"</small></p>
      <p class="amount so-far">
        <strong>{euros(week.takings())}</strong><small>" this week"</small>
      </p>
    } else {
      <strong>{euros(takings)}</strong>
    }
    <Gauge takings={game.week?.takings() else takings} goals={game.play.goals()}/>
  </div>
}

view Gauge(takings: Int, goals: Goals) {
  <div class="gauge">
    <div class="filled" style.width="{percent_of_gauge(takings, goals)}%"></div>
    for i, goal in goals key i {
      <span class="goal" class.reached={takings >= goal} style.left="{goal_marks[i]}%">
        <Icon name={icons.chef_hat}/>
        <small>{euros(goal)}</small>
      </span>
    }
  </div>
}

// However close the goals are, they stand this far along the gauge, which keeps their amounts
// apart.
const goal_marks = [42, 67, 92]

fn percent_of_gauge(takings: Int, goals: Goals) -> Int {
  next = goals.find_where(goal => takings < goal) else return 100
  (passed, mark) = if next == 0 { (0, 0) } else { (goals[next - 1], goal_marks[next - 1]) }
  if takings <= passed { return mark }
  mark + (takings - passed) * (goal_marks[next] - mark) / (goals[next] - passed)
}

expect [-8, 120, 239, 240, 265, 329, 330].map(it => percent_of_gauge(it, [240, 290, 330]))
  == [0, 21, 41, 42, 54, 91, 100]
