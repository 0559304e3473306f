// What's being played: a single evening, or the whole week. The game's types nest like this:
//
// - A Night is a plan, with all that's settled before the doors open.
// - A Service is a Night as it stands at one minute, with its board, pantry and diners.
// - A Run is a Service, with the steps that led to it.
// - An Evening is one Run that's played by itself, with its day and its goals.
// - A Week is up to five Runs, of which the last is tonight's.
// - A Play is an Evening or a Week.
import ./board { Refusal }
import ./day { Day }
import ./evening { Evening }
import ./goals { Goals }
import ./run { Step }
import ./service { Service }
import ./week { Week, week_goals }

pub type Play = single(Evening) | week(Week)

pub fn Play.day(self) -> Day {
  match self {
    :single(evening) => evening.day
    :week(week) => week.day()
  }
}

pub fn Play.tonight(self) -> read Service {
  match self {
    :single(evening) => evening.run.service
    :week(week) => week.tonight.service
  }
}

pub fn Play.goals(self) -> Goals {
  match self {
    :single(evening) => evening.goals
    :week(_) => week_goals
  }
}

pub fn Play.is_finished(self) -> Bool {
  match self {
    :single(evening) => evening.run.service.is_over()
    :week(week) => week.is_finished()
  }
}

// A week's briefings are part of its game. A single evening begins only as its doors open.
pub fn Play.has_a_briefing_to_keep(self) -> Bool {
  match self {
    :single(_) => false
    :week(week) => not week.has_opened
  }
}

pub fn Play.open_doors(edit self) {
  match edit self {
    :single(_) => {}
    :week(week) => week.open_doors()
  }
}

pub fn Play.make(edit self, step: Step) -> ignorable Refusal? {
  match edit self {
    :single(evening) => evening.make(step)
    :week(week) => week.make(step)
  }
}
