// What's being played: a single evening, or the whole week.
import ./board { Refusal }
import ./evening { Evening }
import ./goals { Goals }
import ./run { Step }
import ./service { Service }
import ./day { Day }
import ./whole_week { Week, week_goals }

pub type Play = single(Evening) | week(Week)

pub fn Play.day(self) -> Day {
  match self {
    :single(evening) => evening.day
    :week(week) => week.day()
  }
}

pub fn Play.tonight(self) -> read Service {
  match self {
    :single(evening) => evening.run.service
    :week(week) => week.tonight.service
  }
}

pub fn Play.goals(self) -> Goals {
  match self {
    :single(evening) => evening.goals
    :week(_) => week_goals
  }
}

pub fn Play.is_finished(self) -> Bool {
  match self {
    :single(evening) => evening.run.service.is_over()
    :week(week) => week.is_finished()
  }
}

pub fn Play.make(edit self, step: Step) -> ignorable Refusal? {
  match edit self {
    :single(evening) => evening.make(step)
    :week(week) => week.make(step)
  }
}
