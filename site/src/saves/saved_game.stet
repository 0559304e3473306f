// An evening or a week as the browser keeps it.
import json { Json }
import ../rules/evening { Evening, EveningSave }
import ../rules/play { Play }
import ../rules/week { Week, WeekSave }
import ./save_name { SaveName }

pub data SavedGame {
  name: SaveName,
  evening: EveningSave? = none,
  week: WeekSave? = none,
  // This is the id of the game that it was copied from, until it's played.
  original: Text? = none,
}

pub SavedGame is Json {
  is_saved = true
  evening as "save"
}

pub fn SavedGame.new(name: SaveName, play: Play) -> SavedGame {
  match play {
    :single(evening) => SavedGame { name, evening: evening.save() }
    :week(week) => SavedGame { name, week: week.save() }
  }
}

pub fn SavedGame.resume(self) -> Play? {
  match (@evening, @week) {
    (some(save), none) => :single(try Evening.resume(save))
    (none, some(save)) => :week(try Week.resume(save))
    else => none
  }
}
