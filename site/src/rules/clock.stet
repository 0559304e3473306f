// An evening is counted in whole minutes from when the doors open.
pub type Minute = Int

const opening_hour = 7

pub fn time_of_day(minute: Minute) -> Text {
  "{opening_hour + minute / 60}:{(minute % 60).zero_pad(2)}"
}

expect time_of_day(0) == "7:00"
expect time_of_day(125) == "9:05"
