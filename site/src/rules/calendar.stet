// The school plans one made-up February at a time. It begins on a Monday and has four whole weeks,
// and the teacher is planning on the evening before it starts.

pub const last_day = 28

// A date in February.
pub type Day = Int where 1 <= it <= last_day

pub table Weekday | label: Str  | short: Str {
  monday          | "Monday"    | "Mon"
  tuesday         | "Tuesday"   | "Tue"
  wednesday       | "Wednesday" | "Wed"
  thursday        | "Thursday"  | "Thu"
  friday          | "Friday"    | "Fri"
  saturday        | "Saturday"  | "Sat"
  sunday          | "Sunday"    | "Sun"
}

pub fn weekday_of(day: Day) -> Weekday {
  claim Int(result) == (day - 1) % 7

  Weekday.all[(day - 1) % 7]
}

pub fn date_text(day: Day) -> Text { "{weekday_of(day).short} {day} Feb" }

expect date_text(1) == "Mon 1 Feb"
expect date_text(11) == "Thu 11 Feb"
expect date_text(28) == "Sun 28 Feb"

// A time of day, in minutes after midnight.
pub type TimeOfDay = Int where 0 <= it < 24 * 60

pub fn time_text(time: TimeOfDay) -> Text {
  hour = time / 60
  "{(hour + 11) % 12 + 1}:{(time % 60).zero_pad(2)} {if hour < 12 { "am" } else { "pm" }}"
}

expect time_text(9 * 60 + 5) == "9:05 am"
expect time_text(12 * 60) == "12:00 pm"
expect time_text(14 * 60 + 30) == "2:30 pm"
