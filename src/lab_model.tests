// A slow model of a lab's file, which decides each minute by looking at the clock's face. It knows
// each change of the clocks from a table, and shares no logic with the program.
// Its minutes are real ones, counted from the calendar's first midnight.
import time { Date }

// A zone and a first day, with that day's weekday (0 for Monday) and offset from UTC. At the minute
// `change`, the clocks move by `jump`. The dates are past, so that no new law can alter them.
pub table Place | zone: Str | first_day: Str | weekday: Int | offset: Int | change: Int
    | jump: Int {
  berlin_forward     | "Europe/Berlin"       | "2024-03-30" | 5 | 60   | 1560 | 60
  berlin_back        | "Europe/Berlin"       | "2024-10-26" | 5 | 120  | 1620 | -60
  on_the_first_day   | "America/New_York"    | "2024-03-10" | 6 | -300 | 120  | 60
  half_an_hour_back  | "Australia/Lord_Howe" | "2024-04-06" | 5 | 660  | 1560 | -30
  midnight_skipped   | "America/Santiago"    | "2024-09-07" | 5 | -240 | 1440 | 60
  back_from_midnight | "America/Santiago"    | "2024-04-06" | 5 | -180 | 1440 | -60
  midnight_twice     | "America/Havana"      | "2024-11-02" | 5 | -240 | 1500 | -60
  day_skipped        | "Pacific/Apia"        | "2011-12-29" | 3 | -600 | 1440 | 1440
  leap_day           | "Asia/Kathmandu"      | "2024-02-28" | 2 | 345  | 0    | 0
  before_1970        | "UTC"                 | "1969-12-30" | 1 | 0    | 0    | 0
}

// What the clock shows, as minutes on its face since the first midnight.
fn Place.face(self, minute: Int) -> Int {
  if minute < @change { minute } else { minute + @jump }
}

// The latest time that the clock has shown so far.
fn Place.reached(self, minute: Int) -> Int {
  if minute < @change { minute } else { max(minute + @jump, @change - 1) }
}

fn Place.date(self, day: Int) -> Date {
  Date.parse(@first_day)?.plus_days(day) else panic("not a date")
}

fn Place.day_name(self, day: Int) -> Str {
  ["Mon", "Tue", "Wed", "Thu", "Fri", "Sat", "Sun"][(@weekday + day).floor_mod(7)]
}

// The same minute as the program counts it, since 1970 in UTC.
pub fn Place.since_1970(self, minute: Int) -> Int {
  @date(0).day_number() * 1440 - @offset + minute
}

fn hours_and_minutes(minutes: Int) -> Text {
  "{(minutes / 60).zero_pad(2)}:{(minutes % 60).zero_pad(2)}"
}

// How many minutes the clock is ahead of UTC.
pub fn Place.offset_at(self, minute: Int) -> Int { @offset + @face(minute) - minute }

// Writes what a clock with this offset from UTC would show.
pub fn Place.write_face(self, minute: Int, offset: Int, separator: Str = "T") -> Text {
  face = minute - @offset + offset
  "{@date(face.floor_div(1440))}{separator}{hours_and_minutes(face.floor_mod(1440))}"
}

pub fn write_offset(offset: Int) -> Text {
  (if offset < 0 { "-" } else { "+" }) + hours_and_minutes(offset.abs())
}

// Writes a local time, with its offset if the clock shows it twice.
pub fn Place.write(self, minute: Int, separator: Str = "T") -> Text {
  local = @write_face(minute, @offset_at(minute), separator)
  if not (@change + @jump <= @face(minute) < @change) { return local }
  local + write_offset(@offset_at(minute))
}

// The same time as the command should print it.
pub fn Place.show(self, minute: Int) -> Text {
  "{@day_name(@face(minute).floor_div(1440))} {@write(minute, " ")}"
}

// The calendar has up to three days, and day -1 is its eve.
pub type DayCount = Int where 1 <= it <= 3
pub type Day = Int where -1 <= it <= 3
pub type Days = List<Day> where it.size <= 3
pub type Hour = Int where 0 <= it <= 23
pub type Sixty = Int where 0 <= it <= 59

// A time of day, or a length of under a day.
pub data Time { hour: Hour, minute: Sixty }

pub fn Time.minutes(self) -> Int { @hour * 60 + @minute }

// It's worked on every day but `days_off`. If `to` is the same as `from`, it runs to 24:00.
pub data DrawnShift { days_off: Days, from: Time, to: Time }

fn DrawnShift.end(self) -> Int {
  if @to == @from { 1440 } else { @to.minutes() }
}

// It lasts a minute more than `more`.
pub data Stretch { day: Day, at: Time, more: Time }

fn Stretch.start(self) -> Int { @day * 1440 + @at.minutes() }
fn Stretch.end(self) -> Int { @start() + @more.minutes() + 1 }

pub type Shifts = List<DrawnShift> where it.size <= 3
pub type Stretches = List<Stretch> where it.size <= 3

pub data DrawnLab {
  place: Place,
  days: DayCount,
  shifts: Shifts,
  holidays: Days,
  extra_hours: Stretches,
  cycler_down: Stretches,
  sequencer_down: Stretches,
}

fn DrawnLab.shift_entry(self, shift: DrawnShift) -> Text {
  var days = List<Text>()
  for day in -1..=5 {
    if not shift.days_off.any(off => off == day) {
      days.push("\"{@place.day_name(day).lower_ascii()}\"")
    }
  }

  (from, to) = (hours_and_minutes(shift.from.minutes()), hours_and_minutes(shift.end()))
  "\{\"days\": [{days.join(", ")}], \"from\": \"{from}\", \"to\": \"{to}\"}"
}

pub fn span_entry(from: Str, to: Str) -> Text { "\{\"from\": \"{from}\", \"to\": \"{to}\"}" }

fn DrawnLab.span_entries(self, stretches: [Stretch]) -> List<Text> {
  stretches.map(stretch => span_entry(@place.write(stretch.start()), @place.write(stretch.end())))
}

// Writes the lab's file, with any more entries for its extra hours.
pub fn DrawnLab.file(self, bookings: List<Text> = []) -> Text {
  """
    \{"time_zone": "{@place.zone}",
     "first_day": "{@place.first_day}", "last_day": "{@place.date(@days - 1)}",
     "staff_hours": [{@shifts.map(shift => @shift_entry(shift)).join(", ")}],
     "holidays": [{@holidays.map(day => "\"{@place.date(day)}\"").join(", ")}],
     "extra_hours": [{(@span_entries(@extra_hours) + bookings).join(", ")}],
     "downtime": \{"cycler": [{@span_entries(@cycler_down).join(", ")}],
                  "sequencer": [{@span_entries(@sequencer_down).join(", ")}]}}
    """
}

// How many real minutes the calendar has.
pub fn DrawnLab.length(self) -> Int {
  var minute = 0
  while @place.reached(minute) < @days * 1440 { minute += 1 }
  minute
}

pub fn is_in(stretches: [Stretch], minute: Int) -> Bool {
  stretches.any(stretch => stretch.start() <= minute < stretch.end())
}

pub fn DrawnLab.is_staffed(self, minute: Int) -> Bool {
  if is_in(@extra_hours, minute) { return true }
  (today, now) = (@place.reached(minute) / 1440, @place.reached(minute) % 1440)
  if @holidays.any(day => day == today) { return false }
  @shifts.any(shift => {
    (from, to) = (shift.from.minutes(), shift.end())
    began = if from <= now and (now < to or to < from) {
      today
    } else if now < to < from {
      today - 1
    } else {
      return false
    }

    not shift.days_off.any(day => day == began) and not @holidays.any(day => day == began)
  })
}
