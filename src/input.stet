// Reads the protocol's file and the lab's. An unknown name in either is refused, so that a
// misspelled limit or holiday can't go unnoticed.
import json { Json }
import time { Date, TimeOfDay }
import ./calendar { Calendar, Shift, Weekday }
import ./protocol { Lab, Length, Step, Wait, is_possible, is_valid }
import ./time_set { Span, TimeSet, covers }
import ./wall_clock { ClockTime, WallClock, day_minutes }

// The message says where in the file the mistake is.
pub data Invalid { message: Text }

fn invalid(place: Str, reason: Str) -> Invalid { Invalid { message: "\"{place}\": {reason}" } }

data ProtocolFile is Json { steps: List<StepEntry> }

data StepEntry is Json {
  name: Text,
  takes: Text,
  hands_on: Bool,
  instrument: Text?,
  wait: WaitEntry?,
}

// Both limits are required, since a sample would be lost to a wrong guess at either.
data WaitEntry is Json { shortest: Text, longest: Text }

// The spec functions in this file say what an entry means, and are only for claims.

spec fn spells_length(text: Str, minutes: Int) -> Bool {
  time.parse_duration(text) is some(duration) and duration.micros() == minutes * 60_000_000
}

spec fn WaitEntry.means(self, wait: Wait) -> Bool {
  spells_length(@shortest, wait.shortest)
    and if wait.longest is some(limit) {
      spells_length(@longest, limit)
    } else {
      @longest == "unlimited"
    }
}

spec fn StepEntry.means(self, step: Step) -> Bool {
  step.name == @name
    and spells_length(@takes, step.minutes)
    and step.is_hands_on == @hands_on
    and step.instrument == @instrument
    and if @wait is some(entry) {
      entry.means(step.wait)
    } else {
      step.wait.shortest == 0 and step.wait.longest == 0
    }
}

fn read_length(text: Str, place: Str) -> Length {
  claim if succeeds { spells_length(text, result) }

  duration = time.parse_duration(text)
    else fail invalid(place, "must be a length of time, such as 45m, 1h30m or 2d")
  if duration.micros() % 60_000_000 != 0 { fail invalid(place, "must be whole minutes") }
  Length.of(duration.seconds() / 60) else fail invalid(place, "must be from 0m to 10,000 years")
}

fn WaitEntry.read(self, place: Str) -> Wait {
  shortest = read_length(@shortest, "{place}.shortest")
  if @longest == "unlimited" { return Wait { shortest, longest: none } }
  longest = read_length(@longest, "{place}.longest")
  if longest < shortest {
    fail invalid(place, "the longest wait is less than the shortest")
  }

  Wait { shortest, longest }
}

pub fn read_protocol(bytes: [u8]) -> List<Step> {
  // The steps are just those of the file, in its order, and each is what its entry says.
  claim if succeeds {
    json.decode_strict<ProtocolFile>(bytes) returns written
      and result.size == written.steps.size
      and every i in 0..result.size { written.steps[i].means(result[i]) }
  }

  file = json.decode_strict<ProtocolFile>(bytes) catch e {
    fail Invalid { message: e.public_message() }
  }

  var steps = List<Step>()
  for at, entry in file.steps {
    minutes = read_length(entry.takes, "steps[{at}].takes")
    if minutes == 0 {
      fail invalid("steps[{at}].takes", "must be at least a minute")
    }

    steps.push(Step {
      name: entry.name,
      minutes,
      is_hands_on: entry.hands_on,
      instrument: entry.instrument,
      wait: if entry.wait is some(wait) { wait.read("steps[{at}].wait") } else { Wait {} },
    })
  }

  steps
}

data LabFile is Json {
  time_zone: Text,
  first_day: Date,
  last_day: Date,
  staff_hours: List<ShiftEntry>,
  holidays: List<Date> = [],
  extra_hours: List<SpanEntry> = [],
  downtime: Map<Text, List<SpanEntry>> = Map(),
}

data ShiftEntry is Json { days: List<Weekday>, from: Text, to: Text }
data SpanEntry is Json { from: Text, to: Text }

spec fn spells_clock_time(text: Str, minutes: Int) -> Bool {
  if text == "24:00" { return minutes == 1440 }
  TimeOfDay.parse(text) is some(shown) and shown.ms_since_midnight() == minutes * 60_000
}

spec fn ShiftEntry.means(self, shift: Shift) -> Bool {
  shift.days == @days and spells_clock_time(@from, shift.from) and spells_clock_time(@to, shift.to)
}

// The minute is in one of the entries.
spec fn is_listed(entries: [SpanEntry], clock: WallClock, minute: Int) -> Bool {
  any entry in entries {
    clock.parse(entry.from) returns start
      and clock.parse(entry.to) returns end
      and start <= minute < end
  }
}

spec fn lists(entries: [SpanEntry], clock: WallClock, spans: [Span]) -> Bool {
  every minute: Int { covers(spans, minute) == is_listed(entries, clock, minute) }
}

spec fn lists_downtime(
  entries: Map<Text, List<SpanEntry>>,
  clock: WallClock,
  downtime: Map<Text, TimeSet>,
) -> Bool {
  every name: Text {
    downtime.has(name) == entries.has(name)
      and if entries.has(name) { lists(entries[name], clock, downtime[name].spans) } else { true }
  }
}

spec fn LabFile.means(self, clock: WallClock, calendar: Calendar) -> Bool {
  calendar.first_day == @first_day
    and calendar.last_day == @last_day
    and calendar.shifts.size == @staff_hours.size
    and (every i in 0..@staff_hours.size { @staff_hours[i].means(calendar.shifts[i]) })
    and calendar.holidays == @holidays
    and lists(@extra_hours, clock, calendar.extra_hours)
    and lists_downtime(@downtime, clock, calendar.downtime)
}

fn read_clock_time(text: Str, place: Str) -> ClockTime {
  claim if succeeds { spells_clock_time(text, result) }

  if text == "24:00" { return day_minutes }

  // The parser drops what's finer than a millisecond, so the text after HH:MM is looked at too.
  if TimeOfDay.parse(text) is some(shown)
      and shown.second == 0
      and shown.ms == 0
      and not text.bytes[5..].any(byte => byte is '1'..='9') {
    return shown.hour * 60 + shown.minute
  }

  fail invalid(place, "must be a time from 00:00 to 24:00")
}

fn ShiftEntry.read(self, place: Str) -> Shift {
  (from, to) = (read_clock_time(@from, "{place}.from"), read_clock_time(@to, "{place}.to"))
  if from == day_minutes { fail invalid("{place}.from", "must be before 24:00") }
  if from == to {
    fail invalid(place, "begins as it ends. A whole day is 00:00 to 24:00")
  }

  Shift { days: @days, from, to }
}

fn read_spans(entries: [SpanEntry], clock: WallClock, place: Str) -> List<Span> {
  claim if succeeds { lists(entries, clock, result) }

  var spans = List<Span>()
  for at, entry in entries {
    start = clock.parse(entry.from) catch e { fail invalid("{place}[{at}].from", e.message) }
    end = clock.parse(entry.to) catch e { fail invalid("{place}[{at}].to", e.message) }
    if end <= start { fail invalid("{place}[{at}]", "must end after it begins") }
    spans.push(Span { start, end })
  }

  spans
}

fn LabFile.calendar(self, clock: WallClock) -> Calendar {
  claim if succeeds { @means(clock, result) }

  if @last_day.is_before(@first_day) { fail invalid("last_day", "is before first_day") }

  var shifts = List<Shift>(), downtime = Map<Text, TimeSet>()
  for at, entry in @staff_hours {
    invariant shifts.size == at and every i in 0..at { @staff_hours[i].means(shifts[i]) }

    shifts.push(entry.read("staff_hours[{at}]"))
  }

  for instrument, entries in @downtime {
    invariant every name: Text {
      downtime.has(name) == (@downtime.has(name) and not _rest.has(name))
    }

    invariant every name: Text {
      if downtime.has(name) { lists(@downtime[name], clock, downtime[name].spans) }
    }

    downtime[instrument] = TimeSet.of(read_spans(entries, clock, "downtime.{instrument}"))
  }

  Calendar {
    first_day: @first_day,
    last_day: @last_day,
    shifts,
    holidays: @holidays,
    extra_hours: read_spans(@extra_hours, clock, "extra_hours"),
    downtime,
  }
}

pub fn read_lab(bytes: [u8]) -> (Lab, WallClock) {
  // The lab is that of a calendar which has all that the file says, and nothing else.
  claim if succeeds {
    json.decode_strict<LabFile>(bytes) returns written
      and identical(WallClock.in_zone(written.time_zone), some(result.1))
      and any meant: Calendar {
        written.means(result.1, meant) and meant.describes(result.1, result.0)
      }
  }

  file = json.decode_strict<LabFile>(bytes) catch e { fail Invalid { message: e.public_message() } }
  clock = WallClock.in_zone(file.time_zone)
    else fail invalid("time_zone", "must be the name of a zone, such as Europe/Berlin or UTC")
  calendar = file.calendar(clock)
  lab = calendar.lab(clock) catch e {
    fail Invalid { message: "a day of the calendar {e.message}" }
  }

  (lab, clock)
}

// Whatever hours are paid for, no step uses an instrument in any downtime that the file lists.
pub proof fn listed_downtime_is_avoided(bytes: [u8], steps: [Step], starts: [Int], at: Size) {
  require at < steps.size
  claim if read_lab(bytes) returns (lab, clock)
      and json.decode_strict<LabFile>(bytes) returns file
      and is_possible(steps, lab, starts)
      and steps[at].instrument is some(name)
      and file.downtime.get(name) is some(entries) {
    every minute in starts[at]..starts[at] + steps[at].minutes {
      not is_listed(entries, clock, minute)
    }
  }
}

// A valid timetable has no bench work on a holiday, except in hours that the file books.
pub proof fn holidays_are_kept(bytes: [u8], steps: [Step], starts: [Int], at: Size, holiday: Date) {
  require at < steps.size and steps[at].is_hands_on
  claim if read_lab(bytes) returns (lab, clock)
      and json.decode_strict<LabFile>(bytes) returns file
      and is_valid(steps, lab, starts)
      and file.holidays.has(holiday)
      and file.first_day.day_number() <= holiday.day_number() <= file.last_day.day_number()
      and clock.first_reaching(holiday, 0) returns begins
      and clock.first_reaching(holiday, day_minutes) returns ends {
    every minute in starts[at]..starts[at] + steps[at].minutes {
      if begins <= minute < ends { is_listed(file.extra_hours, clock, minute) }
    }
  }
}
