// Turns weekly shifts and holidays into the minutes at which a lab is staffed.
import time { Date }
import ./protocol { Lab }
import ./time_set { Span, TimeSet, covers }
import ./wall_clock { ClockTime, TimeError, WallClock, day_minutes }

pub type Weekday = mon | tue | wed | thu | fri | sat | sun

// A shift begins on each of its days. If `to` is before `from`, it ends on the next day.
pub data Shift { days: List<Weekday>, from: ClockTime, to: ClockTime }

// It covers `first_day` through `last_day`. Extra hours that are booked count even on a holiday.
pub data Calendar {
  first_day: Date,
  last_day: Date,
  shifts: List<Shift>,
  holidays: List<Date> = [],
  extra_hours: List<Span> = [],
  downtime: Map<Text, TimeSet> = Map(),
} where first_day.day_number() <= last_day.day_number()

// The rules below are only for claims. Each edge is looked up on the clock by itself, so none of
// them supposes that a day or a shift has a fixed length.

// The minute is from when the clock reaches one time until it reaches another.
spec fn is_between(
  clock: WallClock,
  day: Date,
  from: ClockTime,
  last_day: Date,
  to: ClockTime,
  minute: Int,
) -> Bool {
  clock.first_reaching(day, from) returns start
    and clock.first_reaching(last_day, to) returns end
    and start <= minute < end
}

// Day 0, which is 1970-01-01, was a Thursday.
spec fn first_in_1970(weekday: Weekday) -> Int {
  match weekday {
    :thu => 0
    :fri => 1
    :sat => 2
    :sun => 3
    :mon => 4
    :tue => 5
    :wed => 6
  }
}

spec fn Shift.begins_on(self, day: Date) -> Bool {
  any weekday in @days { (day.day_number() - first_in_1970(weekday)) % 7 == 0 }
}

spec fn Shift.has(self, day: Date, clock: WallClock, minute: Int) -> Bool {
  day.plus_days(if @to < @from { 1 } else { 0 }) is some(last_day)
    and is_between(clock, day, @from, last_day, @to, minute)
}

// The calendar's days and their eve.
spec fn Calendar.counts(self, day: Date) -> Bool {
  @first_day.day_number() - 1 <= day.day_number() <= @last_day.day_number()
}

spec fn Calendar.is_worked(self, day: Date, clock: WallClock, minute: Int) -> Bool {
  not @holidays.has(day)
    and any shift in @shifts { shift.begins_on(day) and shift.has(day, clock, minute) }
}

spec fn Calendar.is_closed(self, day: Date, clock: WallClock, minute: Int) -> Bool {
  @holidays.has(day) and is_between(clock, day, 0, day, day_minutes, minute)
}

pub spec fn Calendar.is_staffed(self, clock: WallClock, minute: Int) -> Bool {
  covers(@extra_hours, minute)
    or ((any day: Date { @counts(day) and @is_worked(day, clock, minute) })
      and not any day: Date { @counts(day) and @is_closed(day, clock, minute) })
}

// The lab runs from midnight to midnight, and has just the calendar's staff and downtime.
pub spec fn Calendar.describes(self, clock: WallClock, lab: Lab) -> Bool {
  clock.first_reaching(@first_day, 0) returns start
    and lab.start == start
    and clock.first_reaching(@last_day, day_minutes) returns end
    and lab.end == end
    and identical(lab.downtime, @downtime)
    and every minute: Int { lab.staffed.has(minute) == @is_staffed(clock, minute) }
}

fn plus_days(day: Date, days: Int) -> Date { day.plus_days(days) else fail TimeError.out_of_range }

fn whole_day(day: Date, clock: WallClock) -> Span {
  claim if succeeds {
    result.start == clock.first_reaching(day, 0)
      and result.end == clock.first_reaching(day, day_minutes)
  }

  Span { start: clock.first_reaching(day, 0), end: clock.first_reaching(day, day_minutes) }
}

fn Shift.on(self, day: Date, clock: WallClock) -> Span {
  claim if succeeds {
    every minute: Int { result.has(minute) == @has(day, clock, minute) }
  }

  last_day = if @to < @from { plus_days(day, 1) } else { day }
  Span { start: clock.first_reaching(day, @from), end: clock.first_reaching(last_day, @to) }
}

pub fn Calendar.lab(self, clock: WallClock) -> Lab fails TimeError {
  claim if succeeds { @describes(clock, result) }

  (start, end) = (whole_day(@first_day, clock).start, whole_day(@last_day, clock).end)
  holidays = Set.of(@holidays)
  var worked = List<Span>(), closed = List<Span>()

  // A night shift from the day before may reach into the first day.
  days = plus_days(@first_day, -1).through(@last_day)
  for at, day in days {
    invariant every minute: Int {
      covers(worked, minute) == any i in 0..at { @is_worked(days[i], clock, minute) }
    }

    invariant every minute: Int {
      covers(closed, minute) == any i in 0..at { @is_closed(days[i], clock, minute) }
    }

    if holidays.has(day) {
      closed.push(whole_day(day, clock))
      continue
    }

    weekday = Weekday.all[day.weekday() - 1]
    spec earlier = worked
    for count, shift in @shifts {
      invariant every minute: Int {
        covers(worked, minute)
          == (covers(earlier, minute) or any i in 0..count {
            @shifts[i].begins_on(day) and @shifts[i].has(day, clock, minute)
          })
      }

      prove shift.days.has(weekday) == shift.begins_on(day)
      if shift.days.has(weekday) { worked.push(shift.on(day, clock)) }
    }
  }

  prove every day: Date { days.has(day) == @counts(day) }
  prove every i in 0..days.size { @counts(days[i]) }
  prove every minute: Int {
    covers(worked, minute) == any day: Date { @counts(day) and @is_worked(day, clock, minute) }
  }

  prove every minute: Int {
    covers(closed, minute) == any day: Date { @counts(day) and @is_closed(day, clock, minute) }
  }

  staffed = TimeSet.of(worked).without(TimeSet.of(closed)).union(TimeSet.of(@extra_hours))
  prove every minute: Int { staffed.has(minute) == @is_staffed(clock, minute) }
  Lab { start, end, staffed, downtime: @downtime }
}
