// Turns weekly shifts and holidays into the minutes at which a lab is staffed.
import time { Date }
import ./protocol { Lab }
import ./time_set { Span, TimeSet }
import ./wall_clock { ClockTime, TimeError, WallClock, day_minutes }

pub type Weekday = mon | tue | wed | thu | fri | sat | sun

// A shift begins on each of its days. If `to` is before `from`, it ends on the next day.
pub data Shift { days: List<Weekday>, from: ClockTime, to: ClockTime }

// It covers `first_day` through `last_day`. Extra hours that are booked count even on a holiday.
pub data Calendar {
  first_day: Date,
  last_day: Date,
  shifts: List<Shift>,
  holidays: List<Date> = [],
  extra_hours: List<Span> = [],
  downtime: Map<Text, TimeSet> = Map(),
} where first_day.day_number() <= last_day.day_number()

fn plus_days(day: Date, days: Int) -> Date { day.plus_days(days) else fail TimeError.out_of_range }

fn whole_day(day: Date, clock: WallClock) -> Span {
  Span { start: clock.first_reaching(day, 0), end: clock.first_reaching(day, day_minutes) }
}

fn Shift.on(self, day: Date, clock: WallClock) -> Span {
  last_day = if @to < @from { plus_days(day, 1) } else { day }
  Span { start: clock.first_reaching(day, @from), end: clock.first_reaching(last_day, @to) }
}

pub fn Calendar.lab(self, clock: WallClock) -> Lab {
  (start, end) = (whole_day(@first_day, clock).start, whole_day(@last_day, clock).end)
  holidays = Set.of(@holidays)
  var worked = List<Span>(), closed = List<Span>()

  // A night shift from the day before may reach into the first day.
  for day in plus_days(@first_day, -1).through(@last_day) {
    if holidays.has(day) {
      closed.push(whole_day(day, clock))
      continue
    }

    weekday = Weekday.all[day.weekday() - 1]
    for shift in @shifts {
      if shift.days.has(weekday) { worked.push(shift.on(day, clock)) }
    }
  }

  staffed = TimeSet.of(worked).without(TimeSet.of(closed)).union(TimeSet.of(@extra_hours))
  Lab { start, end, staffed, downtime: @downtime }
}
