fn berlin() -> WallClock {
  WallClock.in_zone("Europe/Berlin") else panic("no such zone")
}

fn date(text: Str) -> Date { Date.parse(text) else panic("not a date") }

// Friday to Monday, over the night on which Berlin's clocks go forward.
fn long_weekend(shifts: List<Shift>, holidays: List<Date> = []) -> Calendar {
  Calendar { first_day: date("2027-03-26"), last_day: date("2027-03-29"), shifts, holidays }
}

fn hours(calendar: Calendar) -> List<Text> {
  clock = berlin()
  calendar.lab(clock).staffed.spans
    .map(span => "{clock.show(span.start)} to {clock.show(span.end)}")
}

test "shifts keep their clock times, and those that meet or overlap are one stretch" {
  calendar = long_weekend([
    Shift { days: [:fri, :mon], from: 540, to: 720 },
    Shift { days: [:mon], from: 720, to: 900 },
    Shift { days: [:mon], from: 840, to: 1440 },
  ])
  expect calendar.lab(berlin()).period().length() == 4 * 1440 - 60
  expect hours(calendar) == [
    "Fri 2027-03-26 09:00 to Fri 2027-03-26 12:00",
    "Mon 2027-03-29 09:00 to Tue 2027-03-30 00:00",
  ]
}

test "a night shift reaches into the first day, and is cut off by a holiday" {
  nights = Shift { days: [:thu, :sat, :sun], from: 1320, to: 360 }
  expect hours(long_weekend([nights], [date("2027-03-28")])) == [
    "Thu 2027-03-25 22:00 to Fri 2027-03-26 06:00",
    "Sat 2027-03-27 22:00 to Sun 2027-03-28 00:00",
  ]
}

test "booked extra hours count on a holiday" {
  var calendar = long_weekend([Shift { days: [:fri], from: 540, to: 1020 }], [date("2027-03-26")])
  start = berlin().parse("2027-03-26T10:00")
  calendar.extra_hours.push(Span { start, end: start + 45 })
  expect hours(calendar) == ["Fri 2027-03-26 10:00 to Fri 2027-03-26 10:45"]
}

// Saturday to Monday, over the night on which Berlin's clocks go back.
fn autumn_weekend(shifts: List<Shift>, holidays: List<Date> = []) -> Calendar {
  Calendar { first_day: date("2027-10-30"), last_day: date("2027-11-01"), shifts, holidays }
}

test "a shift that spans a change of the clocks ends when the clock says so" {
  night = Shift { days: [:sat], from: 1320, to: 360 }
  expect hours(long_weekend([night])) == ["Sat 2027-03-27 22:00 to Sun 2027-03-28 06:00"]
  expect hours(autumn_weekend([night])) == ["Sat 2027-10-30 22:00 to Sun 2027-10-31 06:00"]

  early = Shift { days: [:sun], from: 60, to: 510 }
  expect hours(long_weekend([early])) == ["Sun 2027-03-28 01:00 to Sun 2027-03-28 08:30"]
  expect hours(autumn_weekend([early])) == ["Sun 2027-10-31 01:00 to Sun 2027-10-31 08:30"]
}

test "a holiday of 23 or 25 hours ends at midnight" {
  all_day = Shift { days: [:sat, :sun, :mon], from: 0, to: 1440 }
  expect hours(long_weekend([all_day], [date("2027-03-28")])) == [
    "Sat 2027-03-27 00:00 to Sun 2027-03-28 00:00",
    "Mon 2027-03-29 00:00 to Tue 2027-03-30 00:00",
  ]

  // No shift begins on a holiday, so only one from the eve could reach its 25th hour.
  long_night = Shift { days: [:sat], from: 1430, to: 1420 }
  expect hours(autumn_weekend([long_night], [date("2027-10-31")]))
    == ["Sat 2027-10-30 23:50 to Sun 2027-10-31 00:00"]
}

type Hour = Int where 0 <= it <= 23
type DayOffset = Int where -1 <= it <= 7
type Rota = List<(Weekday, Hour, Hour)> where it.size <= 6

test "a minute is staffed just when the rota and the holidays say so" (
  rota: Rota,
  days_off: List<DayOffset>,
) {
  clock = WallClock.in_zone("UTC") else panic("no such zone")
  monday = date("1970-01-05")
  lab = Calendar {
    first_day: monday,
    last_day: date("1970-01-11"),
    shifts: rota.map(((day, from, to)) => Shift { days: [day], from: from * 60, to: to * 60 }),
    holidays: days_off.filter_map(offset => monday.plus_days(offset)),
  }.lab(clock)

  for day in 0..7 {
    for hour in 0..24 {
      is_worked = rota.any(((weekday, from, to)) => {
        from_today = Int(weekday) == day and from <= hour and (hour < to or to < from)
        from_last_night = Int(weekday) == (day + 6) % 7 and hour < to < from
        from_today or (from_last_night and not days_off.has(day - 1))
      })

      minute = ((4 + day) * 24 + hour) * 60
      expect (lab.staffed.first_from(minute) == minute) == (is_worked and not days_off.has(day))
    }
  }
}
