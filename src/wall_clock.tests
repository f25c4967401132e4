import ./lab_model { Place }

// In 2027, Berlin's clocks go forward at 02:00 on 28 March, and back at 03:00 on 31 October.
fn berlin() -> WallClock {
  WallClock.in_zone("Europe/Berlin") else panic("no such zone")
}

fn date(text: Str) -> Date { Date.parse(text) else panic("not a date") }

test "minutes are real ones across a change of the clocks" {
  clock = berlin()
  expect clock.parse("1970-01-01T01:05") == 5
  expect clock.parse("2027-03-28T09:00") - clock.parse("2027-03-27 09:00") == 23 * 60
  expect clock.parse("2027-10-31T09:00") - clock.parse("2027-10-30T09:00") == 25 * 60
  expect clock.parse("2027-10-31T02:30+01:00") - clock.parse("2027-10-31T02:30+02:00") == 60
}

test "a time that isn't one exact minute is refused" {
  clock = berlin()
  expect clock.parse("2027-03-28T02:30") fails :skipped
  expect clock.parse("2027-10-31T02:30") fails :ambiguous
  expect clock.parse(each("2027-03-22T09:00:30", "2027-03-22T09:00:00.0000001")) fails :partial
  expect clock.parse(each("2027-03-22", "09:00", "2027-02-29T09:00", "")) fails :malformed
  expect WallClock.in_zone("Europe/Atlantis") is none
}

test "a shift's edge falls where the clock first reaches it" {
  clock = berlin()
  expect clock.first_reaching(date("2027-03-28"), 150) == clock.parse("2027-03-28T03:00")
  expect clock.first_reaching(date("2027-03-28"), 120) == clock.parse("2027-03-28T03:00")
  expect clock.first_reaching(date("2027-10-31"), 150) == clock.parse("2027-10-31T02:30+02:00")
  expect clock.first_reaching(date("2027-10-31"), 1440) == clock.parse("2027-11-01T00:00")
  expect clock.first_reaching(date("9999-12-31"), 1440) fails :out_of_range
}

test "a time that's shown reads back as the same minute" {
  clock = berlin()
  expect clock.show(clock.parse("2027-03-22T09:00")) == "Mon 2027-03-22 09:00"
  midnight = clock.parse(each("2027-03-28T00:00", "2027-10-31T00:00"))
  for minute in midnight..midnight + 300 { expect clock.parse(clock.show(minute)[4..]) == minute }
}

test "a time is read in UTC or with the clock's own offset, and with no other" {
  place = each(Place.all)
  clock = WallClock.in_zone(place.zone) else panic("no such zone")
  for minute in 0..2 * day_minutes by 15 {
    expect clock.parse("{place.write_face(minute, 0)}Z") == place.since_1970(minute)
    for offset in -12 * 60..=14 * 60 by 15 {
      text = place.write_face(minute, offset) + lab_model.write_offset(offset)
      if offset == place.offset_at(minute) {
        expect clock.parse(text) == place.since_1970(minute)
      } else {
        expect clock.parse(text) fails _
      }
    }
  }
}

test "in every zone, an edge that the clocks skip falls as they jump" {
  (first, last) = (Moment.from_seconds(4 * 366 * 86_400), Moment.from_seconds(70 * 366 * 86_400))
  var jumps = 0
  for name in tzdata.names() {
    clock = WallClock.in_zone(name) else panic("no such zone")
    var moment = first
    while clock.zone.next_change(moment) is some(change) and change < last {
      (before, after) = (clock.zone.offset_at(moment), clock.zone.offset_at(change))
      moment = change
      if after.seconds <= before.seconds { continue }

      // These are the first and the last minute that the clock's face leaves out.
      jump = change.seconds() / 60
      for face in [jump + before.seconds / 60, jump + after.seconds / 60 - 1] {
        day = date("1970-01-01").plus_days(face / day_minutes) else panic("not a date")
        expect clock.first_reaching(day, face % day_minutes) == jump
      }

      jumps += 1
    }
  }

  expect jumps > 10_000
}
