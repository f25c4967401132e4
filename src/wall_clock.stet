// Converts between what the lab's clock shows and real minutes, which differ when the clocks
// change.
import time { Date, TimeOfDay }
import tzdata
import zone { LocalTime, Zone }
import ./protocol { Minute }

pub const day_minutes = 24 * 60

// Minutes after midnight on the clock's face, from 00:00 to 24:00.
pub type ClockTime = Int where 0 <= it <= day_minutes

pub table TimeError | message: Str {
  malformed         | "must be a date and a time, such as 2027-03-22T09:00"
  skipped           | "doesn't exist, because the clocks go forward over it"
  ambiguous         | "happens twice, because the clocks go back, so add its offset, as +HH:MM or -HH:MM"
  wrong_offset      | "has an offset that the lab's clock doesn't have at that time"
  partial           | "isn't on a whole minute of UTC"
  out_of_range      | "is too near the year 0 or the year 10000"
}

pub type WallClock { zone: Zone }

// Takes an IANA name, such as Europe/Berlin.
pub fn WallClock.in_zone(name: Str) -> WallClock? {
  claim if result is some(clock) { identical(tzdata.load(name), some(clock.zone)) }

  WallClock { zone: try tzdata.load(name) }
}

// Whether the clock shows this time on this date at this minute. It goes by the zone's offset
// alone.
spec fn WallClock.shows(self, minute: Minute, date: Date, clock_time: Int) -> Bool {
  minute * 60 + @zone.offset_at(Moment.from_seconds(minute * 60)).seconds
    == (date.day_number() * day_minutes + clock_time) * 60
}

fn whole_minute(moment: Moment) -> Minute {
  claim if succeeds { result * 60_000_000 == moment.micros() }

  if moment.micros() % 60_000_000 != 0 { fail TimeError.partial }
  moment.seconds() / 60
}

// Reads a local time, which may have the clock's offset, or a time in UTC that ends with Z. It
// never guesses which of two moments was meant.
pub fn WallClock.parse(self, text: Str) -> Minute fails TimeError {
  // A time with no offset is read as the only minute at which the clock shows it.
  claim if succeeds
      and zone.parse_iso8601(text) is some(read)
      and read.offset is none
      and 0 < read.local_time().date.year < 9999 {
    every minute: Minute {
      @zone.shows(Moment.from_seconds(minute * 60), read.local_time()) == (minute == result)
    }
  }

  // Unless it's marked as UTC, a time is read as a minute at which the clock shows it, and has any
  // offset that's written.
  claim if succeeds
      and zone.parse_iso8601(text) is some(read)
      and not text.ends_with("Z")
      and 0 < read.local_time().date.year < 9999 {
    @zone.shows(Moment.from_seconds(result * 60), read.local_time())
      and if read.offset is some(offset) {
        @zone.offset_at(Moment.from_seconds(result * 60)).seconds == offset
      } else {
        true
      }
  }

  // A bare date is refused, since it might mean either end of that day.
  if not text.has(':') { fail TimeError.malformed }
  parsed = zone.parse_iso8601(text) else fail TimeError.malformed
  if parsed.extra_nanos != 0 { fail TimeError.partial }  // A Moment would round some of these away.
  moment = match parsed.moment_in(@zone) {
    :unique(only) => only
    :ambiguous(_, _) => fail TimeError.ambiguous
    :skipped(_, _) => fail TimeError.skipped
  }

  // Another season's offset, or another place's, would move downtime without anyone seeing it.
  if parsed.offset is some(offset)
      and not text.ends_with("Z")
      and offset != @zone.offset_at(moment).seconds {
    fail TimeError.wrong_offset
  }

  whole_minute(moment)
}

// Returns the first minute at which the clock has reached this time on this date. A shift's edge
// has to fall somewhere on every day, and this way shifts that meet on the clock always meet.
pub fn WallClock.first_reaching(self, date: Date, clock_time: ClockTime) -> Minute fails TimeError {
  // If the clock ever shows that time, this is the first minute at which it does.
  claim if succeeds and 0 < date.year < 9998 {
    every minute: Minute {
      if @shows(minute, date, clock_time) { @shows(result, date, clock_time) and result <= minute }
    }
  }

  midnight = LocalTime { date, time: TimeOfDay { hour: 0, minute: 0, second: 0, ms: 0 } }
  shown = midnight.plus(1m * clock_time) else fail TimeError.out_of_range
  whole_minute(match @zone.to_moment(shown) {
    :unique(moment) | :ambiguous(moment, _) => moment
    :skipped(earlier, _) => @zone.next_change(earlier) else panic("a skip is a change of offset")
  })
}

// Writes a time such as "Mon 2027-03-22 09:00", with its offset if the clock shows it twice.
pub fn WallClock.show(self, minute: Minute) -> Text {
  moment = Moment.from_seconds(minute * 60)
  is_repeated = @zone.to_moment(@zone.to_local(moment)) is :ambiguous(_, _)
  @zone.format(if is_repeated { "%a %F %H:%M%:z" } else { "%a %F %H:%M" }, moment)
}
