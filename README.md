# seqwin

Finds when a multi-day lab protocol can begin, so that hands-on steps land in staffed hours and no sample waits too long. For a chosen start it gives a timetable, or the fewest paid extra hours that would rescue it. It's a Stet library, with a small command that drives it.

## Running it

    stet build src/seqwin/main.stet -o tmp/seqwin
    tmp/seqwin windows samples/protocol.json samples/lab.json
    tmp/seqwin timetable samples/protocol.json samples/lab.json 2027-03-23T15:00

The first command lists every window, with both ends included:

    Earliest start        Latest start
    Mon 2027-03-22 08:00  Mon 2027-03-22 14:15
    Tue 2027-03-23 08:00  Tue 2027-03-23 14:15
    ...

The second asks for a start that's outside them:

    This start is unworkable, but 45m of paid extra time would rescue it.

    Extra hours from      To                    Length
    Tue 2027-03-23 17:00  Tue 2027-03-23 17:45  45m

    Step            Needs             Start                 End                   Then wait
    Extract DNA     staff             Tue 2027-03-23 15:00  Tue 2027-03-23 17:00  0m
    Set up capture  staff             Tue 2027-03-23 17:00  Tue 2027-03-23 17:45  0m
    Hybridize       cycler            Tue 2027-03-23 17:45  Wed 2027-03-24 09:45  0m
    ...

    The next start that needs no extra hours is Wed 2027-03-24 08:00.

It exits with 0 if there's a window or the start works, 1 if not, 2 for a mistake in the input, and 3 if its output was lost.

A rescue of 20 steps in a one-year calendar takes a fraction of a second. Its memory grows with the calendar's length, and with the square of the number of steps if an unlimited wait comes before many tight ones. For 100 such steps, it's about 230 MB a year, so keep the calendar to the days that matter.

## The files

[A protocol](samples/protocol.json) lists its `steps` in order. Each runs without a break.

| Field | Meaning |
|-|-|
| `name` | What the timetable calls it |
| `takes` | A length in whole minutes, such as `45m`, `1h30m` or `2d`. A day is 24 real hours |
| `hands_on` | `true` if it must lie wholly within staffed hours |
| `instrument` | Optional. The step never crosses this instrument's downtime |
| `wait` | The `shortest` and `longest` time from its end to the next step. `longest` may be `"unlimited"`. With no `wait`, the next step follows at once. The last step can't have one that's more than `0m` |

[A lab](samples/lab.json) gives its times by the local clock.

| Field | Meaning |
|-|-|
| `time_zone` | An IANA name, such as `Europe/Berlin` |
| `first_day`, `last_day` | The days that the calendar covers. The whole protocol has to fit in them |
| `staff_hours` | Weekly shifts, each with `days`, `from` and `to`. `to` may be `24:00`, or before `from` for a night shift |
| `holidays` | Optional. Dates on which nobody works |
| `extra_hours` | Optional. Hours that are already booked, each with `from` and `to`. They count even on a holiday |
| `downtime` | Every instrument that a step names, with a list of `from` and `to`, which may be empty |

A time is written as `2027-03-22T09:00`. One that the clocks repeat needs its offset, as in `2027-10-31T02:30+01:00`, and one that they skip is refused. An offset has to be the one that the lab's clock has at that time. For a time in UTC, end it with `Z`.

## The library

seqwin.stet has all that a caller can use. The library does no input or output, and counts minutes since 1970 in UTC. To use it in another project, run `stet add DIR lab/seqwin` there, where DIR is this folder.

```stet
import lab/seqwin { Lab, Planner, Span, Step, TimeSet, Wait, find_rescue }

test "one day, staffed from 09:00 to 17:00" {
  lab = Lab { start: 0, end: 1440, staffed: TimeSet.of([Span { start: 540, end: 1020 }]) }
  mix = Step { name: "Mix", minutes: 60, is_hands_on: true, wait: Wait { shortest: 30, longest: 90 } }
  wash = Step { name: "Wash", minutes: 120, is_hands_on: true }
  plan = Planner([mix, wash], lab)

  expect plan.windows().spans == [Span { start: 540, end: 811 }]  // A span leaves out its end.
  expect plan.timetable(600) == [600, 690]
  expect find_rescue(plan, 830) is :rescued(found) and found.minutes == 20
}
```

A `Calendar` builds a Lab from shifts and holidays, a `WallClock` converts local times, and `read_protocol` and `read_lab` read the two files. The command, in src/seqwin/, uses the library as any caller would.

## What's proved, and what's tested

Each proof covers the calls that return. The libraries that come with Stet are taken on trust, for the syntax of JSON, dates and lengths, and for each zone's offsets.

### From the files to minutes

For files that are accepted, these are **proved**:

- The steps are those of the protocol's file, in order, with the lengths, waits, instruments and need for staff that it gives.
- The calendar runs from the midnight that begins `first_day` to the one that ends `last_day`.
- A minute of it is staffed just when it's in booked extra hours, or is in a shift and not on a holiday. Only shifts and holidays from the eve of `first_day` to `last_day` count, and a shift that begins on a holiday doesn't.
- An instrument is down for just the minutes of all its entries.
- Each edge of a shift or a day is the first minute at which the lab's clock shows it, if it ever does. A time that's written with no offset is the only minute at which the clock shows it. One with an offset is a minute at which the clock shows it and has that offset. These are proved for the years 1 to 9997.

Where an edge falls when the clocks skip it, and the reading of a time that ends in `Z`, are only tested.

### From minutes to answers

A timetable is *valid* if it lies inside the calendar, its hands-on steps are wholly staffed, no step crosses its instrument's downtime, and every wait is within its limits (src/protocol.stet). These are **proved**:

- A valid timetable meets no downtime that the file lists, and has no bench work on a holiday outside booked hours.
- The planner refuses steps just when there are none, the last has a wait that allows more than 0m, or one names an instrument that the lab doesn't list.
- The windows have every start that has a valid timetable, and no other.
- The timetable is valid and begins at the chosen start, and no valid one from that start has any step sooner.
- A rescue's timetable begins at the chosen start and keeps every rule but staffing. Its extra hours are exactly the hands-on minutes that have no staff, and its total is their length.
- Once those hours are added to the staffed ones, that timetable is valid and the start is in a window.
- A start is rescued whenever any extra hours could do it, and no shorter booking would.

The proofs stop at the library's answers, which are in minutes.

### Only tested

- That good files are accepted, that bad ones are refused, and what's said about each mistake.
- The command: that it hands the two files and the start to the library, all that it prints, and its exit code. So it's only tested that the extra hours *as printed* can be copied into the lab's file, without their weekdays, to rescue the start.
- That the three functions in seqwin.stet pass their calls straight on to the proved ones.
- That a rescue is the earliest of the cheapest, and which step is named when nothing can rescue a start.
- That calls finish without a panic. Overflow and indexes are checked at run time wherever they aren't proved safe.

Three slow models are compared with the program on drawn cases:

| Model | What it checks |
|-|-|
| src/model.tests | Windows, timetables and rescues, by trying every timetable of a 24-minute lab |
| src/lab_model.tests | Every minute of a lab's file of up to three days, around changes of the clocks that include half an hour, midnight and a skipped day |
| src/seqwin/command_model.tests | The whole output and the exit code of both commands, from such a lab and a protocol of up to three steps |
