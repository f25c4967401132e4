import ./model { World }
import ./protocol { Wait }

fn span(start: Int, end: Int) -> Span { Span { start, end } }

// Two days, staffed from 09:00 to 17:00. The sequencer is down for the second morning.
fn two_days() -> Lab {
  Lab {
    start: 0,
    end: 2880,
    staffed: TimeSet.of([span(540, 1020), span(1980, 2460)]),
    downtime: Map.of_pairs([("sequencer", TimeSet.of([span(1440, 2160)]))]),
  }
}

fn bench(minutes: Int, shortest: Int = 0, longest: Int? = 0) -> Step {
  Step { name: "Bench work", minutes, is_hands_on: true, wait: Wait { shortest, longest } }
}

test "only the part of a step that has no staff is paid for" {
  expect find(Planner([bench(60, 30, 90), bench(120)], two_days()), 830) == :rescued(Rescue {
    starts: [830, 920],
    extra_hours: TimeSet.of([span(1020, 1040)]),
    minutes: 20,
  })
}

test "coming in early is chosen when it's cheaper than staying late" {
  :rescued(rescue) = find(Planner([bench(60, 0, 950), bench(120)], two_days()), 960) else {
    panic("not rescued")
  }

  expect rescue.starts == [960, 1970] and rescue.extra_hours.spans == [span(1970, 1980)]
}

test "no pay gets a run through downtime, or past the ends of the calendar" {
  run = Step { name: "Run", minutes: 600, is_hands_on: false, instrument: "sequencer" }
  planner = Planner([bench(60, 0, 60), run], two_days())
  expect find(planner, 781) == :blocked(1)
  expect find(planner, 2221) == :blocked(1)
  expect find(planner, -1) == :blocked(0)
  expect find(planner, 780) is :rescued(Rescue { minutes: 0, .. })
}

test "a rescue is the earliest of the cheapest timetables" (world: World) {
  planner = Planner(world.protocol(), world.lab())
  for start in -1..=model.calendar_minutes {
    possible = world.completions([start])
    cheapest = possible.min_by(starts => (world.unstaffed_minutes(starts).size, starts))
    match find(planner, start) {
      :rescued(rescue) => {
        expect rescue.starts == cheapest
        expect model.minutes_of(rescue.extra_hours) == world.unstaffed_minutes(rescue.starts)
        expect rescue.minutes == model.minutes_of(rescue.extra_hours).size
      }
      :blocked(step) => {
        expect possible.is_empty()
        expect World { ..world, steps: copy world.steps[..step + 1] }.completions([start])
          .is_empty()
        if step > 0 {
          expect World { ..world, steps: copy world.steps[..step] }.completions([start]).size > 0
        }
      }
    }
  }
}

test "once the extra hours are booked, the planner gives the same timetable" (
  world: World,
  start: model.Tick,
) {
  lab = world.lab()
  :rescued(rescue) = find(Planner(world.protocol(), lab), start) else return
  booked = Lab { ..lab, staffed: lab.staffed.union(rescue.extra_hours) }
  expect Planner(world.protocol(), booked).timetable(start) == rescue.starts
}

// An answer has to come, wherever in their types the spans, the calendar and the lengths are.
test "nothing outside the calendar changes an answer" (
  drawn: List<Step>,
  ends: (Minute, Minute),
  staffed: List<Span>,
  down: List<Span>,
  start: Minute,
) {
  period = span(min(ends.0, ends.1), max(ends.0, ends.1))
  var steps = drawn.map(step => Step { ..step, instrument: step.instrument.map(_ => "cycler") })
  steps.push(Step { name: "Run", minutes: 2, is_hands_on: true, instrument: "cycler" })
  outside = TimeSet.of([span(Int.min_value(), period.start), span(period.end, Int.max_value())])
  (staff, downtime) = (TimeSet.of(staffed), TimeSet.of(down))
  bare = Planner(steps, cycler_lab(period, staff.without(outside), downtime.without(outside)))
  full = Planner(steps, cycler_lab(period, staff.union(outside), downtime.union(outside)))

  expect full.windows() == bare.windows()
  for minute in [start, period.start] {
    expect full.timetable(minute) == bare.timetable(minute)
    expect find(full, minute) == find(bare, minute)
  }
}

fn cycler_lab(period: Span, staffed: TimeSet, down: TimeSet) -> Lab {
  Lab { start: period.start, end: period.end, staffed, downtime: Map.of_pairs([("cycler", down)]) }
}
