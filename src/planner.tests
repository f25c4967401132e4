import ./model { World }
import ./time_set { Span }

fn span(start: Int, end: Int) -> Span { Span { start, end } }

// Two days, staffed from 09:00 to 17:00.
fn two_days() -> Lab {
  Lab { start: 0, end: 2880, staffed: TimeSet.of([span(540, 1020), span(1980, 2460)]) }
}

fn bench(minutes: Int, shortest: Int = 0, longest: Int? = 0) -> Step {
  Step { name: "Bench work", minutes, is_hands_on: true, wait: Wait { shortest, longest } }
}

test "a sample that can't wait overnight has to be finished on the same day" {
  planner = Planner([bench(60, 30, 90), bench(120)], two_days())
  expect planner.windows().spans == [span(540, 811), span(1980, 2251)]
}

test "one minute of a wait's limit opens or closes a window" {
  expect Planner([bench(480, 0, 959), bench(480)], two_days()).windows().spans == []
  expect Planner([bench(480, 0, 960), bench(480)], two_days()).windows().spans == [span(540, 541)]
  expect Planner([bench(480, 961, none), bench(480)], two_days()).windows().spans == []
}

test "a protocol that makes no sense is refused" {
  run = Step { name: "Run", minutes: 5, is_hands_on: false, instrument: "sequenser" }
  expect Planner([], two_days()) fails :no_steps
  expect Planner([bench(5), run], two_days()) fails :unknown_instrument(1)
  expect Planner([bench(5, 0, 10)], two_days()) fails :wait_after_last_step
}

test "the windows are just the starts that have a valid timetable" (world: World) {
  windows = model.minutes_of(Planner(world.protocol(), world.lab()).windows())
  for start in -1..=model.calendar_minutes {
    expect windows.has(start) == not world.valid_timetables(start).is_empty()
  }
}

test "steps follow one another as soon as they may" {
  planner = Planner([bench(60, 30, 90), bench(120)], two_days())
  expect planner.timetable(540) == [540, 630]
  expect planner.timetable(810) == [810, 900]
  expect planner.timetable(811) is none
}

test "an early step is delayed when that's the only way to keep a later one valid" {
  // The run's product keeps for an hour, so the run has to end no sooner than 08:00 on day two.
  run = Step { name: "Run", minutes: 600, is_hands_on: false, wait: Wait { longest: 60 } }
  planner = Planner([bench(30, 0, 480), bench(30, 0, 330), run, bench(30)], two_days())
  expect planner.timetable(540) == [540, 960, 1320, 1980]
}

test "each step is as early as in any valid timetable" (world: World) {
  planner = Planner(world.protocol(), world.lab())
  for start in -1..=model.calendar_minutes {
    valid = world.valid_timetables(start)
    starts = planner.timetable(start) else {
      expect valid.is_empty()
      continue
    }

    expect valid.has(starts)
    for other in valid {
      for at, step_start in starts { expect step_start <= other[at] }
    }
  }
}

test "an instrument may have been down for ever" {
  lab = Lab {
    start: 0,
    end: 1440,
    staffed: TimeSet.of([]),
    downtime: Map.of_pairs([("cycler", TimeSet.of([Span { start: Int.min_value(), end: 600 }]))]),
  }

  run = Step { name: "Run", minutes: 60, is_hands_on: false, instrument: "cycler" }
  expect Planner([run], lab).windows().spans == [Span { start: 600, end: 1381 }]
}
