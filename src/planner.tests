import ./model { World }
import ./time_set { Span }

fn span(start: Int, end: Int) -> Span { Span { start, end } }

// Two days, staffed from 09:00 to 17:00.
fn two_days() -> Lab {
  Lab { start: 0, end: 2880, staffed: TimeSet.of([span(540, 1020), span(1980, 2460)]) }
}

fn bench(minutes: Int, shortest: Int = 0, longest: Int? = 0) -> Step {
  Step { name: "Bench work", minutes, is_hands_on: true, wait: Wait { shortest, longest } }
}

test "a sample that can't wait overnight has to be finished on the same day" {
  planner = Planner([bench(60, 30, 90), bench(120)], two_days())
  expect planner.windows().spans == [span(540, 811), span(1980, 2251)]
}

test "one minute of a wait's limit opens or closes a window" {
  expect Planner([bench(480, 0, 959), bench(480)], two_days()).windows().spans == []
  expect Planner([bench(480, 0, 960), bench(480)], two_days()).windows().spans == [span(540, 541)]
  expect Planner([bench(480, 961, none), bench(480)], two_days()).windows().spans == []
}

test "a protocol that makes no sense is refused" {
  run = Step { name: "Run", minutes: 5, is_hands_on: false, instrument: "sequenser" }
  expect Planner([], two_days()) fails :no_steps
  expect Planner([bench(5), run], two_days()) fails :unknown_instrument(1)
  expect Planner([bench(5, 0, 10)], two_days()) fails :wait_after_last_step
}

test "the windows are just the starts that have a valid timetable" (world: World) {
  windows = model.minutes_of(Planner(world.protocol(), world.lab()).windows())
  for start in -1..=model.calendar_minutes {
    expect windows.has(start) == not world.valid_timetables(start).is_empty()
  }
}
