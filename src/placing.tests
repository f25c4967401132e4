import ./protocol { Wait }

fn span(start: Int, end: Int) -> Span { Span { start, end } }

fn small_lab() -> Lab {
  Lab {
    start: 0,
    end: 100,
    staffed: TimeSet.of([span(10, 20), span(20, 40), span(60, 69), span(85, 200)]),
    downtime: Map.of_pairs([("cycler", TimeSet.of([span(25, 26)]))]),
  }
}

test "bench work can span two shifts that meet, and can end as the staff leave" {
  step = Step { name: "Mix", minutes: 10, is_hands_on: true }
  expect usable_starts(small_lab(), step).spans == [span(10, 31), span(85, 91)]
}

test "a run can end as downtime begins, or begin as it ends, and needs no staff" {
  step = Step { name: "PCR", minutes: 10, is_hands_on: false, instrument: "cycler" }
  expect usable_starts(small_lab(), step).spans == [span(0, 16), span(26, 91)]
}

test "bench work at an instrument needs both" {
  step = Step { name: "Load", minutes: 10, is_hands_on: true, instrument: "cycler" }
  expect usable_starts(small_lab(), step).spans == [span(10, 16), span(26, 31), span(85, 91)]
  expect open_starts(small_lab(), step).spans == [span(0, 16), span(26, 91)]
}

test "a step that's longer than the calendar goes nowhere" {
  step = Step { name: "Grow", minutes: 101, is_hands_on: false }
  expect usable_starts(small_lab(), step).spans == []
}

test "a stride is the step and its wait" {
  step = Step {
    name: "Mix",
    minutes: 10,
    is_hands_on: true,
    wait: Wait { shortest: 2, longest: 5 },
  }

  expect stride(small_lab(), step) == (12, 15)
}
