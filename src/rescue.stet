// Finds the fewest paid extra minutes that make a start workable. It goes forward through the
// steps, and keeps for each the least that has to be paid to start it at each minute.
import ./curve { Curve, is_at_most, is_best_before, sum_of }
import ./placing
import ./planner { Planner }
import ./protocol { Lab, Minute, Step, is_possible, is_valid, paid_minutes }
import ./time_set { Span, TimeSet, covers }

part proofs/rescue

// A timetable, the extra hours that it needs, and their total.
pub data Rescue { starts: List<Int>, extra_hours: TimeSet, minutes: Int }

// `blocked` has the first step that downtime or the calendar's ends leave no room for.
pub type Outcome = rescued(Rescue) | blocked(step: Size)

// A start that's already workable is rescued with no extra hours. Of the cheapest timetables, this
// returns the earliest.
pub fn find(planner: Planner, start: Minute) -> Outcome {
  spec steps = planner.steps
  spec lab = planner.lab

  // The timetable avoids downtime and keeps every wait, and its extra hours are just the minutes of
  // bench work that have no staff.
  claim if result is :rescued(rescue) {
    is_possible(steps, lab, rescue.starts)
      and rescue.starts[0] == start
      and rescue.minutes == paid_minutes(steps, lab, rescue.starts, steps.size)
      and is_exact_cover(steps, lab, rescue.starts, rescue.extra_hours)
  }

  // The stated total is the length of the extra hours.
  claim if result is :rescued(rescue) { rescue.minutes == rescue.extra_hours.length() }

  // If any hours could rescue this start, it's rescued, and at no greater cost.
  claim every other: List<Int> {
    if is_possible(steps, lab, other) and other[0] == start {
      result is :rescued(rescue) and rescue.minutes <= paid_minutes(steps, lab, other, steps.size)
    }
  }

  totals = cheapest_totals(planner.steps, planner.lab, start)
  prove every other: List<Int> {
    if is_possible(steps, lab, other) and other[0] == start {
      every i in 0..steps.size {
        is_at_most(totals[i].at(other[i]), paid_minutes(steps, lab, other, i + 1))
      }
    }
  } by {
    totals_are_lower_bounds(steps, lab, totals, other)
  }

  (last_start, minutes) = totals[totals.size - 1].cheapest_in(planner.lab.period())
    else return :blocked(
      totals.find_where(total => total.is_empty()) else panic("a step has no room")
    )

  starts = trace_back(planner.steps, planner.lab, start, totals, last_start)
  hours = extra_hours(planner.steps, planner.lab, starts)
  proof length_is_paid_minutes(steps, lab, starts, hours)
  :rescued(Rescue { starts, extra_hours: hours, minutes })
}

// `booked` is the same lab, but with staff for these hours too.
pub spec fn is_booking(lab: Lab, hours: TimeSet, booked: Lab) -> Bool {
  booked.start == lab.start
    and booked.end == lab.end
    and identical(booked.downtime, lab.downtime)
    and every minute: Int {
      booked.staffed.has(minute) == (lab.staffed.has(minute) or hours.has(minute))
    }
}

// Once a rescue's extra hours are booked, its timetable is valid and its start is in a window.
pub proof fn booking_makes_workable(planner: Planner, start: Minute, booked: Planner) {
  require booked.steps == planner.steps
  claim if find(planner, start) returns :rescued(rescue)
      and is_booking(planner.lab, rescue.extra_hours, booked.lab) {
    is_valid(booked.steps, booked.lab, rescue.starts) and booked.windows().has(start)
  }
}

// If booking any hours gives this start a timetable, it has a rescue that's no longer than they
// are.
pub proof fn no_shorter_booking_works(
  planner: Planner,
  start: Minute,
  hours: TimeSet,
  booked: Planner,
) {
  require booked.steps == planner.steps and is_booking(planner.lab, hours, booked.lab)
  claim if booked.timetable(start) is not none and find(planner, start) returns outcome {
    outcome is :rescued(rescue) and rescue.extra_hours.length() <= hours.length()
  }

  if booked.timetable(start) is some(starts) {
    prove is_possible(planner.steps, planner.lab, starts)
    booking_has_paid_minutes(
      planner.steps, planner.lab, starts, hours, booked.lab, starts.size, planner.lab.end,
    )
    time_set.length_counts_minutes(hours, planner.lab.start, planner.lab.end)
  }
}

// What the step itself costs at this start, or none if no pay could put it there.
spec fn price(lab: Lab, step: Step, start: Int) -> Int? {
  if lab.is_open_for(step, start) { lab.unstaffed_minutes(step, start) } else { none }
}

fn prices(lab: Lab, step: Step) -> Curve {
  claim every start: Int { result.at(start) == price(lab, step, start) }

  open = Curve.free(placing.open_starts(lab, step))
  if not step.is_hands_on { return open }
  open.plus(Curve.shortfall(lab.staffed, lab.period(), step.minutes))
}

// `total` has the least that the steps so far can cost, for each start of `step`, given the same
// for the step before it.
spec fn follows(lab: Lab, before: Step, earlier: Curve, step: Step, total: Curve) -> Bool {
  (every start: Int {
    every previous: Int {
      if lab.is_open_for(before, previous)
          and before.keeps_wait(previous, start)
          and sum_of(earlier.at(previous), price(lab, step, start)) is some(cost) {
        is_at_most(total.at(start), cost)
      }
    }
  })
    and every start: Int {
      if total.at(start) is some(cost) {
        any previous: Int {
          before.keeps_wait(previous, start)
            and sum_of(earlier.at(previous), price(lab, step, start)) == cost
        }
      }
    }
}

spec fn is_all_open(lab: Lab, step: Step, total: Curve) -> Bool {
  every start: Int {
    if total.at(start) is not none { lab.is_open_for(step, start) }
  }
}

fn next_total(lab: Lab, before: Step, earlier: Curve, step: Step) -> Curve {
  proved require is_all_open(lab, before, earlier)
  claim is_all_open(lab, step, result) and follows(lab, before, earlier, step, result)

  (least, most) = placing.stride(lab, before)
  earlier.best_before(least, most).plus(prices(lab, step))
}

spec fn are_totals(steps: [Step], lab: Lab, start: Int, totals: [Curve]) -> Bool {
  0 < totals.size <= steps.size
    and (every minute: Int {
      totals[0].at(minute) == if minute == start { price(lab, steps[0], start) } else { none }
    })
    and (every i in 0..totals.size { is_all_open(lab, steps[i], totals[i]) })
    and every i in 1..totals.size {
      follows(lab, steps[i - 1], totals[i - 1], steps[i], totals[i])
    }
}

// Returns a curve for each step, with the least that it and the earlier steps cost at each start.
fn cheapest_totals(steps: [Step], lab: Lab, start: Int) -> List<Curve> {
  proved require steps.size > 0
  claim result.size == steps.size and are_totals(steps, lab, start, result)

  chosen = Curve.free(TimeSet.of([Span { start, end: start + 1 }]))
  var totals: List<Curve> = [chosen.plus(prices(lab, steps[0]))]
  for at in 1..steps.size {
    invariant totals.size == at and are_totals(steps, lab, start, totals)

    totals.push(next_total(lab, steps[at - 1], totals[at - 1], steps[at]))
  }

  totals
}

proof fn totals_are_lower_bounds(steps: [Step], lab: Lab, totals: [Curve], other: [Int]) {
  require is_possible(steps, lab, other) and totals.size == steps.size and steps.size > 0
  require are_totals(steps, lab, other[0], totals)
  claim every i in 0..steps.size {
    is_at_most(totals[i].at(other[i]), paid_minutes(steps, lab, other, i + 1))
  }
}

// Returns the start of the step before, on a cheapest way to this start of `step`.
fn cheapest_before(
  lab: Lab,
  before: Step,
  earlier: Curve,
  step: Step,
  total: Curve,
  start: Int,
) -> Int {
  proved require is_all_open(lab, before, earlier) and follows(lab, before, earlier, step, total)
  proved require total.at(start) is not none and lab.is_open_for(step, start)
  claim before.keeps_wait(result, start) and earlier.at(result) is not none
  claim total.at(start) == sum_of(earlier.at(result), price(lab, step, start))

  (least, most) = placing.stride(lab, before)
  found = earlier.cheapest_in(Span { start: start - most, end: start - least + 1 })
  prove found is not none  // So the panic below can't happen.
  (found else panic("a total comes from an earlier one")).0
}

// Returns a cheapest timetable that has the last step at `last_start`.
fn trace_back(steps: [Step], lab: Lab, start: Int, totals: [Curve], last_start: Int) -> List<Int> {
  proved require totals.size == steps.size and are_totals(steps, lab, start, totals)
  proved require totals[steps.size - 1].at(last_start) is not none
  claim is_possible(steps, lab, result) and result[0] == start
  claim totals[steps.size - 1].at(last_start) == paid_minutes(steps, lab, result, steps.size)

  var starts = List.filled(steps.size, last_start)
  for at in reverse 1..steps.size {
    invariant starts.size == steps.size and starts[steps.size - 1] == last_start
    invariant every i in at - 1..steps.size { totals[i].at(starts[i]) is not none }
    invariant every i in at..steps.size {
      totals[i].at(starts[i])
        == sum_of(totals[i - 1].at(starts[i - 1]), price(lab, steps[i], starts[i]))
    }

    starts[at - 1] =
      cheapest_before(lab, steps[at - 1], totals[at - 1], steps[at], totals[at], starts[at])
  }

  prove every i in 0..steps.size {
    totals[i].at(starts[i]) == paid_minutes(steps, lab, starts, i + 1)
  }

  starts
}

pub spec fn is_exact_cover(steps: [Step], lab: Lab, starts: [Int], extra_hours: TimeSet) -> Bool {
  require starts.size == steps.size

  every minute: Int {
    extra_hours.has(minute)
      == (not lab.staffed.has(minute) and any i in 0..steps.size {
        steps[i].is_hands_on and starts[i] <= minute < starts[i] + steps[i].minutes
      })
  }
}

fn extra_hours(steps: [Step], lab: Lab, starts: [Int]) -> TimeSet {
  proved require starts.size == steps.size
  claim is_exact_cover(steps, lab, starts, result)

  var bench_work = List<Span>()
  for at, step in steps {
    invariant every minute: Int {
      covers(bench_work, minute) == any i in 0..at {
        steps[i].is_hands_on and starts[i] <= minute < starts[i] + steps[i].minutes
      }
    }

    if step.is_hands_on {
      bench_work.push(Span { start: starts[at], end: starts[at] + step.minutes })
    }
  }

  TimeSet.of(bench_work).without(lab.staffed)
}
