// Finds when a protocol can start. It works back from the last step, and keeps for each step the
// starts from which all the rest can still be done.
import ./placing
import ./protocol { Lab, Step, Wait, is_valid }
import ./time_set { TimeSet }

pub type ProtocolError =
  | no_steps
  | unknown_instrument(step: Size)  // A misspelled name would otherwise escape all downtime.
  | wait_after_last_step            // No step follows, so its limits would mean nothing.

pub type Planner { pub readonly steps: List<Step>, pub readonly lab: Lab, viable: List<TimeSet> }
  claim @viable.size == @steps.size and @steps.size > 0
  claim every i in 0..@steps.size { is_viable_set(@steps, @lab, @viable, i) }

// `viable[i]` has just the starts at which step i can be done, and from which the next step can
// reach one of its own viable starts.
spec fn is_viable_set(steps: [Step], lab: Lab, viable: [TimeSet], i: Int) -> Bool {
  require 0 <= i < steps.size and viable.size == steps.size

  every start: Int {
    viable[i].has(start)
      == (lab.is_open_for(steps[i], start)
        and lab.is_staffed_for(steps[i], start)
        and (i == steps.size - 1 or leads_into(steps[i], start, viable[i + 1])))
  }
}

spec fn leads_into(step: Step, start: Int, next_starts: TimeSet) -> Bool {
  any next: Int { next_starts.has(next) and step.keeps_wait(start, next) }
}

fn check(steps: [Step], lab: Lab) {
  claim if succeeds { steps.size > 0 }

  last = steps.last() else fail ProtocolError.no_steps
  if last.wait != (Wait {}) { fail ProtocolError.wait_after_last_step }
  for at, step in steps {
    if step.instrument is some(name) and not lab.downtime.has(name) {
      fail ProtocolError.unknown_instrument(at)
    }
  }
}

// Returns the starts of a step that let the next one begin at one of `next_starts`.
fn starts_before(lab: Lab, step: Step, next_starts: TimeSet) -> TimeSet {
  proved require every next: Int {
    if next_starts.has(next) { lab.start <= next < lab.end }
  }

  claim every start: Int {
    result.has(start)
      == (lab.is_open_for(step, start)
        and lab.is_staffed_for(step, start)
        and leads_into(step, start, next_starts))
  }

  (least, most) = placing.stride(lab, step)
  placing.usable_starts(lab, step).intersection(next_starts.leading_up(least, most))
}

pub fn Planner.new(take steps: List<Step>, take lab: Lab) -> Planner fails ProtocolError {
  claim if succeeds { result.steps == steps and identical(result.lab, lab) }

  // An instrument that the lab doesn't list is never let through, and a sound protocol always is.
  claim succeeds
    == (steps.size > 0
      and steps[steps.size - 1].wait == (Wait { shortest: 0, longest: 0 })
      and every step in steps {
        if step.instrument is some(name) { lab.downtime.has(name) }
      })

  check(steps, lab)
  last = steps.size - 1
  var viable = List.filled(steps.size, TimeSet.of([]))
  viable[last] = placing.usable_starts(lab, steps[last])
  for at in reverse 0..last {
    invariant every i in at..steps.size { is_viable_set(steps, lab, viable, i) }

    viable[at] = starts_before(lab, steps[at], viable[at + 1])
  }

  Planner { steps, lab, viable }
}

// Returns every minute at which the protocol can start and still finish. Each span is one window.
pub fn Planner.windows(self) -> TimeSet {
  // No start that has a valid timetable is left out.
  claim every starts: List<Int> {
    if is_valid(@steps, @lab, starts) { result.has(starts[0]) }
  }

  prove every starts: List<Int> {
    if is_valid(@steps, @lab, starts) { @viable[0].has(starts[0]) }
  } by {
    valid_starts_are_viable(self, starts, 0)
  }

  @viable[0]
}

// Returns the minute at which each step starts, or none if the protocol can't be finished from
// here.
pub fn Planner.timetable(self, start: Int) -> List<Int>? {
  // Every start in a window has a timetable, and no other start does.
  claim (result is not none) == @windows().has(start)
  claim if result is some(starts) { is_valid(@steps, @lab, starts) and starts[0] == start }

  // No valid timetable from this start has any step sooner.
  claim if result is some(starts) {
    every other: List<Int> {
      if is_valid(@steps, @lab, other) and other[0] == start { is_never_later(starts, other) }
    }
  }

  if @viable[0].first_from(start) != start { return none }
  prove every other: List<Int> {
    if is_valid(@steps, @lab, other) {
      every i in 0..other.size { @viable[i].has(other[i]) }
    }
  }

  var starts: List<Int> = [start]
  for at in 1..@steps.size {
    invariant starts.size == at and starts[0] == start
    invariant every i in 0..at { @viable[i].has(starts[i]) }
    invariant every i in 1..at { @steps[i - 1].keeps_wait(starts[i - 1], starts[i]) }

    // Another timetable is ready no sooner and uses only viable starts, so it never gets ahead.
    invariant every other: List<Int> {
      if is_valid(@steps, @lab, other) and other[0] == start { is_never_later(starts, other) }
    }

    // Passing over the starts that aren't viable is what delays a step for a later one's sake.
    before = @steps[at - 1]
    ready = starts[at - 1] + before.minutes + before.wait.shortest
    next = @viable[at].first_from(ready)
    prove next is not none  // So the panic below can't happen.
    starts.push(next else panic("a viable start leads to another"))
  }

  starts
}

spec fn is_never_later(starts: [Int], other: [Int]) -> Bool {
  starts.size <= other.size and every i in 0..starts.size { starts[i] <= other[i] }
}

proof fn valid_starts_are_viable(planner: Planner, starts: [Int], at: Int) {
  require is_valid(planner.steps, planner.lab, starts) and 0 <= at < starts.size
  claim planner.viable[at].has(starts[at])
  decreases starts.size - at

  if at + 1 < starts.size { valid_starts_are_viable(planner, starts, at + 1) }
}
