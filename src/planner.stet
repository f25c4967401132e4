// Finds when a protocol can start. It works back from the last step, and keeps for each step the
// starts from which all the rest can still be done.
import ./placing
import ./protocol { Lab, Step, Wait, is_valid }
import ./time_set { TimeSet }

pub type ProtocolError =
  | no_steps
  | unknown_instrument(step: Size)  // A misspelled name would otherwise escape all downtime.
  | wait_after_last_step            // No step follows, so its limits would mean nothing.

pub type Planner { pub readonly steps: List<Step>, pub readonly lab: Lab, viable: List<TimeSet> }
  claim @viable.size == @steps.size and @steps.size > 0
  claim every i in 0..@steps.size { is_viable_set(@steps, @lab, @viable, i) }

// `viable[i]` has just the starts at which step i can be done, and from which the next step can
// reach one of its own viable starts.
spec fn is_viable_set(steps: [Step], lab: Lab, viable: [TimeSet], i: Int) -> Bool {
  require 0 <= i < steps.size and viable.size == steps.size

  every start: Int {
    viable[i].has(start)
      == (lab.is_open_for(steps[i], start)
        and lab.is_staffed_for(steps[i], start)
        and (i == steps.size - 1 or leads_into(steps[i], start, viable[i + 1])))
  }
}

spec fn leads_into(step: Step, start: Int, next_starts: TimeSet) -> Bool {
  any next: Int { next_starts.has(next) and step.keeps_wait(start, next) }
}

fn check(steps: [Step], lab: Lab) {
  claim if succeeds { steps.size > 0 }

  last = steps.last() else fail ProtocolError.no_steps
  if last.wait != (Wait {}) { fail ProtocolError.wait_after_last_step }
  for at, step in steps {
    if step.instrument is some(name) and not lab.downtime.has(name) {
      fail ProtocolError.unknown_instrument(at)
    }
  }
}

// Returns the starts of a step that let the next one begin at one of `next_starts`.
fn starts_before(lab: Lab, step: Step, next_starts: TimeSet) -> TimeSet {
  proved require every next: Int {
    if next_starts.has(next) { lab.start <= next < lab.end }
  }

  claim every start: Int {
    result.has(start)
      == (lab.is_open_for(step, start)
        and lab.is_staffed_for(step, start)
        and leads_into(step, start, next_starts))
  }

  (least, most) = placing.stride(lab, step)
  placing.usable_starts(lab, step).intersection(next_starts.leading_up(least, most))
}

pub fn Planner.new(take steps: List<Step>, take lab: Lab) -> Planner {
  claim if succeeds { result.steps == steps and identical(result.lab, lab) }

  check(steps, lab)
  last = steps.size - 1
  var viable = List.filled(steps.size, TimeSet.of([]))
  viable[last] = placing.usable_starts(lab, steps[last])
  for at in reverse 0..last {
    invariant viable.size == steps.size
    invariant every i in at..steps.size { is_viable_set(steps, lab, viable, i) }

    viable[at] = starts_before(lab, steps[at], viable[at + 1])
  }

  Planner { steps, lab, viable }
}

// Returns every minute at which the protocol can start and still finish. Each span is one window.
pub fn Planner.windows(self) -> TimeSet {
  // No start that has a valid timetable is left out.
  claim every starts: List<Int> {
    if is_valid(@steps, @lab, starts) { result.has(starts[0]) }
  }

  prove every starts: List<Int> {
    if is_valid(@steps, @lab, starts) { @viable[0].has(starts[0]) }
  } by {
    valid_starts_are_viable(self, starts, 0)
  }

  @viable[0]
}

proof fn valid_starts_are_viable(planner: Planner, starts: [Int], at: Int) {
  require is_valid(planner.steps, planner.lab, starts) and 0 <= at < starts.size
  claim planner.viable[at].has(starts[at])
  decreases starts.size - at

  if at + 1 < starts.size { valid_starts_are_viable(planner, starts, at + 1) }
}
