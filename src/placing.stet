// Where a single step can go, without regard to the others.
import ./protocol { Lab, Step }
import ./time_set { Span, TimeSet }

// Returns the starts at which the step is inside the calendar and clear of downtime.
pub fn open_starts(lab: Lab, step: Step) -> TimeSet {
  claim every start: Int { result.has(start) == lab.is_open_for(step, start) }

  inside = Span { start: lab.start, end: lab.end - step.minutes + 1 }
  if step.instrument is some(name) and lab.downtime.get(name) is some(down) {
    // Downtime may reach any Int, so only its part in the calendar is safe to shift.
    in_calendar = TimeSet.of([lab.period()]).intersection(down)
    return in_calendar.leading_up(0, step.minutes - 1).gaps_in(inside)
  }

  TimeSet.of([inside])
}

// Returns those of the open starts at which the step also has the staff that it needs.
pub fn usable_starts(lab: Lab, step: Step) -> TimeSet {
  claim every start: Int {
    result.has(start) == (lab.is_open_for(step, start) and lab.is_staffed_for(step, start))
  }

  open = open_starts(lab, step)
  if not step.is_hands_on { return open }
  unstaffed = lab.staffed.gaps_in(lab.period())
  open.without(unstaffed.leading_up(0, step.minutes - 1))
}

// Returns the least and the most time from the start of this step to the start of the next.
pub fn stride(lab: Lab, step: Step) -> (Int, Int) {
  claim 0 < result.0 <= result.1
  claim every start in lab.start..lab.end {
    every next in lab.start..lab.end {
      step.keeps_wait(start, next) == (start + result.0 <= next <= start + result.1)
    }
  }

  // No wait can outlast the calendar, so that stands in for "no limit".
  longest = step.wait.longest else step.wait.shortest + lab.period().length()
  (step.minutes + step.wait.shortest, step.minutes + longest)
}
