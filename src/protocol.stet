// What a lab manager supplies, and what makes a timetable valid. All times are in whole minutes.
import ./time_set { Span, TimeSet }

// Ten thousand years, which is as far as a date can be written. It keeps the arithmetic in range.
const all_time = 10_000 * 366 * 24 * 60

pub type Minute = Int where -all_time <= it <= all_time
pub type Length = Int where 0 <= it <= all_time

// The time from the end of one step to the start of the next. With no `longest`, the sample keeps
// for as long as needed.
pub data Wait { shortest: Length = 0, longest: Length? = 0 }
  where not (longest is some(limit) and limit < shortest)

// A step runs without a break. One that's hands-on may also use an instrument, and one that has
// neither, such as an incubation on the bench, can run at any time.
pub data Step {
  name: Text,
  minutes: Length,
  is_hands_on: Bool,
  instrument: Text? = none,
  wait: Wait = Wait {},
} where minutes > 0

// The calendar is known from `start` up to `end`. `downtime` has an entry for every instrument.
pub data Lab { start: Minute, end: Minute, staffed: TimeSet, downtime: Map<Text, TimeSet> = Map() }
  where start <= end

pub fn Lab.period(self) -> Span { Span { start: @start, end: @end } }

// The rules below are only for claims. A timetable is the minute at which each step starts.

pub spec fn Lab.is_down(self, step: Step, minute: Int) -> Bool {
  step.instrument is some(name) and @downtime.get(name) is some(down) and down.has(minute)
}

// The step lies inside the calendar, and never crosses its instrument's downtime.
pub spec fn Lab.is_open_for(self, step: Step, start: Int) -> Bool {
  @start <= start
    and start + step.minutes <= @end
    and every minute in start..start + step.minutes { not @is_down(step, minute) }
}

// A hands-on step lies wholly within staffed hours.
pub spec fn Lab.is_staffed_for(self, step: Step, start: Int) -> Bool {
  if step.is_hands_on {
    every minute in start..start + step.minutes { @staffed.has(minute) }
  } else {
    true
  }
}

pub spec fn Step.keeps_wait(self, start: Int, next_start: Int) -> Bool {
  waited = next_start - (start + @minutes)
  waited >= @wait.shortest and not (@wait.longest is some(limit) and waited > limit)
}

// The timetable keeps every rule but the one about staff, so paid hours could make it valid.
pub spec fn is_possible(steps: [Step], lab: Lab, starts: [Int]) -> Bool {
  starts.size == steps.size
    and (every i in 0..steps.size { lab.is_open_for(steps[i], starts[i]) })
    and every i in 1..steps.size { steps[i - 1].keeps_wait(starts[i - 1], starts[i]) }
}

pub spec fn is_valid(steps: [Step], lab: Lab, starts: [Int]) -> Bool {
  is_possible(steps, lab, starts)
    and every i in 0..steps.size { lab.is_staffed_for(steps[i], starts[i]) }
}

pub spec fn Lab.unstaffed_minutes(self, step: Step, start: Int) -> Int {
  if step.is_hands_on { @staffed.missing(start, start + step.minutes) } else { 0 }
}

// The extra minutes that have to be paid for, to do the first `count` steps at these starts.
pub spec fn paid_minutes(steps: [Step], lab: Lab, starts: [Int], count: Int) -> Int {
  require count <= steps.size and count <= starts.size

  if count <= 0 { return 0 }
  paid_minutes(steps, lab, starts, count - 1)
    + lab.unstaffed_minutes(steps[count - 1], starts[count - 1])
}
