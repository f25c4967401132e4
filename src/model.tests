// A slow model of the spec, which tries every timetable of a small lab. It shares no logic with the
// planner.
import ./protocol { Lab, Step, Wait }
import ./time_set { Span, TimeSet }

pub const calendar_minutes = 24

pub type Tick = Int where 0 <= it < calendar_minutes
pub type Few = Int where 0 <= it <= 4
pub type Machine = cycler | sequencer

pub data SmallStep {
  extra_minutes: Few,
  is_hands_on: Bool,
  machine: Machine?,
  shortest: Few,
  slack: Few?,
}

pub type SmallSteps = List<SmallStep> where 1 <= it.size <= 4
pub type Stretches = List<(Tick, Few)> where it.size <= 5

// Each stretch is its first minute and how many more it has.
pub data World {
  steps: SmallSteps,
  breaks: Stretches,
  cycler_down: Stretches,
  sequencer_down: Stretches,
}

fn is_in(stretches: [(Tick, Few)], minute: Int) -> Bool {
  stretches.any(((first, more)) => first <= minute <= first + more)
}

fn set_where(has: fn(Int) -> Bool) -> TimeSet {
  var spans = List<Span>()
  for start in 0..calendar_minutes {
    if has(start) { spans.push(Span { start, end: start + 1 }) }
  }

  TimeSet.of(spans)
}

pub fn World.lab(self) -> Lab {
  Lab {
    start: 0,
    end: calendar_minutes,
    staffed: set_where(minute => not is_in(@breaks, minute)),
    downtime: Map.of_pairs([
      ("cycler", set_where(minute => is_in(@cycler_down, minute))),
      ("sequencer", set_where(minute => is_in(@sequencer_down, minute))),
    ]),
  }
}

pub fn World.protocol(self) -> List<Step> {
  var steps = List<Step>()
  for at, step in @steps {
    wait = Wait { shortest: step.shortest, longest: step.slack.map(slack => step.shortest + slack) }
    steps.push(Step {
      name: "step {at}",
      minutes: 1 + step.extra_minutes,
      is_hands_on: step.is_hands_on,
      instrument: step.machine.map(machine => "{machine.name}"),
      wait: if at == @steps.size - 1 { Wait {} } else { wait },
    })
  }

  steps
}

fn World.is_down(self, machine: Machine?, minute: Int) -> Bool {
  match machine {
    some(:cycler) => is_in(@cycler_down, minute)
    some(:sequencer) => is_in(@sequencer_down, minute)
    none => false
  }
}

// Returns every way to go on from these starts that keeps the waits and avoids downtime.
pub fn World.completions(self, starts: List<Int>) -> List<List<Int>> {
  step = @steps[starts.size - 1]
  start = starts[starts.size - 1]
  end = start + 1 + step.extra_minutes
  if start < 0 or end > calendar_minutes { return [] }
  for minute in start..end {
    if @is_down(step.machine, minute) { return [] }
  }

  if starts.size == @steps.size { return [starts] }
  var all = List<List<Int>>()
  for wait in step.shortest..=step.shortest + (step.slack else calendar_minutes) {
    all.append(@completions(starts + [end + wait]))
  }

  all
}

// Returns the minutes of bench work for which nobody is there.
pub fn World.unstaffed_minutes(self, starts: [Int]) -> List<Int> {
  var minutes = List<Int>()
  for at, start in starts {
    for minute in start..=start + @steps[at].extra_minutes {
      if @steps[at].is_hands_on and is_in(@breaks, minute) { minutes.push(minute) }
    }
  }

  minutes
}

pub fn World.valid_timetables(self, start: Int) -> List<List<Int>> {
  @completions([start]).filter(starts => @unstaffed_minutes(starts).is_empty())
}

pub fn minutes_of(set: TimeSet) -> List<Int> {
  set.spans.flat_map(span => List.filled_by(span.end - span.start, i => span.start + i))
}
