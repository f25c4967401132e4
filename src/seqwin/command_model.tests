// A slow model of the whole command, from the two files to what it prints. It prices every step at
// every minute, working back from the last, and shares no logic with the program.
import unicode
import server/scenarios { CommandResult }
import ../lab_model { Day, DrawnLab, Time }
import ../model { Machine }

// It lasts a minute more than `more`. With no `slack`, the wait after it is unlimited.
pub data DrawnStep {
  more: Time,
  is_hands_on: Bool,
  machine: Machine?,
  shortest: Time,
  slack: Time?,
}

pub type DrawnSteps = List<DrawnStep> where 1 <= it.size <= 3
pub data Job { steps: DrawnSteps, lab: DrawnLab, day: Day, time: Time }

// The chosen start, wrapped around so that it's inside the calendar.
pub fn Job.start(self) -> Int { (@day * 1440 + @time.minutes()).floor_mod(@lab.length()) }

pub fn Job.timetable_command(self, start: Int) -> Text {
  "timetable protocol lab {@lab.place.write(start)}"
}

fn DrawnStep.minutes(self) -> Int { @more.minutes() + 1 }

fn length(minutes: Int) -> Text {
  var text = ""
  if minutes >= 1440 { text.add("{minutes / 1440}d") }
  if minutes / 60 % 24 > 0 { text.add("{minutes / 60 % 24}h") }
  if minutes % 60 > 0 or minutes == 0 { text.add("{minutes % 60}m") }
  text
}

pub fn Job.protocol_file(self) -> Text {
  var entries = List<Text>()
  for at, step in @steps {
    var entry = "\"name\": \"Task {at}\", \"takes\": \"{length(step.minutes())}\""
    entry.add(", \"hands_on\": {step.is_hands_on}")
    if step.machine is some(machine) { entry.add(", \"instrument\": \"{machine.name}\"") }
    if at < @steps.size - 1 {
      shortest = step.shortest.minutes()
      longest = step.slack.map(slack => length(shortest + slack.minutes())) else "unlimited"
      entry.add(", \"wait\": \{\"shortest\": \"{length(shortest)}\", \"longest\": \"{longest}\"}")
    }

    entries.push("\{{entry}}")
  }

  "\{\"steps\": [{entries.join(", ")}]}"
}

// It's more than all the minutes of a calendar.
const impossible = 1_000_000

// The starts of the next step that keep this one's wait, in a calendar of this length.
fn DrawnStep.next_starts(self, start: Int, length: Int) -> (Int, Int) {
  first = start + @minutes() + @shortest.minutes()
  last = first + (@slack.map(slack => slack.minutes()) else length)
  (min(first, length), min(last + 1, length))
}

// For each step and each start, the fewest extra minutes in which it and the rest can be done.
fn costs_of(steps: [DrawnStep], lab: DrawnLab) -> List<List<Int>> {
  step = steps.first() else return []
  later = costs_of(steps[1..], lab)
  prices = List.filled_by(lab.length(), minute => match step.machine {
    some(:cycler) if lab_model.is_in(lab.cycler_down, minute) => impossible
    some(:sequencer) if lab_model.is_in(lab.sequencer_down, minute) => impossible
    else => Int(step.is_hands_on and not lab.is_staffed(minute))
  })

  costs = List.filled_by(prices.size, start => {
    var cost = (prices.slice(start, start + step.minutes()) else return impossible).sum()
    if later.first() is some(next) {
      (from, to) = step.next_starts(start, prices.size)
      cost += next[from..to].min() else impossible
    }

    min(cost, impossible)
  })

  [costs] + later
}

pub type Model { job: Job, costs: List<List<Int>> }

pub fn Job.solve(self) -> Model { Model { job: self, costs: costs_of(@steps, @lab) } }

// Returns the first and last minute of each run of consecutive minutes.
fn runs(minutes: [Int]) -> List<(Int, Int)> {
  var found = List<(Int, Int)>()
  for minute in minutes {
    if edit found.last() is some(run) and run.1 == minute - 1 {
      run.1 = minute
    } else {
      found.push((minute, minute))
    }
  }

  found
}

fn Model.show(self, minute: Int) -> Text { @job.lab.place.show(minute) }

fn Model.workable_starts(self) -> List<Int> {
  List.filled_by(@costs[0].size, minute => minute).filter(minute => @costs[0][minute] == 0)
}

// The starts on both sides of the first window's edges, which a drawn start would seldom hit.
pub fn Model.edges(self) -> List<Int> {
  (first, last) = runs(@workable_starts()).first() else return []
  [first - 1, first, last, last + 1].filter(minute => 0 <= minute < @costs[0].size)
}

pub fn Model.windows_result(self) -> CommandResult {
  var rows: List<List<Text>> = [["Earliest start", "Latest start"]]
  for (first, last) in runs(@workable_starts()) { rows.push([@show(first), @show(last)]) }
  if rows.size > 1 {
    return CommandResult { stdout: unicode.format_table(rows, []) }
  }

  CommandResult { exit_code: 1, stdout: "There is no start from which the protocol can finish.\n" }
}

// The earliest of the cheapest timetables.
fn Model.timetable(self, start: Int) -> List<Int> {
  var starts: List<Int> = [start]
  for at in 1..@costs.size {
    (from, to) = @job.steps[at - 1].next_starts(starts[at - 1], @costs[at].size)
    starts.push(from + (@costs[at][from..to].find_min_by(cost => cost) else panic("no room")))
  }

  starts
}

fn Model.timetable_text(self, starts: [Int]) -> Text {
  var rows: List<List<Text>> = [["Step", "Needs", "Start", "End", "Then wait"]]
  for at, step in @job.steps {
    var needs: List<Text> = if step.is_hands_on { ["staff"] } else { [] }
    if step.machine is some(machine) { needs.push(machine.name) }
    if needs.is_empty() { needs.push("nothing") }
    end = starts[at] + step.minutes()
    rows.push(["Task {at}", needs.join(", "), @show(starts[at]), @show(end)])
    if at < starts.size - 1 { rows[at + 1].push(length(starts[at + 1] - end)) }
  }

  unicode.format_table(rows, [])
}

fn Model.rescued_text(self, starts: [Int]) -> Text {
  var paid = List<Int>()
  for at, step in @job.steps {
    for minute in starts[at]..starts[at] + step.minutes() {
      if step.is_hands_on and not @job.lab.is_staffed(minute) { paid.push(minute) }
    }
  }

  var rows: List<List<Text>> = [["Extra hours from", "To", "Length"]]
  for (first, last) in runs(paid) {
    rows.push([@show(first), @show(last + 1), length(last + 1 - first)])
  }

  """
    This start is unworkable, but {length(paid.size)} of paid extra time would rescue it.

    {unicode.format_table(rows, [])}
    {@timetable_text(starts)}
    """
}

fn Model.blocked_text(self, start: Int) -> Text {
  var at = 0
  while costs_of(@job.steps[..at + 1], @job.lab)[0][start] < impossible { at += 1 }
  obstacle = @job.steps[at].machine.map(machine => "downtime on {machine.name} or ") else ""
  """
    This start is unworkable, and no extra hours would rescue it.
    Step {at + 1}, Task {at}, would run into {obstacle}the end of the calendar.

    """
}

pub fn Model.timetable_result(self, start: Int) -> CommandResult {
  cost = @costs[0][start]
  if cost == 0 {
    return CommandResult { stdout: @timetable_text(@timetable(start)) }
  }

  verdict = if cost < impossible { @rescued_text(@timetable(start)) } else { @blocked_text(start) }
  alternative = match @workable_starts().first_where(minute => minute > start) {
    some(next) => "The next start that needs no extra hours is {@show(next)}."
    none => "No later start in the calendar works without extra hours."
  }

  CommandResult { exit_code: 1, stdout: "{verdict}\n{alternative}\n" }
}
