// Words the library's answers for a lab manager.
import printf
import seqwin { Rescue, Step, TimeSet, WallClock, day_minutes }
import unicode

pub fn windows(starts: TimeSet, clock: WallClock) -> Text {
  if starts.spans.is_empty() {
    return "There is no start from which the protocol can finish.\n"
  }

  var rows: List<List<Text>> = [["Earliest start", "Latest start"]]
  for span in starts.spans {
    rows.push([clock.show(span.start), clock.show(span.end - 1)])
  }

  unicode.format_table(rows, [])
}

// Writes a length as the input files do, such as 1d5h30m.
fn length(minutes: Int) -> Text {
  if minutes == 0 { return "0m" }
  parts = [(minutes / day_minutes, "d"), (minutes % day_minutes / 60, "h"), (minutes % 60, "m")]
  parts.filter(part => part.0 > 0).map(((count, unit)) => "{count}{unit}").join("")
}

fn needs(step: Step) -> Text {
  instrument = step.instrument else return if step.is_hands_on { "staff" } else { "nothing" }
  if step.is_hands_on { "staff, {instrument}" } else { instrument }
}

pub fn timetable(steps: [Step], starts: [Int], clock: WallClock) -> Text {
  var rows: List<List<Text>> = [["Step", "Needs", "Start", "End", "Then wait"]]
  for at, step in steps {
    end = starts[at] + step.minutes
    var row: List<Text> = [step.name, needs(step), clock.show(starts[at]), clock.show(end)]
    if starts.get(at + 1) is some(next) { row.push(length(next - end)) }
    rows.push(row)
  }

  unicode.format_table(rows, [])
}

pub fn rescued(steps: [Step], found: Rescue, clock: WallClock) -> Text {
  var rows: List<List<Text>> = [["Extra hours from", "To", "Length"]]
  for span in found.extra_hours.spans {
    rows.push([clock.show(span.start), clock.show(span.end), length(span.length())])
  }

  "This start is unworkable, but {length(found.minutes)} of paid extra time would rescue it.\n\n"
    + unicode.format_table(rows, [])
    + "\n"
    + timetable(steps, found.starts, clock)
}

pub fn blocked(step: Step, position: Size) -> Text {
  obstacle = if step.instrument is some(name) { "downtime on {name} or " } else { "" }
  reason = "Step {position + 1}, {step.name}, would run into {obstacle}the end of the calendar."
  "This start is unworkable, and no extra hours would rescue it.\n"
    + "{printf.replace_control_chars(reason)}\n"
}

pub fn next_start(start: Int?, clock: WallClock) -> Text {
  minute = start else return "No later start in the calendar works without extra hours.\n"
  "The next start that needs no extra hours is {clock.show(minute)}.\n"
}
