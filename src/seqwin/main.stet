// The command that drives the library. It exits with 1 if the answer is "no", with 2 for a mistake
// in its input, and with 3 if its output was lost.
import cli
import io
import seqwin { Planner, ProtocolError, WallClock }
import system
import ./report

// Finds when a lab protocol can start.
type Command =
  | windows(protocol: cli.File, lab: cli.File)                 // list the start windows
  | timetable(protocol: cli.File, lab: cli.File, start: Text)  // plan or rescue a start

Command is cli.Cli

data Answer { text: Text, is_workable: Bool }
data Mistake { message: Text }

fn read_file(file: cli.File) -> List<u8> {
  io.read(file.path()) catch e { fail Mistake { message: "{e.unquoted()}" } }
}

fn mistake_in(file: cli.File, message: Str) -> Mistake {
  Mistake { message: "{file.path().display()}: {message}" }
}

fn explain(error: ProtocolError) -> Text {
  match error {
    :no_steps => `"steps": must have at least one step`
    :unknown_instrument(at) =>
      "\"steps[{at}].instrument\": must be listed in the lab's \"downtime\""
    :wait_after_last_step => "the last step has a wait, so add the step that it waits for"
  }
}

fn load(protocol_file: cli.File, lab_file: cli.File) -> (Planner, WallClock) {
  (protocol_bytes, lab_bytes) = (read_file(protocol_file), read_file(lab_file))
  steps = seqwin.read_protocol(protocol_bytes) catch e { fail mistake_in(protocol_file, e.message) }
  (lab, clock) = seqwin.read_lab(lab_bytes) catch e { fail mistake_in(lab_file, e.message) }
  loaded = Planner(steps, lab) catch e { fail mistake_in(protocol_file, explain(e)) }
  (loaded, clock)
}

fn list_windows(plan: Planner, clock: WallClock) -> Answer {
  starts = plan.windows()
  Answer { text: report.windows(starts, clock), is_workable: not starts.spans.is_empty() }
}

fn read_start(text: Str, plan: Planner, clock: WallClock) -> Int {
  start = clock.parse(text) catch e { fail Mistake { message: "the start {e.message}" } }
  if not (plan.lab.start <= start < plan.lab.end) {
    fail Mistake { message: "the start is outside the days that the lab's calendar covers" }
  }

  start
}

fn plan_start(plan: Planner, start: Int, clock: WallClock) -> Answer {
  if plan.timetable(start) is some(starts) {
    return Answer { text: report.timetable(plan.steps, starts, clock), is_workable: true }
  }

  verdict = match seqwin.find_rescue(plan, start) {
    :rescued(found) => report.rescued(plan.steps, found, clock)
    :blocked(at) => report.blocked(plan.steps[at], at)
  }

  alternative = report.next_start(plan.windows().first_from(start), clock)
  Answer { text: "{verdict}\n{alternative}", is_workable: false }
}

fn run(command: Command) -> Answer {
  match command {
    :windows(protocol_file, lab_file) => {
      (plan, clock) = load(protocol_file, lab_file)
      list_windows(plan, clock)
    }
    :timetable(protocol_file, lab_file, start) => {
      (plan, clock) = load(protocol_file, lab_file)
      plan_start(plan, read_start(start, plan, clock), clock)
    }
  }
}

fn main() -> u8 {
  command = cli.read<Command>("seqwin") catch e { return cli.report(e) }
  answer = run(command) catch e {
    return io.report(2, "seqwin: {system.unquoted_line(e.message)}")
  }

  io.write_stdout(answer.text) catch e { return io.report(3, "seqwin: output was lost: {e}") }

  if answer.is_workable { 0 } else { 1 }
}
