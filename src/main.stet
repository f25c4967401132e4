// The command that drives the library. It exits with 1 if the answer is "no", with 2 for a mistake
// in its input, and with 3 if its output was lost.
import cli
import io
import system
import ./input
import ./planner { Planner, ProtocolError }
import ./report
import ./wall_clock { WallClock }

// Finds when a lab protocol can start.
type Command =
  | windows(protocol: cli.File, lab: cli.File)  // list every window in which it can start

Command is cli.Cli

data Answer { text: Text, is_workable: Bool }
data Mistake { message: Text }

fn read_file(file: cli.File) -> List<u8> {
  io.read(file.path()) catch e { fail Mistake { message: "{e.unquoted()}" } }
}

fn mistake_in(file: cli.File, message: Str) -> Mistake {
  Mistake { message: "{file.path().display()}: {message}" }
}

fn explain(error: ProtocolError) -> Text {
  match error {
    :no_steps => `"steps": must have at least one step`
    :unknown_instrument(at) =>
      "\"steps[{at}].instrument\": must be listed in the lab's \"downtime\""
    :wait_after_last_step => "the last step has a wait, so add the step that it waits for"
  }
}

fn load(protocol_file: cli.File, lab_file: cli.File) -> (Planner, WallClock) {
  (protocol_bytes, lab_bytes) = (read_file(protocol_file), read_file(lab_file))
  steps = input.read_protocol(protocol_bytes) catch e { fail mistake_in(protocol_file, e.message) }
  (lab, clock) = input.read_lab(lab_bytes) catch e { fail mistake_in(lab_file, e.message) }
  loaded = Planner(steps, lab) catch e { fail mistake_in(protocol_file, explain(e)) }
  (loaded, clock)
}

fn list_windows(plan: Planner, clock: WallClock) -> Answer {
  starts = plan.windows()
  Answer { text: report.windows(starts, clock), is_workable: not starts.spans.is_empty() }
}

fn run(command: Command) -> Answer {
  match command {
    :windows(protocol_file, lab_file) => {
      (plan, clock) = load(protocol_file, lab_file)
      list_windows(plan, clock)
    }
  }
}

fn main() -> u8 {
  command = cli.read<Command>("seqwin") catch e { return cli.report(e) }
  answer = run(command) catch e {
    return io.report(2, "seqwin: {system.unquoted_line(e.message)}")
  }

  io.write_stdout(answer.text) catch e { return io.report(3, "seqwin: output was lost: {e}") }

  if answer.is_workable { 0 } else { 1 }
}
