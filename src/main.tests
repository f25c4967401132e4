// These tests run the real main on a simulated machine.
import server/scenarios { CommandResult, run_command, write_file }

const sample_protocol: Str = embed "../samples/protocol.json"
const sample_lab: Str = embed "../samples/lab.json"

fn with_samples(scene: fn()) {
  scenarios.run(
    main,
    autostart: false,
    files: [("protocol", sample_protocol), ("lab", sample_lab)],
    scene,
  )
}

fn refusal(message: Str) -> CommandResult {
  CommandResult { exit_code: 2, stderr: "seqwin: {message}\n" }
}

test "the windows leave out weekends and the eve of a holiday" with scenarios {
  expected = """
    Earliest start        Latest start
    Mon 2027-03-22 08:00  Mon 2027-03-22 14:15
    Tue 2027-03-23 08:00  Tue 2027-03-23 14:15
    Wed 2027-03-24 08:00  Wed 2027-03-24 14:15
    Tue 2027-03-30 08:00  Tue 2027-03-30 14:15
    Wed 2027-03-31 08:00  Wed 2027-03-31 14:15
    Thu 2027-04-01 08:00  Thu 2027-04-01 14:15

    """
  with_samples(() => {
    expect run_command("windows protocol lab") == CommandResult { stdout: expected }
  })
}

test "a protocol that fits nowhere exits with 1" with scenarios {
  with_samples(() => {
    write_file("protocol", sample_protocol.replace(`"3h"`, `"9h1m"`))
    expect run_command("windows protocol lab") == CommandResult {
      exit_code: 1,
      stdout: "There is no start from which the protocol can finish.\n",
    }
  })
}

test "a mistake names its file, and exits with 2" with scenarios {
  with_samples(() => {
    expect run_command("windows nothing lab") == refusal("nothing: no such file or folder")
    write_file("typo", sample_lab.replace("cycler", "cylcer"))
    expect run_command("windows protocol typo")
      == refusal(`protocol: "steps[2].instrument": must be listed in the lab's "downtime"`)
    write_file("typo", sample_lab.replace("2027-04-04", "2026-04-04"))
    expect run_command("windows protocol typo") == refusal(`typo: "last_day": is before first_day`)
    write_file("empty", `{"steps": []}`)
    expect run_command("windows empty lab")
      == refusal(`empty: "steps": must have at least one step`)
    write_file(
      "open",
      sample_protocol.replace(`"1d5h"`, `"1h", "wait": {"shortest": "0m", "longest": "1h"}`),
    )
    expect run_command("windows open lab")
      == refusal("open: the last step has a wait, so add the step that it waits for")
  })
}
