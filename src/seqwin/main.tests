// These tests run the real main on a simulated machine.
import server/scenarios { CommandResult, run_command, write_file }
import ./command_model { Job }
import ../lab_model

const sample_protocol: Str = embed "../../samples/protocol.json"
const sample_lab: Str = embed "../../samples/lab.json"

fn with_samples(scene: fn()) {
  scenarios.run(
    main,
    autostart: false,
    files: [("protocol", sample_protocol), ("lab", sample_lab)],
    scene,
  )
}

fn refusal(message: Str) -> CommandResult {
  CommandResult { exit_code: 2, stderr: "seqwin: {message}\n" }
}

test "the windows leave out weekends and the eve of a holiday" with scenarios {
  expected = """
    Earliest start        Latest start
    Mon 2027-03-22 08:00  Mon 2027-03-22 14:15
    Tue 2027-03-23 08:00  Tue 2027-03-23 14:15
    Wed 2027-03-24 08:00  Wed 2027-03-24 14:15
    Tue 2027-03-30 08:00  Tue 2027-03-30 14:15
    Wed 2027-03-31 08:00  Wed 2027-03-31 14:15
    Thu 2027-04-01 08:00  Thu 2027-04-01 14:15

    """
  with_samples(() => {
    expect run_command("windows protocol lab") == CommandResult { stdout: expected }
  })
}

test "a protocol that fits nowhere exits with 1" with scenarios {
  with_samples(() => {
    write_file("protocol", sample_protocol.replace(`"3h"`, `"9h1m"`))
    expect run_command("windows protocol lab") == CommandResult {
      exit_code: 1,
      stdout: "There is no start from which the protocol can finish.\n",
    }
  })
}

test "a mistake names its file, and exits with 2" with scenarios {
  with_samples(() => {
    expect run_command("windows nothing lab") == refusal("nothing: no such file or folder")
    write_file("typo", sample_lab.replace("cycler", "cylcer"))
    expect run_command("windows protocol typo")
      == refusal(`protocol: "steps[2].instrument": must be listed in the lab's "downtime"`)
    write_file("typo", sample_lab.replace("2027-04-04", "2026-04-04"))
    expect run_command("windows protocol typo") == refusal(`typo: "last_day": is before first_day`)
    write_file("empty", `{"steps": []}`)
    expect run_command("windows empty lab")
      == refusal(`empty: "steps": must have at least one step`)
    write_file(
      "open",
      sample_protocol.replace(`"1d5h"`, `"1h", "wait": {"shortest": "0m", "longest": "1h"}`),
    )
    expect run_command("windows open lab")
      == refusal("open: the last step has a wait, so add the step that it waits for")
  })
}

test "steps are delayed so that loading comes just as the sequencer is back" with scenarios {
  expected = """
    Step            Needs             Start                 End                   Then wait
    Extract DNA     staff             Tue 2027-03-30 09:00  Tue 2027-03-30 11:00  4h45m
    Set up capture  staff             Tue 2027-03-30 15:45  Tue 2027-03-30 16:30  0m
    Hybridize       cycler            Tue 2027-03-30 16:30  Wed 2027-03-31 08:30  30m
    Wash and pool   staff             Wed 2027-03-31 09:00  Wed 2027-03-31 12:00  1d
    Load flow cell  staff, sequencer  Thu 2027-04-01 12:00  Thu 2027-04-01 12:30  0m
    Sequence        sequencer         Thu 2027-04-01 12:30  Fri 2027-04-02 17:30

    """
  with_samples(() => {
    expect run_command("timetable protocol lab 2027-03-30T09:00")
      == CommandResult { stdout: expected }
  })
}

test "a weekend start is rescued, and its run lasts 16 real hours as the clocks change"
    with scenarios {
  expected = """
    This start is unworkable, but 6h15m of paid extra time would rescue it.

    Extra hours from      To                    Length
    Sat 2027-03-27 13:00  Sat 2027-03-27 15:45  2h45m
    Sun 2027-03-28 08:45  Sun 2027-03-28 11:45  3h
    Sun 2027-03-28 12:15  Sun 2027-03-28 12:45  30m

    Step            Needs             Start                 End                   Then wait
    Extract DNA     staff             Sat 2027-03-27 13:00  Sat 2027-03-27 15:00  0m
    Set up capture  staff             Sat 2027-03-27 15:00  Sat 2027-03-27 15:45  0m
    Hybridize       cycler            Sat 2027-03-27 15:45  Sun 2027-03-28 08:45  0m
    Wash and pool   staff             Sun 2027-03-28 08:45  Sun 2027-03-28 11:45  30m
    Load flow cell  staff, sequencer  Sun 2027-03-28 12:15  Sun 2027-03-28 12:45  0m
    Sequence        sequencer         Sun 2027-03-28 12:45  Mon 2027-03-29 17:45

    The next start that needs no extra hours is Tue 2027-03-30 08:00.

    """
  with_samples(() => {
    expect run_command("timetable protocol lab 2027-03-27T13:00")
      == CommandResult { exit_code: 1, stdout: expected }
  })
}

test "a start that nothing can rescue names the step that has no room" with scenarios {
  expected = """
    This start is unworkable, and no extra hours would rescue it.
    Step 6, Sequence, would run into downtime on sequencer or the end of the calendar.

    No later start in the calendar works without extra hours.

    """
  with_samples(() => {
    expect run_command("timetable protocol lab 2027-04-03T09:00")
      == CommandResult { exit_code: 1, stdout: expected }
  })
}

test "a minute past a window needs a minute's pay, and booking it makes the start workable"
    with scenarios {
  with_samples(() => {
    expect run_command("timetable protocol lab 2027-03-22T14:15").exit_code == 0
    late = run_command("timetable protocol lab 2027-03-22T14:16")
    expect late.exit_code == 1
    expect late.stdout.contains("Mon 2027-03-22 17:00  Mon 2027-03-22 17:01  1m\n")

    booking = `"extra_hours": [{"from": "2027-03-22 17:00", "to": "2027-03-22 17:01"}]`
    write_file("lab", sample_lab.replace(`"extra_hours": []`, booking))
    expect run_command("timetable protocol lab 2027-03-22T14:16").exit_code == 0
  })
}

test "a start that isn't a minute of the calendar is a mistake" with scenarios {
  with_samples(() => {
    for start in ["2027-03-21T23:59", "2027-04-05T00:00"] {
      expect run_command("timetable protocol lab {start}")
        == refusal("the start is outside the days that the lab's calendar covers")
    }

    expect run_command("timetable protocol lab 2027-03-28T02:30")
      == refusal("the start doesn't exist, because the clocks go forward over it")
  })
}

test "a time with an offset that the lab's clock doesn't have is a mistake" with scenarios {
  reason = "has an offset that the lab's clock doesn't have at that time"
  with_samples(() => {
    // By April, Berlin is at +02:00. At +01:00, this downtime would begin an hour late.
    write_file("winter", sample_lab.replace("04-01T06:00", "04-01T06:00+01:00"))
    expect run_command("windows protocol winter")
      == refusal("winter: \"downtime.sequencer[0].from\": {reason}")

    // One is meant as a range of hours, and the clocks skip the other.
    for start in ["2027-03-22T09:00-17:00", "2027-03-28T02:30+01:00"] {
      expect run_command("timetable protocol lab {start}") == refusal("the start {reason}")
    }
  })
}

fn with_job(job: Job, scene: fn()) {
  (protocol, lab) = (job.protocol_file(), job.lab.file())
  scenarios.run(main, autostart: false, files: [("protocol", protocol), ("lab", lab)], scene)
}

test "drawn files get the model's windows, timetables and rescues" (job: Job) with scenarios {
  model = job.solve()
  with_job(job, () => {
    expect run_command("windows protocol lab") == model.windows_result()
    for start in model.edges() + [job.start()] {
      expect run_command(job.timetable_command(start)) == model.timetable_result(start)
    }
  })
}

test "booking the extra hours as printed gives the timetable as printed" (job: Job) with scenarios {
  command = job.timetable_command(job.start())
  with_job(job, () => {
    answer = run_command(command).stdout
    if not answer.contains("paid extra time") { return }
    paragraphs = answer.split_text("\n\n").list()
    bookings = paragraphs[1].lines()[1..].map(row => {
      words = row.words().list()
      lab_model.span_entry("{words[1]} {words[2]}", "{words[4]} {words[5]}")
    })

    write_file("lab", job.lab.file(bookings))
    expect run_command(command) == CommandResult { stdout: "{paragraphs[2]}\n" }
  })
}
