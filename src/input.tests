import ./lab_model { DrawnLab }

const protocol_text = """
  \{"steps": [
    \{"name": "Mix", "takes": "1h30m", "hands_on": true, "wait": \{"shortest": "5m", "longest": "2d"}},
    \{"name": "PCR", "takes": "2h", "hands_on": false, "instrument": "cycler",
     "wait": \{"shortest": "0m", "longest": "unlimited"}},
    \{"name": "Pool", "takes": "10m", "hands_on": true}
  ]}
  """

const lab_text = """
  \{"time_zone": "UTC", "first_day": "1970-01-01", "last_day": "1970-01-02",
   "staff_hours": [\{"days": ["thu", "fri"], "from": "09:00", "to": "24:00"}],
   "holidays": ["1970-01-02"],
   "extra_hours": [\{"from": "1970-01-01T08:30", "to": "1970-01-01T09:00"}],
   "downtime": \{"cycler": [\{"from": "1970-01-01T01:00", "to": "1970-01-01T02:00"}]}}
  """

test "a protocol is read in minutes" {
  expect read_protocol(protocol_text) == [
    Step { name: "Mix", minutes: 90, is_hands_on: true, wait: Wait { shortest: 5, longest: 2880 } },
    Step {
      name: "PCR",
      minutes: 120,
      is_hands_on: false,
      instrument: "cycler",
      wait: Wait { shortest: 0, longest: none },
    },
    Step { name: "Pool", minutes: 10, is_hands_on: true, wait: Wait { shortest: 0, longest: 0 } },
  ]
}

test "a lab is read in minutes" {
  expect read_lab(lab_text).0 == Lab {
    start: 0,
    end: 2880,
    staffed: TimeSet.of([Span { start: 510, end: 1440 }]),
    downtime: Map.of_pairs([("cycler", TimeSet.of([Span { start: 60, end: 120 }]))]),
  }
}

fn protocol_error(from: Str, to: Str) -> Text {
  _ = read_protocol(protocol_text.replace(from, to)) catch e { return e.message }
  "accepted"
}

fn lab_error(from: Str, to: Str) -> Text {
  _ = read_lab(lab_text.replace(from, to)) catch e { return e.message }
  "accepted"
}

test "a mistake in a protocol is named with its place" {
  expect protocol_error("1h30m", "90s") == `"steps[0].takes": must be whole minutes`
  expect protocol_error("1h30m", "0m") == `"steps[0].takes": must be at least a minute`
  expect protocol_error("1h30m", each("90", "soon", "1M"))
    == `"steps[0].takes": must be a length of time, such as 45m, 1h30m or 2d`
  expect protocol_error("2d", each("-5m", "20000y"))
    == `"steps[0].wait.longest": must be from 0m to 10,000 years`
  expect protocol_error("2d", "4m") == `"steps[0].wait": the longest wait is less than the shortest`
  expect protocol_error(`, "longest": "2d"`, "").contains("steps[0].wait.longest")
  expect protocol_error("instrument", "instrumnet").contains("instrumnet")
}

test "nothing is assumed for a field that's left out" {
  expect protocol_error(each(`, "hands_on": true`, `, "takes": "2h"`, `"shortest": "5m", `), "")
    .ends_with("is needed")
  expect lab_error(each(`"time_zone": "UTC", `, `"days": ["thu", "fri"], `), "")
    .ends_with("is needed")
}

test "a mistake in a lab is named with its place" {
  expect lab_error("UTC", "Mars").starts_with(`"time_zone": must be the name of a zone`)
  expect lab_error(`"1970-01-01",`, `"1970-01-03",`) == `"last_day": is before first_day`
  expect lab_error("24:00", each("24:01", "5pm", "17:00:30", "17:00:00.0001"))
    == `"staff_hours[0].to": must be a time from 00:00 to 24:00`
  expect lab_error("24:00", "09:00").starts_with(`"staff_hours[0]": begins as it ends`)
  expect lab_error(`"09:00"`, `"24:00"`) == `"staff_hours[0].from": must be before 24:00`
  expect lab_error("T02:00", "T01:00") == `"downtime.cycler[0]": must end after it begins`
  expect lab_error("T08:30", "").starts_with(`"extra_hours[0].from": must be a date and a time`)
  expect lab_error("holidays", "closed").contains("closed")
  expect lab_error("UTC", "Africa/Monrovia").ends_with("isn't on a whole minute of UTC")
  expect lab_error(`"1970-01-02",`, `"9999-12-31",`)
    == "a day of the calendar is too near the year 0 or the year 10000"
}

test "every time in a lab's file is refused if any digit puts it past a minute" {
  clock_time = each(`"09:00`, "T08:30", "T09:00", "T01:00", "T02:00")
  zeros = "0".repeat(each(0..=20))
  expect lab_error(clock_time, "{clock_time}:00.{zeros}1") != "accepted"
  expect lab_error(clock_time, clock_time + each(":00", ":00.000", ":00.000000000")) == "accepted"
}

test "a damaged protocol is read or refused, and never panics" (position: u16, byte: u8) {
  var bytes = copy protocol_text.bytes
  bytes[Int(position) % bytes.size] = byte
  _ = read_protocol(bytes) catch e { expect not e.message.is_empty() }
}

test "a shift's times keep their minutes" {
  text = lab_text.replace(`"09:00", "to": "24:00"`, `"09:31", "to": "16:59"`)
  expect read_lab(text).0.staffed.spans
    == [Span { start: 510, end: 540 }, Span { start: 571, end: 1019 }]
}

test "every entry of downtime and of extra hours is kept, in any order" {
  (lab, _) = read_lab("""
    \{"time_zone": "UTC", "first_day": "1970-01-01", "last_day": "1970-01-01", "staff_hours": [],
     "extra_hours": [\{"from": "1970-01-01T05:00", "to": "1970-01-01T05:01"},
                     \{"from": "1970-01-01T01:00", "to": "1970-01-01T02:00"}],
     "downtime": \{"cycler": [\{"from": "1970-01-01T03:00", "to": "1970-01-01T04:00"},
                             \{"from": "1970-01-01T00:10", "to": "1970-01-01T00:20"},
                             \{"from": "1970-01-01T03:30", "to": "1970-01-01T04:30"}],
                  "sequencer": [\{"from": "1969-12-31T23:00", "to": "1970-01-01T00:05"}]}}
    """)
  expect lab.staffed.spans == [Span { start: 60, end: 120 }, Span { start: 300, end: 301 }]
  expect lab.downtime["cycler"].spans
    == [Span { start: 10, end: 20 }, Span { start: 180, end: 270 }]
  expect lab.downtime["sequencer"].spans == [Span { start: -60, end: 5 }]
}

test "a drawn lab's file is read to the minute, wherever its clocks change" (drawn: DrawnLab) {
  (lab, _) = read_lab(drawn.file())
  expect lab.start == drawn.place.since_1970(0) and lab.period().length() == drawn.length()
  (cycler, sequencer) = (lab.downtime["cycler"], lab.downtime["sequencer"])
  for at in 0..drawn.length() {
    minute = lab.start + at
    expect (lab.staffed.first_from(minute) == minute) == drawn.is_staffed(at)
    expect (cycler.first_from(minute) == minute) == lab_model.is_in(drawn.cycler_down, at)
    expect (sequencer.first_from(minute) == minute) == lab_model.is_in(drawn.sequencer_down, at)
  }
}
