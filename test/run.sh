#!/bin/sh
# Runs the built program, $PROGRAM, on 100 steps and a calendar of ten years.
set -eu

# A package's scripts start in the project's folder.
work=$(mktemp -d)
trap 'rm -rf "$work"' EXIT
cd "$work"

# Runs the program, saves what it prints in the file out, and checks its exit code.
expect_exit() {
  expected_code=$1
  shift
  code=0
  "$PROGRAM" "$@" > out || code=$?
  [ "$code" = "$expected_code" ] || { echo "$*: exited with $code, not $expected_code"; exit 1; }
}

expect_line() {
  grep -qxF -- "$1" out || { echo "expected '$1', but got: $(head out)"; exit 1; }
}

# Writes a protocol of 100 steps that each fill a working day, with this longest wait.
write_protocol() {
  echo '{"steps": ['
  for number in $(seq 99); do
    echo "{\"name\": \"Day $number\", \"takes\": \"8h\", \"hands_on\": true,"
    echo " \"wait\": {\"shortest\": \"16h\", \"longest\": \"$1\"}},"
  done
  echo '{"name": "Day 100", "takes": "8h", "hands_on": true}]}'
}

# This is 520 whole weeks, so it has 2,600 working days.
cat > lab.json <<'END'
{"time_zone": "Europe/Berlin", "first_day": "2027-01-04", "last_day": "2036-12-21",
 "staff_hours": [{"days": ["mon", "tue", "wed", "thu", "fri"], "from": "09:00", "to": "17:00"}]}
END

# It can start at just 09:00, on all but the last 99 working days. The header adds a line.
write_protocol unlimited > patient.json
expect_exit 0 windows patient.json lab.json
[ "$(wc -l < out)" -eq 2502 ] || { echo "expected 2,501 windows"; exit 1; }
expect_line 'Mon 2027-01-04 09:00  Mon 2027-01-04 09:00'
expect_line 'Mon 2036-08-04 09:00  Mon 2036-08-04 09:00'

expect_exit 0 timetable patient.json lab.json 2027-01-04T09:00
expect_line 'Day 100  staff  Fri 2027-05-21 09:00  Fri 2027-05-21 17:00'

expect_exit 1 timetable patient.json lab.json 2027-01-04T08:00
expect_line 'This start is unworkable, but 1h of paid extra time would rescue it.'

# With no pause for weekends, 100 days from a Monday have 28 weekend days, of 8 hours each.
write_protocol 16h > hurried.json
expect_exit 1 windows hurried.json lab.json
expect_exit 1 timetable hurried.json lab.json 2027-04-05T09:00
expect_line 'This start is unworkable, but 9d8h of paid extra time would rescue it.'
