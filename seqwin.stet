// Finds when a multi-day lab protocol can begin. For a chosen start, it gives a timetable or the
// fewest paid extra minutes that would rescue it. A minute is a count since 1970 in UTC.

pub module

import ./src/calendar
import ./src/input
import ./src/planner
import ./src/protocol
import ./src/rescue
import ./src/time_set
import ./src/wall_clock

// What a lab manager supplies.
pub type Minute = protocol.Minute
pub type Length = protocol.Length
pub type Wait = protocol.Wait
pub type Step = protocol.Step
pub type Span = time_set.Span
pub type TimeSet = time_set.TimeSet
pub type Lab = protocol.Lab

// A Lab can be built from shifts and holidays, by the local clock.
pub type WallClock = wall_clock.WallClock
pub const day_minutes = wall_clock.day_minutes
pub type ClockTime = wall_clock.ClockTime
pub type TimeError = wall_clock.TimeError
pub type Weekday = calendar.Weekday
pub type Shift = calendar.Shift
pub type Calendar = calendar.Calendar

// The answers.
pub type Planner = planner.Planner
pub type ProtocolError = planner.ProtocolError
pub type Outcome = rescue.Outcome
pub type Rescue = rescue.Rescue

pub type Invalid = input.Invalid

// Reads a protocol's JSON file.
pub fn read_protocol(bytes: [u8]) -> List<Step> fails Invalid { input.read_protocol(bytes) }

// Reads a lab's JSON file, and returns its clock too.
pub fn read_lab(bytes: [u8]) -> (Lab, WallClock) fails Invalid { input.read_lab(bytes) }

// Returns the earliest of the timetables from this start that need the fewest extra minutes.
pub fn find_rescue(plan: Planner, start: Minute) -> Outcome { rescue.find(plan, start) }
