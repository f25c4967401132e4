// Lemmas that tie the minutes that each step pays for to the length of the extra hours.
part of rescue

proof fn length_is_paid_minutes(steps: [Step], lab: Lab, starts: [Int], hours: TimeSet) {
  require is_possible(steps, lab, starts) and is_exact_cover(steps, lab, starts, hours)
  claim hours.length() == paid_minutes(steps, lab, starts, steps.size)

  count_paid_minutes(steps, lab, starts, hours, steps.size, lab.end)
  time_set.length_counts_minutes(hours, lab.start, lab.end)
}

// No two steps overlap, so no minute is paid for twice.
proof fn steps_are_in_order(steps: [Step], lab: Lab, starts: [Int]) {
  require is_possible(steps, lab, starts)
  claim every j in 0..steps.size {
    every i in 0..j { starts[i] + steps[i].minutes <= starts[j] }
  }
}

// At a minute `end` between two steps, the extra hours so far are what the earlier steps pay for.
proof fn count_paid_minutes(
  steps: [Step],
  lab: Lab,
  starts: [Int],
  hours: TimeSet,
  count: Int,
  end: Int,
) {
  require is_possible(steps, lab, starts) and is_exact_cover(steps, lab, starts, hours)
  require 0 <= count <= steps.size and lab.start <= end <= lab.end
  require count == 0 or starts[count - 1] + steps[count - 1].minutes <= end
  require count == steps.size or end <= starts[count]
  claim hours.count(lab.start, end) == paid_minutes(steps, lab, starts, count)
  decreases count

  steps_are_in_order(steps, lab, starts)
  if count == 0 { return }

  (step, start) = (steps[count - 1], starts[count - 1])
  count_paid_minutes(steps, lab, starts, hours, count - 1, start)

  prove hours.count(start, start + step.minutes) == lab.unstaffed_minutes(step, start)
  prove hours.count(start + step.minutes, end) == 0
}

proof fn booking_has_paid_minutes(
  steps: [Step],
  lab: Lab,
  starts: [Int],
  hours: TimeSet,
  booked: Lab,
  count: Int,
  end: Int,
) {
  require is_booking(lab, hours, booked) and is_valid(steps, booked, starts)
  require 0 <= count <= steps.size and lab.start <= end
  require count == 0 or starts[count - 1] + steps[count - 1].minutes <= end
  claim paid_minutes(steps, lab, starts, count) <= hours.count(lab.start, end)
  decreases count

  if count == 0 { return }
  (step, start) = (steps[count - 1], starts[count - 1])
  booking_has_paid_minutes(steps, lab, starts, hours, booked, count - 1, start)
  prove lab.unstaffed_minutes(step, start) <= hours.count(start, start + step.minutes)
}
