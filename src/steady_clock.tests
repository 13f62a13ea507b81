import ./helpers { at }

test "the time keeps up with the uptime, and only gains by steps forward" (
  steps: List<(u16, i16)>,
) {
  var reading = Reading { date: at(1_000_000), uptime: 5s }
  var steady = SteadyClock.new(reading), earliest = reading.date, latest = reading.date
  for (passed_ms, step_ms) in steps {
    (passed, step) = (1ms * passed_ms, 1ms * step_ms)
    reading = Reading { date: reading.date + passed + step, uptime: reading.uptime + passed }
    now = steady.time_at(reading)
    latest += passed + max(step, 0s)
    expect earliest + passed - 1s <= now <= latest and now - steady.lead == reading.date
    earliest = max(earliest + passed, now)
  }
}
