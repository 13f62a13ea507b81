// The keeper's own time, which is the machine's date with its steps back taken out. Every Moment in
// the running keeper is by this clock, and only the files and the status show the machine's.
//
// A step forward is followed, since the time may really have passed, as in a paused virtual
// machine.
import unix { Process }

// The two clocks aren't read at quite the same time. Smaller steps count once they add up to more.
const tolerance = 1s

pub data Reading { date: Moment, uptime: Duration }

// `Clock.monotonic` may stop while the machine sleeps, which would hide a step back as it wakes.
pub fn Reading.now() -> Reading {
  Reading { date: Clock.now(), uptime: 1us * (Process.read_clock(:since_boot) / 1000) }
}

pub type SteadyClock {
  // When the machine started, by this clock. A step forward moves it.
  pub readonly booted_at: Moment,
  // How far the machine's date has been set back in all, and so how far this clock is ahead of it.
  pub readonly lead: Duration = 0s,
}

pub fn SteadyClock.new(first: Reading) -> SteadyClock {
  SteadyClock { booted_at: first.date - first.uptime }
}

pub fn SteadyClock.time_at(edit self, reading: Reading) -> Moment {
  // The time keeps up with the uptime, whatever date since 1970 the machine is set to.
  claim @booted_at >= old @booted_at and @booted_at >= result - reading.uptime
  claim if reading.date >= Moment.epoch() and old @lead >= 0s {
    result + 1s >= old @booted_at + reading.uptime
  }

  behind = (@booted_at + reading.uptime) - (reading.date + @lead)
  if behind > tolerance { @lead += behind }
  now = reading.date + @lead
  @booted_at = max(@booted_at, now - reading.uptime)
  now
}
