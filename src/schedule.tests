import ./helpers { at }

fn in_flight() -> Schedule {
  var schedule = Schedule.new()
  schedule.start()
  schedule
}

test "a renewal starts as planned, unless it's demanded" {
  var schedule = Schedule.new()
  expect schedule.next_start(at(50), at(10)) == at(50) and schedule.next_start(none, at(10)) is none
  schedule.demand()
  expect schedule.next_start(none, at(10)) == at_once
}

test "a demand is merged into the renewal in flight" {
  var schedule = in_flight()
  schedule.demand()
  schedule.record_success(at(10))
  expect schedule.next_start(at(50), at(10)) == at(50)
}

test "a renewal that's outdated in flight is done again, after a rest" {
  var schedule = in_flight()
  schedule.outdate()
  expect schedule.next_start(at(50), at(10)) is none
  schedule.record_success(at(10))
  expect schedule.next_start(at(50), at(10)) == at(10) + 500ms
}

test "retries slow down to one a minute, and a demand doesn't hurry them" {
  var schedule = Schedule.new()
  for delay in [1, 2, 4, 8, 16, 32, 60, 60] {
    schedule.start()
    schedule.record_failure(at(0), 0s)
    schedule.demand()
    expect schedule.next_start(none, at(0)) == at(delay)
  }
}

test "the issuer's own delay is kept, unless the clock is set back or someone signs in" {
  var schedule = in_flight()
  schedule.record_failure(at(100), 5m)
  expect schedule.next_start(none, at(100)) == at(400)
  expect schedule.next_start(none, at(99)) == at_once
  schedule.renew_at_once()
  expect schedule.next_start(none, at(100)) == at_once
}

test "a success makes the next retry quick again" {
  var schedule = Schedule.new()
  for _ in 0..5 {
    schedule.start()
    schedule.record_failure(at(0), 0s)
  }

  schedule.start()
  schedule.record_success(at(100))
  schedule.start()
  schedule.record_failure(at(200), 0s)
  expect schedule.next_start(none, at(200)) == at(201)
}
