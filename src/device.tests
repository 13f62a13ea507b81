import ./helpers { at, code }

// The code came at 0.
fn with_code(given: Code) -> Device {
  var device = Device.new()
  number = device.join()
  expect device.start_request() == number
  device.finish_request(number, :given(given), at(0), "")
  device
}

// The seconds at which the polls come, if they're answered at once in these ways.
fn Device.poll_times(edit self, answers: [(Delay, Duration)]) -> List<Int> {
  var times = List<Int>()
  for (delay, retry_after) in answers {
    now = @next_wake() else panic("the sign-in is open")
    expect @start_poll(now - 1ms) is none
    if @end_if_expired(now) { return times }
    expect @start_poll(now) is not none
    times.push(now.seconds())
    @repeat_poll(delay, retry_after, now)
  }

  times
}

test "slow_down adds 5 s to the interval, and an unavailable issuer doubles it" {
  answers: [(Delay, Duration)] = [
    (:slow_down, 0s),
    (:unavailable, 0s),
    (:pending, 0s),
    (:pending, 0s),
  ]
  var device = with_code(code(5s, 600)), brief = with_code(code(5s, 30))
  expect device.poll_times(answers) == [5, 15, 35, 55]
  expect brief.poll_times(answers) == [5, 15] and brief.endings == [:failed("the code has expired")]
}

test "a longer Retry-After lengthens one wait" {
  var device = with_code(Code { ..code(2s, 600), retry_after: 3s })
  expect device.poll_times([(:pending, 10s), (:pending, 1s), (:pending, 0s)]) == [3, 13, 15]
}

test "a code doesn't run out while its poll is in flight" {
  var device = with_code(code(2s, 3))
  expect device.start_poll(at(2)) is not none and device.start_poll(at(2)) is none
  expect not device.end_if_expired(at(9)) and device.endings.is_empty()
  device.repeat_poll(:pending, 0s, at(9))
  expect device.end_if_expired(at(9)) and device.endings.size == 1 and device.prompt() is none
}

test "people share a sign-in until it ends, and its code is asked for once" {
  var device = Device.new()
  expect device.start_request() is none and device.join() == 0 and device.join() == 0
  expect device.start_request() == 0 and device.join() == 0 and device.start_request() is none
  device.finish_request(0, :failed("no"), at(0), "")
  expect device.endings == [:failed("no")] and device.join() == 1
}

test "a code that comes after its sign-in has ended isn't taken for the next one's" {
  var device = Device.new()
  expect device.join() == 0 and device.start_request() == 0
  device.end(:failed("pasted"))
  expect device.join() == 1 and device.start_request() == 1
  device.finish_request(0, each(:given(code(2s, 600)), :failed("no")), at(0), "")
  expect device.stage is :asking
}
