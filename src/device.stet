// One account's device sign-ins: how far the latest has come, and when it may poll. It does no I/O.
import ./issuer { Code, CodeOutcome, Delay, DeviceCode, Interval }

// `accepted` means that the vault has the new renewal token. It has worked once the account has
// been renewed `successes` times, and `undone_count` sign-ins had been undone before it. `repeated`
// means that it was refused, as a pasted one would be.
pub type Ending = accepted(successes: Int, undone_count: Size) | repeated | failed(problem: Text)

// The interval starts as the code's, and grows.
pub data Polling { code: Code, interval: Interval, next_poll: Moment }

pub type Stage = idle | wanted | asking | polling(Polling)

// A sign-in's number is its position in `endings`, so a command can find its own however late it
// asks.
pub type Device {
  pub readonly stage: Stage = :idle,
  pub readonly is_poll_in_flight: Bool = false,
  pub readonly endings: List<Ending> = [],
}
  // A sign-in doesn't end until its poll has been answered.
  claim if @is_poll_in_flight { @stage is :polling(_) }
  // Nothing brings a sign-in's next poll forward, or shortens its interval.
  claim every method {
    if old @stage is :polling(was) and @stage is :polling(now) {
      now.next_poll >= was.next_poll and now.interval >= was.interval
    }
  }

pub fn Device.new() -> Device { Device {} }

// Begins a sign-in, unless there's one to share. Returns its number.
pub fn Device.join(edit self) -> Size {
  claim if old @stage is not :idle { identical(self, old self) }

  if @stage is :idle { @stage = :wanted }
  @endings.size
}

// Returns the number of a sign-in whose code has to be asked for, but only once.
pub fn Device.start_request(edit self) -> Size? {
  if @stage is not :wanted { return none }
  @stage = :asking
  @endings.size
}

// The sign-in that asked may have ended by now, and then its code is dropped.
pub fn Device.finish_request(
  edit self,
  number: Size,
  outcome: CodeOutcome,
  now: Moment,
  quote: Str,
) {
  claim if old @stage is :asking and @stage is :polling(polling) {
    outcome is :given(code)
      and polling.interval == code.interval
      and polling.next_poll >= now + code.interval
      and polling.next_poll >= now + code.retry_after
  }

  if @stage is not :asking or number != @endings.size { return }
  match outcome {
    :given(code) => {
      next_poll = now + max(code.interval, code.retry_after)
      @stage = :polling(Polling { code, interval: code.interval, next_poll })
    }
    :failed(problem) => @end(:failed(problem + quote))
  }
}

pub fn Device.prompt(self) -> Text? {
  if @stage is :polling(polling) { polling.code.prompt } else { none }
}

// When the sign-in next has to poll, or its code runs out.
pub fn Device.next_wake(self) -> Moment? {
  :polling(polling) = @stage else return none
  if @is_poll_in_flight { none } else { min(polling.next_poll, polling.code.expires_at) }
}

// Returns the code to send, if a poll is due.
pub fn Device.start_poll(edit self, now: Moment) -> DeviceCode? {
  claim (result is not none) == (old self).is_due(now)
  claim @is_poll_in_flight == (old @is_poll_in_flight or result is not none)

  :polling(polling) = @stage else return none
  if @is_poll_in_flight or now < polling.next_poll or now >= polling.code.expires_at { return none }
  code = polling.code.device_code
  @is_poll_in_flight = true
  code
}

pub spec fn Device.is_due(self, now: Moment) -> Bool {
  not @is_poll_in_flight
    and @stage is :polling(polling)
    and polling.next_poll <= now < polling.code.expires_at
}

// The poll has been answered, and has to be repeated.
pub fn Device.repeat_poll(edit self, delay: Delay, retry_after: Duration, now: Moment) {
  claim if old @stage is :polling(was) {
    @stage is :polling(polling)
      and polling.next_poll >= now + polling.interval
      and polling.next_poll >= now + retry_after
      and (if delay is :slow_down { polling.interval == was.interval + 5s })
      and (if delay is :unavailable { polling.interval == was.interval + was.interval })
  }

  @is_poll_in_flight = false
  if edit @stage is :polling(polling) {
    match delay {
      :pending => {}
      :slow_down => polling.interval = polling.interval + 5s
      :unavailable => polling.interval = polling.interval + polling.interval
    }

    polling.next_poll = max(polling.next_poll, now + max(polling.interval, retry_after))
  }
}

pub fn Device.hold_poll_until(edit self, time: Moment) {
  claim @is_poll_in_flight == old @is_poll_in_flight

  if edit @stage is :polling(polling) { polling.next_poll = max(polling.next_poll, time) }
}

// Returns whether it did. A poll in flight may still bring an approval, so that's waited for.
pub fn Device.end_if_expired(edit self, now: Moment) -> Bool {
  claim @is_poll_in_flight == old @is_poll_in_flight

  :polling(polling) = @stage else return false
  if @is_poll_in_flight or now < polling.code.expires_at { return false }
  @end(:failed(issuer.code_expired))
  true
}

// Ends the sign-in, if there is one. Any poll has to have been answered.
pub fn Device.end(edit self, take ending: Ending) {
  if @stage is :idle { return }
  @is_poll_in_flight = false
  @stage = :idle
  @endings.push(ending)
}
