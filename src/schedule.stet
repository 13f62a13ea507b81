// When one account may start its next renewal.
import backoff

const first_retry = 1s
const slowest_retry = 1m

// This keeps a program that refuses every token from flooding the issuer.
const rest_after_success = 500ms

// Earlier than any clock's time, for a renewal that's already due.
pub const at_once = Moment.epoch()

data Pause { from: Moment, until: Moment }

pub type Schedule {
  pub readonly is_in_flight: Bool = false,
  pub readonly successes: Int = 0,
  // The number of renewals that have failed since the last success.
  pub readonly failures: Int = 0,
  // Whether a renewal is needed ahead of the plan.
  is_wanted: Bool = false,
  // Whether a program or a child has found that the latest token doesn't work.
  is_demanded: Bool = false,
  pause: Pause? = none,
}

// For counting renewals. At two a second, the limit is over 100 billion years away.
pub fn one_more(count: Int) -> Int { count.saturating_add(1) }

pub fn Schedule.new() -> Schedule { Schedule {} }

// When the next renewal may start, or none if there's no call for one. `planned` is the time that
// the token's own life calls for.
pub fn Schedule.next_start(self, planned: Moment?, now: Moment) -> Moment? {
  claim if @is_in_flight { result is none }

  if @is_in_flight { return none }
  due = if @is_wanted { at_once } else { try planned }

  // If the clock has been set back to before the pause, the pause is over.
  if @pause is some(pause) and pause.from <= now { max(due, pause.until) } else { due }
}

// Asks for a new token. A renewal that's in flight will do.
pub fn Schedule.demand(edit self) {
  @is_demanded = true
  if not @is_in_flight { @is_wanted = true }
}

// Asks for a new token because what it's made from has changed. A renewal that's in flight won't
// do.
pub fn Schedule.outdate(edit self) { @is_wanted = true }

// Asks for a new token without waiting out the failures of an earlier sign-in.
pub fn Schedule.renew_at_once(edit self) {
  @is_wanted = true
  @failures = 0
  @pause = none
}

// Has the next retry come as soon as a first one does.
pub fn Schedule.reset_backoff(edit self, now: Moment) {
  @failures = 0
  @pause = Pause { from: now, until: now + first_retry }
}

// Goes back to the plan after a failure, unless someone is waiting for a new token.
pub fn Schedule.skip_retry(edit self) { @is_wanted = @is_demanded }

pub fn Schedule.start(edit self) {
  proved require not @is_in_flight

  @is_in_flight = true
  @is_wanted = false
}

pub fn Schedule.record_success(edit self, now: Moment) {
  @is_in_flight = false
  @is_demanded = false
  @successes = one_more(@successes)
  @failures = 0
  @pause = Pause { from: now, until: now + rest_after_success }
}

// A device sign-in has brought a token, which does for any renewal that was wanted.
pub fn Schedule.record_approval(edit self, now: Moment) {
  @record_success(now)
  @is_wanted = false
}

pub fn Schedule.record_failure(edit self, now: Moment, retry_after: Duration) {
  @is_in_flight = false
  @is_wanted = true
  @failures = one_more(@failures)
  delay = max(retry_after, backoff.delay_after(@failures, first_retry, slowest_retry))
  @pause = Pause { from: now, until: now + delay }
}
