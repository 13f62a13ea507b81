// How the keeper fits device sign-ins in between its renewals.
part of keeper

// Without a rest after each renewal, polls and renewals could keep a pasted sign-in out for good.
const rest_before_poll = 100ms

// One account's sign-in with a code, by its number there.
pub data Ticket { account: Size, number: Size }

// Like a Job, each of these is made here, can't be copied, and is used up when it ends.
pub unique type CodeRequest { pub readonly ticket: Ticket, pub readonly settings: Account }

pub unique type Poll {
  pub readonly account: Size,
  pub readonly settings: Account,
  pub readonly code: DeviceCode,
}

spec fn Keeper.is_polling(self, account: Int) -> Bool {
  0 <= account < @devices.size and @devices[account].is_poll_in_flight
}

spec fn keeps_polls(was: Keeper, now: Keeper) -> Bool {
  every account in 0..was.devices.size {
    if was.is_polling(account) { now.is_polling(account) }
  }
}

// All that an account's state and its demands' answers are worked out from.
pub spec fn keeps_accounts(was: Keeper, now: Keeper) -> Bool {
  identical(now.vault, was.vault)
    and identical(now.tokens, was.tokens)
    and identical(now.schedules, was.schedules)
    and identical(now.last_failures, was.last_failures)
    and identical(now.undone, was.undone)
}

// Begins a sign-in, or shares the one that's open. Returns none if the account has no device_url.
pub fn Keeper.join_device_sign_in(edit self, account: Size, now: Moment) -> Ticket? {
  require account < @accounts.size
  claim keeps_accounts(old self, self)

  if @accounts[account].device_site is none { return none }
  _ = @devices[account].end_if_expired(now)
  Ticket { account, number: @devices[account].join() }
}

// Asking for a code risks no token, so it doesn't wait for a renewal.
pub fn Keeper.start_code_requests(edit self) -> List<CodeRequest> {
  claim keeps_accounts(old self, self)

  var requests = List<CodeRequest>()
  for account, settings in @accounts {
    number = @devices[account].start_request() else continue
    requests.push(CodeRequest { ticket: Ticket { account, number }, settings })
  }

  requests
}

pub fn Keeper.finish_code_request(
  edit self,
  take request: CodeRequest,
  outcome: CodeOutcome,
  now: Moment,
  quote: Str,
) {
  require request.ticket.account < @accounts.size
  claim keeps_accounts(old self, self)

  @devices[request.ticket.account].finish_request(request.ticket.number, outcome, now, quote)
}

// Returns whether there were any.
pub fn Keeper.end_expired_codes(edit self, now: Moment) -> Bool {
  claim keeps_accounts(old self, self)

  var has_ended = false
  for edit device in @devices {
    if device.end_if_expired(now) { has_ended = true }
  }

  has_ended
}

// The clock has stepped forward. That time may not have passed for the issuer.
pub fn Keeper.postpone_polls(edit self, step: Duration) {
  claim keeps_accounts(old self, self)

  for edit device in @devices {
    if device.stage is :polling(polling) { device.hold_poll_until(polling.next_poll + step) }
  }
}

pub fn Keeper.start_polls(edit self, now: Moment) -> List<Poll> {
  claim keeps_accounts(old self, self)

  // Each poll is due, is its account's only one, and has that account's own code and settings.
  claim every poll in result { @is_polling(poll.account) and (old self).is_due(poll, now) }
  claim every i in 0..result.size {
    every j in 0..i { result[i].account != result[j].account }
  }

  var due = List<Turn>()
  for account, device in @devices {
    if device.next_wake() is some(time) and time <= now and not @is_renewal_first(account, now) {
      due.push(Turn { account, urgency: :can_wait(time) })
    }
  }

  var polls = List<Poll>()
  if due.is_empty() { return polls }
  for turn in @take_turns(due) {
    account = turn.account
    if @schedules[account].is_in_flight { continue }
    code = @devices[account].start_poll(now) else continue
    polls.push(Poll { account, settings: @accounts[account], code })
  }

  polls
}

spec fn Keeper.is_due(self, poll: Poll, now: Moment) -> Bool {
  poll.account < @accounts.size
    and identical(poll.settings, @accounts[poll.account])
    and @devices[poll.account].is_due(now)
    and @devices[poll.account].stage is :polling(polling)
    and polling.code.device_code == poll.code
}

fn Keeper.is_renewal_first(self, account: Size, now: Moment) -> Bool {
  require account < @accounts.size

  @schedules[account].is_in_flight or (@next_start(account, now) is some(start) and start <= now)
}

pub fn Keeper.finish_poll(
  edit self,
  take poll: Poll,
  outcome: PollOutcome,
  now: Moment,
  quote: Str,
) {
  require poll.account < @accounts.size
  claim every other in 0..@accounts.size {
    @is_polling(other) == (other != poll.account and (old self).is_polling(other))
  }

  // A sign-in that isn't approved costs the account nothing.
  claim if outcome is not :approved(_, _) { keeps_accounts(old self, self) }

  // The next poll waits out the interval and the Retry-After.
  claim if (old self).is_polling(poll.account) and outcome is :not_yet(_, retry_after) {
    @devices[poll.account].stage is :polling(polling)
      and polling.next_poll >= now + polling.interval
      and polling.next_poll >= now + retry_after
  }

  // An approval leaves no older token to renew with or go back to, and no renewal in flight.
  claim if (old self).is_polling(poll.account) and outcome is :approved(token, some(access)) {
    @vault.credential_for(@accounts[poll.account]) == :held(token)
      and not @vault.stack(@accounts[poll.account].name).is_on_trial()
      and not @is_in_flight(poll.account)
      and (@accounts[poll.account].kind is :child(_) or @tokens.held[poll.account] == access)
  }

  claim changes_only(@accounts[poll.account].name, old @vault, @vault)

  account = poll.account
  if not @devices[account].is_poll_in_flight { return }  // Only another keeper's poll could be.
  accepted = device.Ending.accepted(one_more(@schedules[account].successes), @undone.size)
  match outcome {
    :not_yet(delay, retry_after) => @devices[account].repeat_poll(delay, retry_after, now)
    :failed(problem) => @devices[account].end(:failed(problem + quote))
    :approved(token, some(access)) => {
      @approve(account, token, access, now)
      @devices[account].end(accepted)
    }
    :approved(token, none) => {
      is_accepted = @try_token(account, token)
      @devices[account].end(if is_accepted { accepted } else { :repeated })
    }
  }
}

fn Keeper.approve(edit self, account: Size, token: Str, access: Access, now: Moment) {
  require account < @accounts.size
  proved require not @is_in_flight(account)

  @vault.replace_all(@accounts[account], token)
  @accept(account, access)
  @renew_family_at_once(account)
  @schedules[account].record_approval(now)
  _ = @last_failures.swap_remove(account)
}
