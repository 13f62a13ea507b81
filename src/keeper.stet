// The keeper's state, and its decisions about which accounts to renew. It does no I/O.
part keeper_device, keeper_queue

import ./config { Account }
import ./device { Device }
import ./issuer { CodeOutcome, DeviceCode, Outcome, PollOutcome }
import ./quotes { Secret }
import ./schedule { Schedule, at_once, one_more }
import ./stack { Lack, Top }
import ./tokens { Access, Tokens }
import ./vault { Vault }

// A renewal in flight. Only this module can make or change one, nobody can copy it, and `finish`
// uses it up. So an account's renewal is in one place at a time, and ends at most once.
pub unique type Job {
  pub readonly account: Size,
  pub readonly settings: Account,
  // The renewal token, or the parent's access token.
  pub readonly secret: Text,
  // Whether the token is from a sign-in that can still give way to an earlier one.
  pub readonly is_on_trial: Bool = false,
  // When the parent's access token expires.
  expiry_limit: Moment? = none,
}

// What's shown of an account's last renewal, if that failed. It decides nothing. `problem` is in
// the keeper's words and `quote` in the issuer's, and a sign-in can end either before the other.
pub data Failure { problem: Text?, quote: Text? }

// A sign-in that failed, and gave way to the earlier one. `successes` is how many times the account
// had been renewed by then, and `quote` is what the issuer said.
pub data Undone { account: Size, successes: Int, was_rejected: Bool, quote: Text }

// An account is known by its position in `accounts`. A copy could start the same renewals again.
pub unique type Keeper {
  pub readonly accounts: List<Account>,
  pub readonly vault: Vault,
  pub readonly tokens: Tokens,
  pub readonly schedules: List<Schedule>,
  pub readonly devices: List<Device>,
  // The token in each renewal in flight, which the account may no longer hold.
  pub readonly sent: Map<Int, Text> = Map(),
  pub readonly last_failures: Map<Int, Failure> = Map(),
  // Oldest first, so that each command that's waiting can find out about its own sign-in.
  pub readonly undone: List<Undone> = [],
  // The children that have had their parent renewed, and haven't had a token since.
  blamed_parent: Set<Int> = Set(),
}
  claim config.is_consistent(@accounts)
  claim @schedules.size == @accounts.size and @tokens.parents.size == @accounts.size
  claim @devices.size == @accounts.size
  // The tokens are kept in order by the config's own parents.
  claim every index, account in @accounts { @tokens.parents[index] == account.parent() }
  // A sent token is recorded for just as long as it's in flight.
  claim every account in 0..@accounts.size { @sent.has(account) == @is_in_flight(account) }
  // A single-use token isn't in the vault while it's in flight.
  claim every account in 0..@accounts.size {
    if @is_in_flight(account) { @is_guarded(account) }
  }
  // An account's poll and its renewal are never in flight together.
  claim every account in 0..@accounts.size { not (@is_in_flight(account) and @is_polling(account)) }
  // A token only enters the vault at the end of a renewal, or from a person.
  claim every method except [finish, sign_in, try_token, finish_poll, approve] {
    gains_nothing(old @vault, @vault)
  }
  // A quote only comes or goes at the end of a renewal, or with a sign-in.
  claim every method except [finish, sign_in, try_token, finish_poll, approve] {
    keeps_quotes(old self, self)
  }
  // Only `finish` ends a renewal.
  claim every method except [finish] { keeps_flights(old self, self) }
  // Only `finish_poll` ends a poll.
  claim every method except [finish_poll] { keeps_polls(old self, self) }

spec fn Keeper.is_in_flight(self, account: Int) -> Bool {
  0 <= account < @schedules.size and @schedules[account].is_in_flight
}

spec fn keeps_flights(was: Keeper, now: Keeper) -> Bool {
  every account in 0..was.schedules.size {
    if was.is_in_flight(account) { now.is_in_flight(account) }
  }
}

spec fn keeps_quotes(was: Keeper, now: Keeper) -> Bool {
  every account: Int { now.quote_of(account) == was.quote_of(account) }
}

spec fn Keeper.is_guarded(self, account: Int) -> Bool {
  0 <= account < @accounts.size
    and if @accounts[account].kind is :single_use {
      @vault.credential(@accounts[account].name) is :missing(_)
    }
}

// A single-use job's token isn't left in its account, even as an earlier one.
pub spec fn is_withdrawn(job: Job, saved: Vault) -> Bool {
  if job.settings.kind is :single_use { not saved.holds(job.settings.name, job.secret) }
}

spec fn gains_nothing(was: Vault, now: Vault) -> Bool {
  every name: Text {
    now.stack(name).top.origin == was.stack(name).top.origin
      and (if now.credential(name) is :held(token) { was.credential(name) == :held(token) })
      and every index, place in now.stack(name).earlier {
        if place.slot is :held(_) { was.stack(name).earlier.get(index) == place }
      }
  }
}

spec fn changes_only(name: Str, was: Vault, now: Vault) -> Bool {
  every other: Text {
    other == name or now.stacks.get(other) == was.stacks.get(other)
  }
}

// The job has its own account's settings, and the token that the keeper holds for it. A renewal
// token was signed in for the origin that the job goes to.
pub spec fn Keeper.is_source_of(self, job: Job) -> Bool {
  job.account < @accounts.size
    and identical(job.settings, @accounts[job.account])
    and if job.settings.kind is :child(parent) {
      @tokens.held.get(parent) is some(some(source))
        and job.secret == source.access_token
        and job.expiry_limit == source.expires_at
    } else {
      @vault.stack(job.settings.name).top
        == Top { credential: :held(job.secret), origin: job.settings.origin }
    }
}

// `found` has the access tokens that an earlier run published.
pub fn Keeper.new(
  take accounts: List<Account>,
  take vault: Vault,
  take found: List<Access?>,
) -> Keeper {
  require found.size == accounts.size
  proved require config.is_consistent(accounts)
  claim result.accounts.size == old accounts.size

  vault.resume(accounts)
  parents = accounts.map(account => account.parent())
  var schedules = List.filled(accounts.size, Schedule.new())

  // The earlier run may have ended between a parent's renewal and its children's.
  for account, parent in parents {
    if parent is not none { schedules[account].outdate() }
  }

  devices = List.filled(accounts.size, Device.new())
  Keeper { accounts, vault, tokens: Tokens.new(parents, found), schedules, devices }
}

// When the account's next renewal may start. It's none if one is in flight, if the account has
// nothing to renew with, or if it's waiting for its parent's renewal.
pub fn Keeper.next_start(self, account: Size, now: Moment) -> Moment? {
  require account < @accounts.size
  claim if result is not none { not @schedules[account].is_in_flight }

  can_renew = match @accounts[account].kind {
    :child(parent) => @tokens.valid_token(parent, now) is not none
    :single_use | :reusable => @vault.credential_for(@accounts[account]) is :held(_)
  }

  if can_renew {
    @schedules[account].next_start(@planned_time(account, now), now)
  } else {
    none
  }
}

fn Keeper.planned_time(self, account: Size, now: Moment) -> Moment? {
  require account < @accounts.size

  access = @tokens.held[account] else return at_once
  if not access.is_valid(now) { return at_once }
  if @tokens.ends_with_parent(account) { none } else { access.renewal_time() }
}

// The first time after `now` at which a renewal or a poll falls due, or a code runs out.
pub fn Keeper.next_wake(self, now: Moment) -> Moment? {
  starts = List.filled_by(@accounts.size, account => @next_start(account, now))
  polls = @devices.filter_map(device => device.next_wake())
  (starts.filter_map(start => start) + polls).filter(time => time > now).min()
}

pub fn Keeper.start_due(edit self, now: Moment) -> List<Job> {
  // An account never has two renewals in flight.
  claim every job in result {
    @is_in_flight(job.account) and not (old self).is_in_flight(job.account)
  }

  claim every i in 0..result.size {
    every j in 0..i { result[i].account != result[j].account }
  }

  // A job's token is the one that was held for it, and a single-use one has now left the vault.
  claim every job in result { (old self).is_source_of(job) }
  claim every job in result { @is_guarded(job.account) and is_withdrawn(job, @vault) }

  var jobs = List<Job>()
  for account in @due_accounts(now) {
    invariant every job in jobs {
      @is_in_flight(job.account) and not (old self).is_in_flight(job.account)
    }

    invariant every job in jobs { is_withdrawn(job, @vault) }
    invariant keeps_flights(old self, self)
    invariant gains_nothing(old @vault, @vault)

    if @start(account) is some(job) { jobs.push(job) }
  }

  jobs
}

fn Keeper.start(edit self, account: Size) -> Job? {
  require account < @accounts.size
  claim if result is some(job) { job.account == account and (old self).is_source_of(job) }
  claim if result is some(job) {
    is_withdrawn(job, @vault) and @sent.get(account) == job.secret
  }

  claim changes_only(@accounts[account].name, old @vault, @vault)

  if @schedules[account].is_in_flight or @devices[account].is_poll_in_flight { return none }
  settings = @accounts[account]
  job = if settings.kind is :child(parent) {
    source = try @tokens.held[parent]
    Job { account, settings, secret: source.access_token, expiry_limit: source.expires_at }
  } else {
    secret = try @vault.check_out(settings)
    Job { account, settings, secret, is_on_trial: @vault.stack(settings.name).is_on_trial() }
  }

  @schedules[account].start()
  @sent[account] = job.secret
  job
}

// `quote` is what the issuer said, as it's added to a message.
pub fn Keeper.finish(edit self, take job: Job, outcome: Outcome, now: Moment, quote: Str) {
  require job.account < @accounts.size
  claim every other in 0..@schedules.size {
    @is_in_flight(other) == (other != job.account and (old self).is_in_flight(other))
  }

  // A replacement is in the vault by the time that its access token can be seen.
  claim if @accounts[job.account].kind is not :child(_) and outcome.replacement() is some(token) {
    @vault.credential(@accounts[job.account].name) == :held(token)
  }

  // Otherwise a single-use account only gets back an earlier token, or the job's own if that's
  // unused.
  claim if (old self).is_in_flight(job.account)
      and @accounts[job.account].kind is :single_use
      and outcome.replacement() is none {
    credential = @vault.credential(@accounts[job.account].name)
    if outcome is :not_done(_, _) {
      credential == :held(job.secret)
    } else {
      credential is :missing(_)
        or (credential is :held(token) and (old @vault).holds(@accounts[job.account].name, token))
        or (outcome.is_rejection()
          and credential == :held(job.secret)
          and (old @vault).stack(@accounts[job.account].name).is_on_trial())
    }
  }

  claim changes_only(@accounts[job.account].name, old @vault, @vault)

  // A failure leaves just its own quote, a success leaves none, and no other account's changes.
  claim if outcome is :issued(_, _) {
    not @last_failures.has(job.account)
  } else {
    @quote_of(job.account) == quote
  }

  claim every other: Int {
    other == job.account or @last_failures.get(other) == (old @last_failures).get(other)
  }

  if outcome is :issued(access, _) {
    // A child ends with the token that it was made from, even if the parent has a newer one by now.
    expires_at = min(access.expires_at, job.expiry_limit else access.expires_at)
    @accept(job.account, Access { ..access, expires_at })
    @schedules[job.account].record_success(now)
  } else {
    @schedules[job.account].record_failure(now, outcome.retry_after())
  }

  _ = @sent.swap_remove(job.account)
  @devices[job.account].hold_poll_until(now + rest_before_poll)
  if outcome.problem() is some(problem) {
    @last_failures[job.account] = Failure { problem, quote }
  } else {
    _ = @last_failures.swap_remove(job.account)
  }

  if @accounts[job.account].kind is :child(parent) {
    if outcome is :token_dead { @blame_parent(job, parent) }
  } else {
    is_undone = @vault.settle(@accounts[job.account].name, job.secret, outcome)
    if is_undone { @record_undone(job.account, outcome, now, quote) }
  }
}

fn Keeper.record_undone(edit self, account: Size, outcome: Outcome, now: Moment, quote: Str) {
  require account < @accounts.size

  was_rejected = outcome.is_rejection()
  @undone.push(Undone { account, successes: @schedules[account].successes, was_rejected, quote })

  // The earlier token doesn't wait out the new one's failures.
  @schedules[account].reset_backoff(now)

  // An issuer that has just lost one token could lose the other, so that waits until it's needed.
  if not was_rejected {
    @schedules[account].skip_retry()

    // With nothing to retry, the account isn't failing. The quote stays, to explain the lost token.
    if edit @last_failures.get(account) is some(failure) { failure.problem = none }
  }
}

fn Keeper.accept(edit self, account: Size, access: Access) {
  require account < @accounts.size

  @tokens.put(account, access)
  @blamed_parent.swap_remove(account)
  for child, parent in @tokens.parents {
    if parent == account { @schedules[child].outdate() }
  }
}

// The parent's token may have been revoked. But if a new one doesn't help, the fault is the
// child's, and the parent isn't renewed for it again.
fn Keeper.blame_parent(edit self, job: Job, parent: Size) {
  require parent < @accounts.size

  is_current = @tokens.held[parent]?.access_token == job.secret
  if is_current and @blamed_parent.add(job.account) { @schedules[parent].demand() }
}

// A program reports that this access token didn't work. Returns whether it's still the account's
// latest. If it isn't, the program only needs the newer one, so latecomers cause no more renewals.
pub fn Keeper.refuse(edit self, account: Size, token: Str) -> Bool {
  require account < @accounts.size

  is_latest = @tokens.held[account]?.access_token == token
  if is_latest { @schedules[account].demand() }
  is_latest
}

// `busy` means that a renewal or a poll is in flight, whose result would overwrite the new token.
pub type SignIn = accepted | busy | is_child | repeated

pub fn Keeper.sign_in(edit self, account: Size, token: Str) -> SignIn {
  require account < @accounts.size
  claim if (old self).is_in_flight(account) or (old self).is_polling(account) {
    @vault.stacks == (old @vault).stacks
  }

  // It ends the account's device sign-in and its quote, unless it's refused.
  claim if result is :accepted {
    @devices[account].stage is :idle and @quote_of(account) is none
  } else {
    identical(@devices, old @devices) and @last_failures == old @last_failures
  }

  claim if result is :accepted { @vault.credential(@accounts[account].name) == :held(token) }
  claim changes_only(@accounts[account].name, old @vault, @vault)

  if @accounts[account].kind is :child(_) { return :is_child }
  if @schedules[account].is_in_flight or @devices[account].is_poll_in_flight { return :busy }
  if not @try_token(account, token) { return :repeated }
  @devices[account].end(:failed("a token was pasted instead"))
  :accepted
}

// Puts a new renewal token on trial. Returns false if the vault refuses it.
fn Keeper.try_token(edit self, account: Size, token: Str) -> Bool {
  require account < @accounts.size
  proved require not @is_in_flight(account)

  if not @vault.sign_in(@accounts[account], token) { return false }
  @renew_family_at_once(account)

  // The issuer's words were about the old token. The problem stays, since the account counts as
  // failing until the new one has been answered.
  if edit @last_failures.get(account) is some(failure) { failure.quote = none }
  true
}

// The account's descendants may have been failing for want of its new sign-in.
fn Keeper.renew_family_at_once(edit self, account: Size) {
  require account < @accounts.size

  for other in account..@schedules.size {
    if other == account or (@schedules[other].failures > 0 and @root_of(other) == account) {
      @schedules[other].renew_at_once()
    }
  }
}

pub fn Keeper.problem_of(self, account: Int) -> Text? { @last_failures.get(account)?.problem }
pub fn Keeper.quote_of(self, account: Int) -> Text? { @last_failures.get(account)?.quote }

pub fn Keeper.successes(self) -> List<Int> { @schedules.map(schedule => schedule.successes) }

// All that the account holds. A single-use token that's in flight is in `sent` instead.
pub fn Keeper.secrets_of(self, account: Size) -> List<Secret> {
  require account < @accounts.size

  var secrets = @vault.secrets_of(@accounts[account].name)
  if @tokens.held[account] is some(access) { secrets.push(Secret(access.access_token)) }
  if @devices[account].stage is :polling(polling) { secrets.extend(polling.code.secrets) }
  for (name, value) in @accounts[account].fields {
    if name == "client_secret" { secrets.push(Secret(value)) }
  }

  secrets
}

// Why a person has to sign in to this account, if they do. Nobody signs in to a child.
pub fn Keeper.lack(self, account: Size) -> Lack? {
  require account < @accounts.size

  if @accounts[account].kind is :child(_) or @schedules[account].is_in_flight { return none }
  if @vault.credential_for(@accounts[account]) is :missing(lack) { lack } else { none }
}

// The account that a person signs in to for this one: itself, or its furthest ancestor.
pub fn Keeper.root_of(self, account: Size) -> Size {
  require account < @accounts.size
  claim result <= account and @accounts[result].kind is not :child(_)
  claim if @accounts[account].kind is not :child(_) { result == account }
  claim is_in_line(@accounts, account, result)
  claim terminates

  var root = account
  while @tokens.parents[root] is some(parent) {
    invariant every ancestor: Int {
      if is_in_line(@accounts, root, ancestor) { is_in_line(@accounts, account, ancestor) }
    }

    root = parent
  }

  root
}

// Whether following the config's parents from `account` leads to `ancestor`, in no steps or more.
pub spec fn is_in_line(accounts: [Account], account: Int, ancestor: Int) -> Bool {
  decreases max(account, 0)

  if account == ancestor { return true }
  0 <= account < accounts.size
    and accounts[account].kind is :child(parent)
    and parent < account
    and is_in_line(accounts, parent, ancestor)
}
