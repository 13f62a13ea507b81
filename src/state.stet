// What the running keeper's tasks share. No task runs during another's call, so each is one step.
//
// A panic in a step would end the keeper, and cost a sign-in for each single-use token in flight.
must not panic

import tasks
import ./demands { Answer, Demand, Trial, TrialAnswer }
import ./device { Ending }
import ./issuer { CodeOutcome, Outcome, PollOutcome }
import ./keeper { CodeRequest, Job, Keeper, Poll, SignIn, Ticket }
import ./published { Published }
import ./quotes { Remark, Secret, Secrets }
import ./schedule { one_more }
import ./stack { Lack }
import ./status { Report }
import ./steady_clock { Reading, SteadyClock }
import ./tokens { Tokens }
import ./vault { Vault }

// This is woken at each change.
pub const changed = tasks.Notify.new()

pub shared port Shared = State {
  time_at,
  begin_round,
  publish,
  set_problems,
  finish,
  stop,
  has_news,
  next_wake,
  lack,
  report,
  explain,
  demand,
  answer,
  sign_in,
  answer_trial,
  join_device_sign_in,
  finish_code_request,
  finish_poll,
  prompt,
  ending,
}

pub type State {
  keeper: Keeper,
  shown: Published,
  clock: SteadyClock,
  // What to leave out of a quote. Each secret is added as it comes, from a person or in a reply.
  secrets: Secrets,
  // Whether anything has happened since the last round began.
  is_dirty: Bool = false,
  is_stopping: Bool = false,
}
  claim @shown.covers(@keeper.accounts.size)
  // A token is only shown once a round has saved its vault, whether a renewal or a poll brought it.
  claim every method except [publish] {
    @shown.tokens.held == (old @shown).tokens.held and @shown.successes == (old @shown).successes
  }

// No proof can tell which accounts another task has in mind, so each call's are checked before it
// changes anything. Only a bug could cause this, and it then fails just that call.
pub data UnknownAccount {}

pub UnknownAccount is Shown {
  fn text(self) -> LogLine {
    "the keeper has a bug, and was asked about an unknown account"
  }
}

fn State.check(self, account: Size) {
  claim succeeds == (account < @keeper.accounts.size)

  if account >= @keeper.accounts.size { fail UnknownAccount {} }
}

// One moment's state. Its vault has to be saved before its jobs are sent or its tokens published.
pub data Round {
  vault: Vault,
  jobs: List<Job>,
  code_requests: List<CodeRequest>,
  polls: List<Poll>,
  tokens: Tokens,
  successes: List<Int>,
  // How far the tokens' times are ahead of the machine's clock.
  lead: Duration,
  // The keeper is stopping, and no renewal or poll is left in flight.
  is_last: Bool,
}

pub fn State.new(take keeper: Keeper, started: Reading) -> State {
  shown = Published { tokens: keeper.tokens, successes: keeper.successes() }

  // The vault also has the tokens of accounts that have left the config.
  var secrets = Secrets.new()
  for name, _ in keeper.vault.stacks { secrets.remember(name, keeper.vault.secrets_of(name)) }
  for index, account in keeper.accounts { secrets.remember(account.name, keeper.secrets_of(index)) }
  State { keeper, shown, clock: SteadyClock.new(started), secrets }
}

// What the account holds, what came in a reply to it, and the token in its renewal in flight.
fn State.own_secrets(self, account: Size, replied: [Secret]) -> List<Secret> {
  require account < @keeper.accounts.size

  var own = @keeper.secrets_of(account) + replied
  if @keeper.sent.get(account) is some(token) { own.push(Secret(token)) }
  own
}

fn State.remember_secrets(edit self, account: Size, own: [Secret]) {
  require account < @keeper.accounts.size

  @secrets.remember(@keeper.accounts[account].name, own)
}

// Every reply passes through here, so that its secrets are remembered even if it has no words.
fn State.quote(edit self, account: Size, remark: Remark) -> Text {
  require account < @keeper.accounts.size

  own = @own_secrets(account, remark.secrets)
  @remember_secrets(account, own)
  @secrets.quote(remark, own)
}

// The tasks use this in place of `Clock.now`, which can be set back.
pub fn steady_now() -> Moment { Shared.time_at(Reading.now()) }

fn State.time_at(edit self, reading: Reading) -> Moment {
  (lead, booted_at) = (@clock.lead, @clock.booted_at)
  now = @clock.time_at(reading)
  if @clock.booted_at > booted_at { @keeper.postpone_polls(@clock.booted_at - booted_at) }
  if @clock.lead != lead { @note_change() }  // The times in the files have to move too.
  now
}

fn State.begin_round(edit self, now: Moment) -> Round {
  claim result.vault == @keeper.vault and result.tokens.held == @keeper.tokens.held

  // Each job has the token that was held for it, and the vault to be saved has no single-use one.
  claim every job in result.jobs {
    (old @keeper).is_source_of(job)
      and keeper.is_withdrawn(job, result.vault)
      and if job.settings.kind is :single_use {
        result.vault.credential(job.settings.name) is :missing(_)
      }
  }

  @is_dirty = false
  if @keeper.end_expired_codes(now) { changed.wake_all() }
  jobs = if @is_stopping { List<Job>() } else { @keeper.start_due(now) }
  code_requests = if @is_stopping { List<CodeRequest>() } else { @keeper.start_code_requests() }
  polls = if @is_stopping { List<Poll>() } else { @keeper.start_polls(now) }
  is_last = @is_stopping
    and not @keeper.schedules.any(schedule => schedule.is_in_flight)
    and not @keeper.devices.any(device => device.is_poll_in_flight)
  Round {
    vault: @keeper.vault,
    jobs,
    code_requests,
    polls,
    tokens: @keeper.tokens,
    successes: @keeper.successes(),
    lead: @clock.lead,
    is_last,
  }
}

fn State.publish(edit self, take tokens: Tokens, take successes: List<Int>) fails UnknownAccount {
  claim @shown.tokens.held == if succeeds { (old tokens).held } else { (old @shown).tokens.held }

  count = @keeper.accounts.size
  if tokens.held.size != count or successes.size != count { fail UnknownAccount {} }
  @shown.tokens = tokens
  @shown.successes = successes
  changed.wake_all()
}

fn State.set_problems(edit self, take vault_problem: Text?, take file_problems: Map<Int, Text>) {
  @shown.vault_problem = vault_problem
  @shown.file_problems = file_problems
}

// Returns the quote to log with a failure.
fn State.finish(edit self, take job: Job, outcome: Outcome, now: Moment, remark: Remark) -> Text
    fails UnknownAccount {
  claim if succeeds { Keeper.finish called }
  claim before Keeper.finish(_, _, given, _, _) { given == outcome }

  @check(job.account)
  quote = @quote(job.account, remark)
  @keeper.finish(job, outcome, now, quote)
  @note_change()
  quote
}

// `refused` is a token that the program has found not to work.
fn State.demand(edit self, account: Size, refused: Text?, now: Moment) -> Demand
    fails UnknownAccount {
  claim if succeeds { result.account == account and result.refused == refused }

  @check(account)

  // The machine may have just woken, with the loop still asleep.
  if @shown.tokens.valid_token(account, now) is none { @note_change() }

  token = refused else return Demand { account }
  successes = @keeper.schedules[account].successes
  if not @keeper.refuse(account, token) { return Demand { account, successes, refused } }
  @note_change()
  Demand { account, successes: one_more(successes), refused }
}

// Also returns a demand for the first token to come from the sign-in. Returns none while it's busy.
fn State.sign_in(edit self, account: Size, token: Text) -> (SignIn, Trial)? fails UnknownAccount {
  @check(account)
  outcome = @keeper.sign_in(account, token)
  if outcome is :busy { return none }

  // Another account's reply could repeat the token before this one's has come.
  if outcome is :accepted { @remember_secrets(account, @own_secrets(account, [])) }
  @note_change()
  demand = Demand { account, successes: one_more(@keeper.schedules[account].successes) }
  (outcome, Trial { demand, undone_count: @keeper.undone.size })
}

fn State.join_device_sign_in(edit self, account: Size, now: Moment) -> Ticket?
    fails UnknownAccount {
  @check(account)
  ticket = try @keeper.join_device_sign_in(account, now)
  @note_change()
  ticket
}

// Returns the quote to log with a failure.
fn State.finish_code_request(
  edit self,
  take request: CodeRequest,
  outcome: CodeOutcome,
  now: Moment,
  remark: Remark,
) -> Text fails UnknownAccount {
  @check(request.ticket.account)
  quote = @quote(request.ticket.account, remark)
  @keeper.finish_code_request(request, outcome, now, quote)
  @note_change()
  quote
}

// Returns the quote to log with a failure.
fn State.finish_poll(
  edit self,
  take poll: Poll,
  outcome: PollOutcome,
  now: Moment,
  remark: Remark,
) -> Text fails UnknownAccount {
  claim if succeeds { Keeper.finish_poll called }
  claim before Keeper.finish_poll(_, _, given, _, _) { given == outcome }

  @check(poll.account)
  quote = @quote(poll.account, remark)
  @keeper.finish_poll(poll, outcome, now, quote)
  @note_change()
  quote
}

fn State.stop(edit self) {
  @is_stopping = true
  @note_change()
}

fn State.note_change(edit self) {
  @is_dirty = true
  changed.wake_all()
}

fn State.has_news(self) -> Bool { @is_dirty }
fn State.next_wake(self, now: Moment) -> Moment? { @keeper.next_wake(now) }
fn State.report(self, now: Moment) -> Report { status.report(@keeper, @shown, now, @clock.lead) }

fn State.lack(self, account: Size) -> Lack? fails UnknownAccount {
  @check(account)
  @keeper.lack(account)
}

fn State.explain(self, account: Size, now: Moment) -> Text fails UnknownAccount {
  @check(account)
  status.describe(@keeper, @shown, account, now, @clock.lead).1
}

fn State.answer(self, demand: Demand, now: Moment) -> Answer? fails UnknownAccount {
  claim if succeeds and result is some(:token(token)) {
    @shown.tokens.held[demand.account]?.access_token == token
  }

  @check(demand.account)
  demand.answer(@keeper, @shown, now)
}

fn State.answer_trial(self, trial: Trial, now: Moment) -> TrialAnswer? fails UnknownAccount {
  account = trial.demand.account
  @check(account)
  if trial.answer(@keeper, @shown, now) is some(answer) { return answer }
  is_published = @shown.successes[account] >= @keeper.schedules[account].successes
  if @is_stopping and is_published { :stopped } else { none }
}

// What the person has to do, while this sign-in is open and has its code.
fn State.prompt(self, ticket: Ticket) -> Text? fails UnknownAccount {
  @check(ticket.account)
  device = @keeper.devices[ticket.account]
  if ticket.number == device.endings.size { device.prompt() } else { none }
}

fn State.ending(self, ticket: Ticket) -> Ending? fails UnknownAccount {
  @check(ticket.account)
  device = @keeper.devices[ticket.account]
  if device.endings.get(ticket.number) is some(ending) { return ending }
  if @is_stopping and not device.is_poll_in_flight {
    :failed("the keeper was stopped")
  } else {
    none
  }
}
