// What the running keeper's tasks share. No task runs during another's call, so each is one step.
import tasks
import ./demands { Answer, Demand }
import ./issuer { Outcome }
import ./keeper { Job, Keeper, SignIn }
import ./published { Published }
import ./status { Report }
import ./tokens { Tokens }
import ./vault { Lack, Vault }

// This is woken at each change.
pub const changed = tasks.Notify.new()

pub shared port Shared = State {
  begin_round,
  publish,
  set_problems,
  finish,
  stop,
  has_news,
  next_wake,
  lack,
  report,
  explain,
  demand,
  answer,
  sign_in,
}

pub type State {
  keeper: Keeper,
  shown: Published,
  // Whether anything has happened since the last round began.
  is_dirty: Bool = false,
  is_stopping: Bool = false,
}

// One moment's state. Its vault has to be saved before its jobs are sent or its tokens published.
pub data Round {
  vault: Vault,
  jobs: List<Job>,
  tokens: Tokens,
  successes: List<Int>,
  // The keeper is stopping, and no renewal is left in flight.
  is_last: Bool,
}

pub fn State.new(take keeper: Keeper) -> State {
  State { shown: Published { tokens: keeper.tokens, successes: keeper.successes() }, keeper }
}

fn State.begin_round(edit self, now: Moment) -> Round {
  claim result.vault == @keeper.vault and result.tokens.held == @keeper.tokens.held

  @is_dirty = false
  jobs = if @is_stopping { List<Job>() } else { @keeper.start_due(now) }
  is_last = @is_stopping and not @keeper.schedules.any(schedule => schedule.is_in_flight)
  Round {
    vault: @keeper.vault,
    jobs,
    tokens: @keeper.tokens,
    successes: @keeper.successes(),
    is_last,
  }
}

fn State.publish(edit self, take tokens: Tokens, take successes: List<Int>) {
  @shown.tokens = tokens
  @shown.successes = successes
  changed.wake_all()
}

fn State.set_problems(edit self, take vault_problem: Text?, take file_problems: Map<Int, Text>) {
  @shown.vault_problem = vault_problem
  @shown.file_problems = file_problems
}

fn State.finish(edit self, take job: Job, outcome: Outcome, now: Moment) {
  @keeper.finish(job, outcome, now)
  @note_change()
}

// `refused` is a token that the program has found not to work.
fn State.demand(edit self, account: Size, refused: Text?, now: Moment) -> Demand {
  // The machine may have just woken, with the loop still asleep.
  if @shown.tokens.valid_token(account, now) is none { @note_change() }

  token = refused else return Demand { account }
  successes = @keeper.schedules[account].successes
  if not @keeper.refuse(account, token) { return Demand { account, successes } }
  @note_change()
  Demand { account, successes: successes + 1 }
}

// Also returns a demand for the first token to come from the sign-in. Returns none while it's busy.
fn State.sign_in(edit self, account: Size, token: Text) -> (SignIn, Demand)? {
  outcome = @keeper.sign_in(account, token)
  if outcome is :busy { return none }
  @note_change()
  (outcome, Demand { account, successes: @keeper.schedules[account].successes + 1 })
}

fn State.stop(edit self) {
  @is_stopping = true
  @note_change()
}

fn State.note_change(edit self) {
  @is_dirty = true
  changed.wake_all()
}

fn State.has_news(self) -> Bool { @is_dirty }
fn State.next_wake(self, now: Moment) -> Moment? { @keeper.next_wake(now) }
fn State.lack(self, account: Size) -> Lack? { @keeper.lack(account) }
fn State.report(self, now: Moment) -> Report { status.report(@keeper, @shown, now) }

fn State.explain(self, account: Size, now: Moment) -> Text {
  status.describe(@keeper, @shown, account, now).1
}

fn State.answer(self, demand: Demand, now: Moment) -> Answer? {
  demand.answer(@keeper, @shown, now)
}
