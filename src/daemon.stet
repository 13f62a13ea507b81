// The running keeper. Each renewal has a task of its own, and one loop does all of the writing.
import error
import io
import net
import queue
import system
import tasks
import ./config { Account }
import ./control
import ./issuer { Outcome }
import ./keeper { Job, Keeper }
import ./state { Shared, State, changed }
import ./token_files { TokenFiles }
import ./vault { VaultFile }

// How long it may take to stop: enough for the renewals in flight to end and be saved.
pub const grace = issuer.time_limit + 15s

// A sleep doesn't notice that the machine was suspended or that its clock was set.
const longest_sleep = 10s
const disk_retry = 1s

// Keeps the tokens fresh until the task is canceled.
pub fn run(state_folder: Path, token_folder: Path, accounts: [Account]) {
  proved require config.is_consistent(accounts)

  io.make_private_folders(state_folder)
  io.make_folders(token_folder)
  _lock = io.lock("{state_folder}/lock", 0s) catch io.Error { reason: :busy, .. } {
    fail error.other("another keeper is running in this folder")
  }

  vault_path: Path = "{state_folder}/vault.json"
  files = TokenFiles.open(token_folder, accounts)
  start = Keeper.new(accounts, vault.load(vault_path), files.contents)
  var writer = Writer { vault_file: VaultFile.at(vault_path), files }
  listener = net.listen_at("{state_folder}/socket")

  with Shared = State.new(start) {
    for index, account in accounts { log_if_sign_in_needed(index, account) }
    _ = tasks.all(
      // Canceling a renewal could lose its replacement, so these are left to end by themselves.
      () => tasks.uncanceled(forever, () => keep_fresh(accounts, edit writer)),
      () => {
        control.serve(listener, accounts)
        Net.close(listener)
        Log.line("stopping once the renewals in flight have been saved")
        Shared.stop()
      },
    )
  }
}

fn keep_fresh(accounts: [Account], edit writer: Writer) {
  queue.Queue<Job>.new(accounts.size + 1).feed_workers(
    max_tasks: tasks.unlimited,
    send => loop {
      now = Clock.now()
      is_done = writer.do_round(now, send)
      Shared.set_problems(writer.vault_problem, writer.files.problems)
      writer.log_new_problems(accounts)
      if is_done { return }

      longest = if writer.is_behind() { disk_retry } else { longest_sleep }
      wake = min(Shared.next_wake(now) else now + longest, now + longest)
      _ = changed.wait_until(min(wake - Clock.now(), longest), () => Shared.has_news())
    },
    job => renew(accounts[job.account], job),
  )
}

fn renew(account: Account, job: Job) {
  outcome = tasks.isolated(() => issuer.renew(account, job.secret)) catch tasks.StopReport(_) {
    Outcome.unknown("the keeper failed in the middle of the renewal")
  }

  Shared.finish(job, outcome, Clock.now())
  if outcome.problem() is some(problem) {
    Log.line("account {account.name}: not renewed: {system.unquoted_line(problem)}")
  } else {
    Log.line("account {account.name}: renewed")
  }

  log_if_sign_in_needed(job.account, account)
}

fn log_if_sign_in_needed(index: Size, account: Account) {
  lack = Shared.lack(index) else return
  Log.line("account {account.name}: needs a sign-in: {system.unquoted_line(lack.text)}")
}

type Writer {
  vault_file: VaultFile,
  files: TokenFiles,
  vault_problem: Text? = none,
  logged: Set<Text> = Set(),
}

// Saves what has changed, and only then acts on it. Returns true when the keeper can exit.
fn Writer.do_round(edit self, now: Moment, send: fn(take Job) -> Bool) -> Bool {
  // Nothing is sent or published until the vault of the same moment has been saved.
  claim before send_all(jobs, _) {
    last Shared.begin_round returned round
      and jobs == round.jobs
      and last VaultFile.save(_, saved) returned _
      and saved == round.vault
  }

  claim before TokenFiles.publish(_, tokens) {
    last Shared.begin_round returned round
      and tokens.held == round.tokens.held
      and last VaultFile.save(_, saved) returned _
      and saved == round.vault
  }

  claim before Shared.publish(tokens, _) {
    last TokenFiles.publish(_, written) returned _ and tokens.held == written.held
  }

  round = Shared.begin_round(now)
  @vault_file.save(round.vault) catch e {
    problem = "the vault can't be saved: {e}"
    for job in round.jobs { Shared.finish(job, :not_done(problem, 0s), now) }
    @vault_problem = problem
    return false
  }

  @vault_problem = none
  send_all(round.jobs, send)
  @files.publish(round.tokens)
  Shared.publish(round.tokens, round.successes)
  round.is_last
}

fn send_all(jobs: [Job], send: fn(take Job) -> Bool) {
  for job in jobs {
    if not send(job) { panic("the queue is never closed or canceled") }
  }
}

fn Writer.is_behind(self) -> Bool { @vault_problem is not none or not @files.problems.is_empty() }

// A failed write is tried every second, but only logged once.
fn Writer.log_new_problems(edit self, accounts: [Account]) {
  var lines =
    @files.problems.map((account, problem) => "account {accounts[account].name}: {problem}")
  if @vault_problem is some(problem) { lines.push(problem) }
  for line in lines {
    if not @logged.has(line) { Log.line(system.unquoted_line(line)) }
  }

  @logged = Set.of(lines)
}
