// The running keeper. Each call to an issuer has a task of its own, and one loop does all of the
// writing.
import error
import io
import net
import serving
import system
import tasks
import ./config { Account }
import ./control
import ./issuer { CodeOutcome, Outcome, PollOutcome }
import ./keeper { CodeRequest, Job, Keeper, Poll }
import ./outbox { Call, Outbox, WaitingCalls }
import ./quotes { Remark }
import ./state { Shared, State, UnknownAccount, changed, steady_now }
import ./steady_clock { Reading }
import ./token_files { TokenFiles }
import ./vault { Vault, VaultFile }

// How long it may take to stop: enough for the renewals in flight to end and be saved.
pub const grace = issuer.time_limit + 15s

// A sleep doesn't notice that the machine was suspended, its clock was set or a file was deleted.
const longest_sleep = 5s
const disk_retry = 1s

// A busy keeper has too many rounds to list its folder in each one.
const rest_after_listing = 1s

// Keeps the tokens fresh until the task is canceled.
pub fn run(state_folder: Path, token_folder: Path, accounts: [Account]) {
  proved require config.is_consistent(accounts)

  // There's one keeper, and it starts from the vault that it read while it held the folder's lock.
  claim Keeper.new.calls.size <= 1
  claim before vault.load(_) { io.lock returned _ }
  claim before Keeper.new(_, given, _) {
    any vault.load(_) returned saved { given == saved }
  }

  io.make_private_folders(state_folder)
  io.make_folders(token_folder)
  _lock = io.lock("{state_folder}/lock", 0s) catch io.Error { reason: :busy, .. } {
    fail error.other("another keeper is running in this folder")
  }

  vault_path: Path = "{state_folder}/vault.json"
  files = TokenFiles.open(token_folder, accounts)
  start = Keeper.new(accounts, vault.load(vault_path), files.contents)
  var writer = Writer { vault_file: VaultFile.at(vault_path), files }

  // From here on, a log that nobody reads loses lines, and can't hold up a renewal or a save.
  _serving = serving.begin()
  listener = net.listen_at("{state_folder}/socket")

  with Shared = State.new(start, Reading.now()) {
    for index, account in accounts { log_if_sign_in_needed(index, account) }
    _ = tasks.all(
      // Canceling a renewal could lose its replacement, so these are left to end by themselves.
      () => tasks.uncanceled(forever, () => keep_fresh(edit writer)),
      () => tasks.cancel_when(
        () => control.serve(listener, accounts),
        () => stop_when_canceled(listener),
      ),
    )
  }
}

// This can't wait for `serve` to return, since some of its callers wait for the keeper to stop.
fn stop_when_canceled(listener: net.Conn) {
  _ = tasks.sleep(forever)
  Net.close(listener)
  Log.line("stopping once the renewals in flight have been saved")
  Shared.stop()
}

fn keep_fresh(edit writer: Writer) {
  with Outbox = WaitingCalls.new() {
    // The rounds only end once no renewal or poll is in flight, so no token is lost with the
    // workers.
    _ = tasks.race(
      () => do_rounds(edit writer),
      () => tasks.workers(
        max_tasks: tasks.unlimited,
        outbox.wait_for_call,
        call => make_call(call) catch UnknownAccount(e) { Log.line("{e}") },
      ),
    )
  }
}

fn do_rounds(edit writer: Writer) {
  // The outbox is the only way from a round to the issuer.
  claim never uses issuer.renew
  claim never uses issuer.request_code
  claim never uses issuer.poll

  loop {
    now = steady_now()
    is_done = writer.do_round(now) catch UnknownAccount(e) {
      // Later rounds can still save the replacements that are on their way.
      Log.line("{e}")
      false
    }

    Shared.set_problems(writer.vault_problem, writer.files.problems)
    writer.log_new_problems()
    if is_done { return }

    longest = if writer.is_behind() { disk_retry } else { longest_sleep }
    wake = min(Shared.next_wake(now) else now + longest, now + longest)
    _ = changed.wait_until(min(wake - steady_now(), longest), () => Shared.has_news())
  }
}

fn make_call(take call: Call) {
  match take call {
    :renewal(job) => renew(job)
    :code_request(request) => request_code(request)
    :poll(started) => poll(started)
  }
}

// This uses up the job, so no job reaches the issuer twice.
fn renew(take job: Job) {
  // The issuer is asked once, with the job's own token, and only while the job is in flight.
  claim issuer.renew.calls.size <= 1
  claim before issuer.renew(account, secret, _, _) {
    identical(account, job.settings) and secret == job.secret and Shared.finish never called
  }

  // The job ends with the issuer's answer, or else with its token in doubt.
  claim Shared.finish called
  claim before Shared.finish(_, outcome, _, _) {
    outcome is :unknown(_) or any issuer.renew(_, _, _, _) returned answer { answer.0 == outcome }
  }

  now = steady_now()
  (outcome, remark) = tasks.isolated(
    () => issuer.renew(job.settings, job.secret, now, job.is_on_trial)
  ) catch tasks.StopReport(_) {
    (Outcome.unknown("the keeper failed in the middle of the renewal"), Remark.empty())
  }

  (index, account) = (job.account, job.settings)
  quote = Shared.finish(job, outcome, steady_now(), remark)
  if outcome.problem() is some(problem) {
    Log.line("account {account.name}: not renewed: {system.unquoted_line(problem + quote)}")
  } else {
    Log.line("account {account.name}: renewed")
  }

  log_if_sign_in_needed(index, account)
}

fn request_code(take request: CodeRequest) {
  claim issuer.request_code.calls.size <= 1
  claim before issuer.request_code(account, _) { identical(account, request.settings) }

  now = steady_now()
  (outcome, remark) = tasks.isolated(
    () => issuer.request_code(request.settings, now)
  ) catch tasks.StopReport(_) {
    (CodeOutcome.failed("the keeper failed in the middle of the request"), Remark.empty())
  }

  name = request.settings.name
  quote = Shared.finish_code_request(request, outcome, steady_now(), remark)
  if outcome is :failed(problem) { log_failed_sign_in(name, problem + quote) }
}

fn poll(take started: Poll) {
  // The issuer is asked once, with the poll's own code, and only while the poll is in flight.
  claim issuer.poll.calls.size <= 1
  claim before issuer.poll(account, code, _) {
    identical(account, started.settings)
      and code == started.code
      and Shared.finish_poll never called
  }

  // The poll ends with the issuer's answer, or else as if there had been none.
  claim Shared.finish_poll called
  claim before Shared.finish_poll(_, outcome, _, _) {
    outcome is :not_yet(:unavailable, _)
      or any issuer.poll(_, _, _) returned answer { answer.0 == outcome }
  }

  now = steady_now()
  (outcome, remark) = tasks.isolated(
    () => issuer.poll(started.settings, started.code, now)
  ) catch tasks.StopReport(_) {
    (PollOutcome.not_yet(:unavailable, 0s), Remark.empty())
  }

  name = started.settings.name
  quote = Shared.finish_poll(started, outcome, steady_now(), remark)
  match outcome {
    :approved(_, _) => Log.line("account {name}: a device sign-in was approved")
    :failed(problem) => log_failed_sign_in(name, problem + quote)
    :not_yet(_, _) => {}
  }
}

fn log_failed_sign_in(name: Str, problem: Str) {
  Log.line("account {name}: a device sign-in failed: {system.unquoted_line(problem)}")
}

fn log_if_sign_in_needed(index: Size, account: Account) {
  lack = Shared.lack(index) else return
  Log.line("account {account.name}: needs a sign-in: {system.unquoted_line(lack.text)}")
}

type Writer {
  vault_file: VaultFile,
  files: TokenFiles,
  vault_problem: Text? = none,
  next_listing: Moment = Moment.epoch(),
  logged: Set<Text> = Set(),
}

// Saves what has changed, and only then acts on it. Returns true when the keeper can exit.
fn Writer.do_round(edit self, now: Moment) -> Bool {
  // Nothing is sent or published until the vault of the same moment has been saved.
  claim Shared.begin_round.calls.size <= 1
  claim before Outbox.add(jobs) {
    any Shared.begin_round(_) returned round {
      identical(jobs, round.jobs) and was_saved(round.vault)
    }
  }

  claim before Outbox.add_device_calls(requests, polls) {
    any Shared.begin_round(_) returned round {
      identical(requests, round.code_requests)
        and identical(polls, round.polls)
        and was_saved(round.vault)
    }
  }

  claim before TokenFiles.publish(_, tokens, _) {
    any Shared.begin_round(_) returned round {
      tokens.held == round.tokens.held and was_saved(round.vault)
    }
  }

  claim before Shared.publish(tokens, _) {
    last TokenFiles.publish(_, written, _) returned _ and tokens.held == written.held
  }

  round = Shared.begin_round(now)
  @vault_file.save(take round.vault) catch e {
    problem = "the vault can't be saved: {e}"
    for job in take round.jobs {
      _ = Shared.finish(job, :not_done(problem, 0s), now, Remark.empty())
    }

    for request in take round.code_requests {
      _ = Shared.finish_code_request(request, :failed(problem), now, Remark.empty())
    }

    for unsent in take round.polls {
      _ = Shared.finish_poll(unsent, :not_yet(:pending, 0s), now, Remark.empty())
    }

    @vault_problem = problem
    return false
  }

  @vault_problem = none
  Outbox.add(take round.jobs)
  Outbox.add_device_calls(take round.code_requests, take round.polls)
  if now >= @next_listing {
    @files.note_deletions()
    @next_listing = now + rest_after_listing
  }

  if round.tokens.held.size != @files.names.size { fail UnknownAccount {} }
  @files.publish(round.tokens, round.lead)
  Shared.publish(round.tokens, round.successes)
  round.is_last
}

spec fn was_saved(wanted: Vault) -> Bool {
  last VaultFile.save(_, saved) returned _ and saved == wanted
}

fn Writer.is_behind(self) -> Bool { @vault_problem is not none or not @files.problems.is_empty() }

// A failed write is tried every second, but only logged once.
fn Writer.log_new_problems(edit self) {
  var lines =
    @files.problems.map((account, problem) => "account {@files.names[account]}: {problem}")
  if @vault_problem is some(problem) { lines.push(problem) }
  for line in lines {
    if not @logged.has(line) { Log.line(system.unquoted_line(line)) }
  }

  @logged = Set.of(lines)
}
