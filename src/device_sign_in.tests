// Signing in with a code. Once the keeper has started, `mail` has mail-access-1 and mail-renewal-1.
import sim
import tasks
import server/scenarios {
  CommandResult, FakeResponse, Peers, becomes_true, checkpoint, power_loss, remove_file,
  run_command, set_disk_fault, set_peer, start_command, wait,
}
import ./commands { is_ok, paste, refuse, sign_in_with_code, start_sign_in_with_code, status_of }
import ./world {
  Issuer, approval, clock, code_reply, device_code, error_reply, pending, prompt, saved_vault,
  start_keeper, token_of, with_accounts,
}

with scenarios, Peers = Issuer {}

const signed_in = CommandResult { stdout: "{prompt}\nsigned in to mail\n" }

fn failed_after_prompt(result: CommandResult, word: Str) -> Bool {
  result.exit_code == 1 and result.stdout == "{prompt}\n" and result.stderr.contains(word)
}

fn seconds_since_code(time: Moment) -> Int { (time - Peers.code_times[0]).seconds() }
fn poll_seconds() -> List<Int> { Peers.poll_times.map(time => seconds_since_code(time)) }

// Whether `mail` still has the tokens that it started with. This uses them up.
fn is_unharmed() -> Bool {
  is_ok("mail")
    and run_command("k get mail").stdout == "mail-access-1\n"
    and refuse("mail", "mail-access-1").stdout == "mail-access-2\n"
    and Peers.received["issuer"] == ["mail-renewal-0", "mail-renewal-1"]
}

test "a first sign-in shows its code at once, and its approval serves the family" {
  with_accounts(() => {
    remove_file("k/state/vault.json")
    _ = start_command("k run")
    wait(1s)
    before = run_command("k get mail")
    Peers.poll_replies = [pending(), error_reply(200, "authorization_pending"), approval()]
    command = start_sign_in_with_code()
    wait(200ms)
    expect command.stdout() == "{prompt}\n"
    expect before.exit_code == 3 and run_command("k get mail") == before
    expect run_command("k status").exit_code == 3
    expect status_of("mail").line.ends_with("  nobody has signed in yet; {prompt}")

    expect command.wait_for_exit(7s) == 0 and command.stdout() == signed_in.stdout
    expect poll_seconds() == [2, 4, 6] and token_of("mail") == "B1"
    expect run_command("k get mail").stdout == "B1\n"
    expect run_command("k get inbox").stdout == "inbox-access-1\n"
    wait(1m)
    expect not Peers.received.has("issuer") and Peers.poll_times.size == 3
  })
}

test "polls slow down as they're told, until the sign-in is denied or its code runs out" {
  with_accounts(() => {
    _ = start_keeper()
    (life, word, polls, end): (Int, Str, [Int], Int) =
      each((600, "denied", [5, 15, 35, 55][..], 55), (30, "expired", [5, 15][..], 30))
    Peers.code = code_reply("\"expires_in\": {life}")
    Peers.poll_replies = [
      error_reply(400, "slow_down"),
      FakeResponse { status: 503 },
      pending(),
      error_reply(400, "access_denied"),
    ]

    expect failed_after_prompt(sign_in_with_code(), word)
      and seconds_since_code(clock() + 100ms) == end
    wait(1m)
    expect poll_seconds() == polls and is_unharmed()
  })
}

test "only a given --wait limits the command" {
  with_accounts(() => {
    _ = start_keeper()
    Peers.code = code_reply(`"expires_in": 900, "interval": 300`)
    Peers.poll_replies = [pending(), approval()]
    expect sign_in_with_code() == signed_in and poll_seconds() == [300, 600]
  })
}

test "a sign-in that gets no code says why, and isn't tried again" {
  with_accounts(() => {
    _ = start_keeper()
    expect run_command("k sign-in {each("docs", "inbox", "nobody")} --device").exit_code == 2

    Peers.code = code_reply(`"interval": 2`)
    result = sign_in_with_code()
    expect result.exit_code == 1 and result.stdout == "" and result.stderr.contains("expires_in")
    set_peer("issuer", :status(503))
    expect sign_in_with_code().stderr.contains("the issuer answered 503")
    set_peer("issuer", :ok)
    wait(1m)
    expect Peers.code_times.size == 1 and Peers.poll_times.is_empty() and is_unharmed()
  })
}

test "an approval with no refresh_token changes nothing" {
  with_accounts(() => {
    _ = start_keeper()
    Peers.poll_replies = [FakeResponse { body: `{"access_token": "B1", "expires_in": 3600}` }]
    expect failed_after_prompt(sign_in_with_code(), "refresh_token") and is_unharmed()
  })
}

test "an approval with no access token goes on as if its refresh_token had been pasted" {
  with_accounts(() => {
    _ = start_keeper()
    Peers.poll_replies = [FakeResponse { body: `{"refresh_token": "S1"}` }]
    works = each(true, false)
    if not works { Peers.revoked.add("S1") }
    result = sign_in_with_code()
    expect Peers.received["issuer"] == ["mail-renewal-0", "S1"]
    if works {
      expect result == signed_in and token_of("mail") == "mail-access-2"
    } else {
      expect failed_after_prompt(result, "the earlier sign-in is kept")
      expect becomes_true(2s, () => Peers.received["issuer"].last() == "mail-renewal-1")
    }
  })
}

test "a poll only adds the code to the status, whether it's in flight or has failed" {
  with_accounts(() => {
    _ = start_keeper()
    wait(1s)
    before = run_command("k status").stdout
    line = status_of("mail").line
    Peers.delay_ms = 3000
    Peers.poll_replies = [FakeResponse { status: 500 }, error_reply(400, "invalid_grant")]
    command = start_sign_in_with_code()
    wait(3500ms)
    for _ in 0..11 {
      expect run_command("k status")
        == CommandResult { stdout: before.replace(line, "{line}; {prompt}") }
      wait(1s)
    }

    expect command.wait_for_exit(1s) == 1 and run_command("k status").stdout == before
  })
}

test "a poll in flight doesn't keep a program from being sent for a person" {
  with_accounts(() => {
    Peers.revoked.add("mail-renewal-0")
    _ = start_command("k run")
    wait(1s)
    command = each("get mail", "get label", "replace mail")
    before = run_command("k {command} --wait 1s", input: "old")
    Peers.delay_ms = 3000
    _ = start_sign_in_with_code()
    expect becomes_true(6s, () => Peers.poll_times.size == 1)
    expect before.exit_code == 3 and run_command("k {command} --wait 1s", input: "old") == before
  })
}

test "ten commands share one code, and the sign-in outlives them" {
  with_accounts(() => {
    _ = start_keeper()
    Peers.poll_replies = List.filled(9, pending()) + [approval()]
    results = tasks.map_index(10, _ => run_command("k sign-in mail --device --wait 3s"))
    expect results.all(result => failed_after_prompt(result, "hasn't been approved yet"))
    wait(18s)
    expect Peers.code_times.size == 1 and poll_seconds() == List.filled_by(10, i => 2 * i + 2)
    expect run_command("k get mail").stdout == "B1\n"
  })
}

test "people who wait together get the same result, in any order" {
  sim.set_max_delay(100ms)  // After a longer pause, a command would rightly begin a new sign-in.
  with_accounts(() => {
    _ = start_keeper()
    is_approved = each(true, false)
    Peers.poll_replies = [if is_approved { approval() } else { error_reply(400, "access_denied") }]
    results = simulate(only: [], () => tasks.map_index(3, _ => sign_in_with_code()))
    expect results.all(result => {
      if is_approved { result == signed_in } else { failed_after_prompt(result, "denied") }
    })

    expect Peers.code_times.size == 1 and Peers.poll_times.size == 1
  })
}

// The fake issuer checks that no two of an account's calls overlap.
test "renewals go on between slow polls, and none overwrites the approval" {
  with_accounts(() => {
    var process = start_keeper()
    Peers.delay_ms = 3000
    _ = start_sign_in_with_code()
    for count in 1..=6 {
      expect refuse("mail", "mail-access-{count}")
        == CommandResult { stdout: "mail-access-{count + 1}\n" }
    }

    expect Peers.poll_times.size >= 3
    Peers.poll_replies = [approval()]
    expect becomes_true(10s, () => token_of("mail") == "B1")
    if each(false, true) {
      process.signal(:kill)
      Peers.busy_until.clear()  // A killed keeper's calls no longer count as in flight.
      process = start_keeper()
      wait(1s)
    }

    expect refuse("mail", "B1").exit_code == 0 and Peers.received["issuer"][7..] == ["S1"]
  })
}

test "a program that refuses a token during the approving poll is given the new one" {
  with_accounts(() => {
    _ = start_keeper()
    Peers.delay_ms = 3000
    Peers.poll_replies = [approval()]
    _ = start_sign_in_with_code()
    expect becomes_true(6s, () => Peers.poll_times.size == 1)
    expect refuse("mail", "mail-access-1").stdout == "B1\n"
    wait(1m)
    expect Peers.received["issuer"] == ["mail-renewal-0"]
  })
}

test "the device code only goes to the issuer, and the user code only to the person" {
  with_accounts(() => {
    since = checkpoint()
    process = start_keeper()
    echo = error_reply(each(200, 400), "{device_code} WXYZ-1234")
    Peers.poll_replies = [FakeResponse { ..echo, status: 500 }, each(echo, approval())]
    command = start_sign_in_with_code()
    wait(3s)
    var shown = status_of("mail").line, saved = saved_vault()
    expect command.wait_for_exit(5s) is not none
    shown += command.stdout()
    saved += saved_vault()
    logged = process.stdout() + process.stderr() + command.stderr()
    expect since.places_reached(device_code) == [:peer("issuer")]
    expect not (shown + saved + logged).contains(device_code)
    expect not (saved + logged).contains("WXYZ-1234")
  })
}

test "a pasted sign-in ends it, unless the keeper refuses that" {
  with_accounts(() => {
    _ = start_keeper()
    command = start_sign_in_with_code()
    wait(3s)
    expect paste("mail", "mail-renewal-0").exit_code == 2 and command.wait_for_exit(2s) is none
    expect paste("mail", "typed").exit_code == 0 and command.wait_for_exit(1s) == 1
    wait(1m)
    expect poll_seconds() == [2, 4] and not status_of("mail").line.contains(prompt)
  })
}

test "a pasted sign-in waits for the poll in flight, whose approval is then the earlier token" {
  with_accounts(() => {
    _ = start_keeper()
    Peers.delay_ms = 3000
    is_approved = each(true, false)
    if is_approved { Peers.poll_replies = [approval()] }
    command = start_sign_in_with_code()
    expect becomes_true(6s, () => Peers.poll_times.size == 1)

    Peers.revoked.add("typo")
    expect paste("mail", "typo").stderr.contains("the earlier sign-in is kept")
    expect command.exit_code() == if is_approved { 0 } else { 1 }
    wait(1m)
    kept = if is_approved { "S1" } else { "mail-renewal-1" }
    expect Peers.received["issuer"][1..] == ["typo", kept] and Peers.poll_times.size == 1
  })
}

test "a pasted sign-in gets its turn, though a poll or a renewal is always due" {
  sim.set_max_delay(10ms)
  with_accounts(() => {
    Peers.lives["mail"] = 4
    Peers.delay_ms = 3000
    _ = start_command("k run")
    wait(1s)
    _ = start_sign_in_with_code()
    expect becomes_true(10s, () => Peers.poll_times.size == 1)
    simulate(only: [], () => { _ = paste("mail", "typed", wait: 10s) })
    expect Peers.consumed.has("typed")
  })
}

test "a stop ends the sign-in, once its poll in flight has been answered and saved" {
  with_accounts(() => {
    process = start_keeper()
    Peers.delay_ms = 3000
    (reply, exit_code, token, next) = each(
      (approval(), 0, "B1", "S1"),
      (pending(), 1, "mail-access-1", "mail-renewal-1"),
      (FakeResponse { body: `{"refresh_token": "S1"}` }, 1, "mail-access-1", "S1"),
    )

    Peers.poll_replies = [reply]
    command = start_sign_in_with_code()
    expect becomes_true(6s, () => Peers.poll_times.size == 1)
    process.signal(:term)
    expect command.wait_for_exit(2s) is none and run_command("k status").stderr.contains("running?")
    expect process.wait_for_exit(2s) == 0 and command.wait_for_exit(1s) == exit_code

    power_loss()
    _ = start_keeper()
    wait(1m)
    expect run_command("k get mail").stdout == "{token}\n" and Peers.poll_times.size == 1
    expect refuse("mail", token).exit_code == 0 and Peers.received["issuer"][1..] == [next]
  })
}

test "a stop doesn't wait for a code, or for the next poll" {
  with_accounts(() => {
    process = start_keeper()
    if each(true, false) { set_peer("issuer", :stall) }
    command = start_sign_in_with_code()
    wait(1s)
    process.signal(:term)
    expect process.wait_for_exit(500ms) == 0 and command.wait_for_exit(500ms) == 1
    expect command.stderr().contains("the keeper was stopped") and Peers.poll_times.is_empty()
  })
}

test "a command that hangs up is dropped, and its sign-in goes on" {
  with_accounts(() => {
    process = start_keeper()
    Peers.delay_ms = 3000
    Peers.poll_replies = [approval()]
    command = start_sign_in_with_code()
    wait(each(1s, 4s))
    command.signal(each(:int, :kill))
    expect becomes_true(500ms, () => process.stderr().contains("a caller wasn't answered"))
    expect becomes_true(10s, () => token_of("mail") == "B1")
  })
}

test "an approval isn't published or reported until it can be saved" {
  with_accounts(() => {
    _ = start_keeper()
    Peers.poll_replies = [approval()]
    command = start_sign_in_with_code()
    wait(1s)
    set_disk_fault(:full)
    expect command.wait_for_exit(10s) is none and Peers.poll_times.size == 1
    expect run_command("k get mail").stdout == "mail-access-1\n"
    expect sign_in_with_code().stderr.contains("the vault can't be saved")
      and Peers.code_times.size == 1

    set_disk_fault(:ok)
    expect command.wait_for_exit(2s) == 0 and token_of("mail") == "B1"
  })
}

// The poll is slow, or the round that sent it would publish its own tokens over a leaked one.
test "no program gets an approval's access token while its renewal token can't be saved" {
  with_accounts(() => {
    is_first = each(false, true)
    if is_first { remove_file("k/state/vault.json") }
    _ = start_command("k run")
    wait(1s)
    Peers.delay_ms = 500
    Peers.poll_replies = [approval()]
    _ = start_sign_in_with_code()
    wait(1s)
    set_disk_fault(:full)
    expect becomes_true(5s, () => status_of("mail").line.contains("the vault can't be saved"))

    expect run_command("k get mail --wait 2s").stdout
      == if is_first { "" } else { "mail-access-1\n" }
    waiting = start_command("k replace mail", piped_input: "mail-access-1".bytes)
    expect waiting.wait_for_exit(5s) is none and token_of("mail") != "B1"

    set_disk_fault(:ok)
    expect waiting.wait_for_exit(2s) == 0 and waiting.stdout() == "B1\n"
    expect saved_vault().contains("S1")
  })
}

test "while the vault can't be saved no poll is sent, but the code still runs out" {
  with_accounts(() => {
    _ = start_keeper()
    Peers.code = code_reply(`"expires_in": 10, "interval": 2`)
    command = start_sign_in_with_code()
    wait(1s)
    set_disk_fault(:full)
    _ = start_command("k sign-in docs", piped_input: "typed".bytes)
    expect command.wait_for_exit(10s) == 1 and command.stderr().contains("expired")
    expect Peers.poll_times.is_empty()
  })
}

// `is_joined` has another person begin to wait just after this answer.
type Pace = pending | slow_down | busy | broken | dropped
type Seconds = Int where 0 <= it <= 30
data Answer { pace: Pace, retry_after: Seconds?, is_joined: Bool }
type Answers = List<Answer> where it.size <= 5

test "each poll comes when the issuer asked for it, whoever is waiting" (
  interval: Seconds,
  answers: Answers,
) {
  set_time_limit(120s)
  with_accounts(() => {
    _ = start_keeper()
    Peers.code = code_reply("\"expires_in\": 3000, \"interval\": {interval}")
    _ = start_sign_in_with_code()
    var current = if interval < 1 { 5 } else { Int(interval) }
    var gap = current
    for count, answer in answers {
      reply = match answer.pace {
        :pending => pending()
        :slow_down => error_reply(400, "slow_down")
        :busy => FakeResponse { status: 429 }
        :broken => FakeResponse { status: 502 }
        :dropped => FakeResponse { status: 0 }
      }

      var headers = List<(Text, Text)>()
      if answer.retry_after is some(seconds) { headers.push(("retry-after", "{seconds}")) }
      Peers.poll_replies = [FakeResponse { ..reply, headers }]
      expect becomes_true(1s * (gap + 1), () => Peers.poll_times.size > count)
      times = Peers.code_times + Peers.poll_times
      expect times.size == count + 2 and times[count + 1] - times[count] >= 1s * gap
      if answer.is_joined { _ = start_sign_in_with_code() }

      if answer.pace is :slow_down { current += 5 }
      if answer.pace is :busy | :broken | :dropped { current *= 2 }
      gap = if answer.pace is :dropped { current } else { max(current, answer.retry_after else 0) }
    }
  })
}
