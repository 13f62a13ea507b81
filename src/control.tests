import net
import sockets { Credentials, Sockets }
import server/scenarios {
  Behavior, CommandResult, Peers, becomes_true, checkpoint, move_clock, remove_file, run_command,
  set_disk_fault, set_peer, set_peer_behavior, start_command, wait,
}
import ./commands { Status, paste, read_status, refuse, standing, status_of }
import ./world {
  Issuer, child_entry, entry, published, start_keeper, start_with, token_of, with_accounts,
}

with scenarios, Peers = Issuer {}

// Each account's state, from a status that has to have this exit code.
fn states(exit_code: Int) -> Text {
  status = read_status()
  expect status.exit_code == exit_code
  status.rows.map(row => "{row.name}={row.state}").join(" ")
}

test "the status has the expiries that the files have" {
  with_accounts(() => {
    Peers.lives["inbox"] = 9999
    _ = start_keeper()
    wait(1s)
    expect states(0) == "mail=ok inbox=ok label=ok docs=ok"
    Status { exit_code, rows } = read_status()
    expect exit_code == 0
    for row in rows {
      expect published(row.name) is some(file) and row.expiry == "{file.expires_at}"
    }

    expect rows[1].expiry == rows[0].expiry
  })
}

test "the status says which account needs a person" {
  with_accounts(() => {
    Peers.revoked.add("mail-renewal-0")
    _ = start_command("k run")
    wait(1s)
    expect states(3) == "mail=needs-sign-in inbox=waiting label=waiting docs=ok"
    expect run_command("k status").stdout.contains("the issuer rejected its renewal token")
  })
}

test "a child waits for its own root's sign-in, and for no other's" {
  with_accounts(() => {
    _ = start_with([
      entry("mail").finish(),
      entry("chat").finish(),
      child_entry("inbox", "mail"),
      child_entry("room", "chat"),
    ])

    expect run_command("k get inbox") == CommandResult { stdout: "inbox-access-1\n" }
    expect states(3) == "mail=ok chat=needs-sign-in inbox=ok room=waiting"
    expect standing("room") == "waiting: chat needs a sign-in" and status_of("room").expiry == "-"
    expect run_command("k get room") == CommandResult {
      exit_code: 3,
      stderr: "keeper: chat needs a sign-in: nobody has signed in yet\n",
    }
  })
}

test "a renewal that's slow or failing doesn't need a person" {
  with_accounts(() => {
    Peers.delay_ms = 5000
    set_peer("issuer", :status(429))
    _ = start_command("k run")
    wait(500ms)
    expect states(0) == "mail=failing inbox=waiting label=waiting docs=failing"

    set_peer("issuer", :ok)
    wait(7s)
    expect states(0) == "mail=ok inbox=renewing label=waiting docs=ok"
  })
}

test "a full disk is reported, and no single-use token is spent on it" {
  with_accounts(() => {
    _ = start_keeper()
    set_disk_fault(:full)
    move_clock(50m)
    wait(15s)
    expect states(0) == "mail=failing inbox=failing label=failing docs=failing"
    expect Peers.counts["mail"] == 1

    set_disk_fault(:ok)
    wait(20s)
    expect states(0) == "mail=ok inbox=ok label=ok docs=ok" and Peers.counts["mail"] == 2
  })
}

test "a command says so if the keeper isn't running" {
  with_accounts(() => {
    result = run_command("k status")
    expect result.exit_code == 1 and result.stderr.contains("Is it running?")
  })
}

test "a new keeper asks for a sign-in, and then serves the whole family" {
  with_accounts(() => {
    remove_file("k/state/vault.json")
    process = start_command("k run")
    wait(1s)
    expect states(3) == "mail=needs-sign-in inbox=waiting label=waiting docs=needs-sign-in"
    expect process.stderr().count("needs a sign-in: nobody has signed in yet") == 2
    expect paste("mail", "first") == CommandResult { stdout: "signed in to mail\n" }
    expect run_command("k get label").stdout == "label-access-1\n"
    expect states(3) == "mail=ok inbox=ok label=ok docs=needs-sign-in"
  })
}

test "a sign-in that can't work says so" {
  with_accounts(() => {
    _ = start_keeper()
    expect paste("inbox", "token").exit_code == 2
    expect paste("mail", "first").exit_code == 0
    expect paste("mail", "first").exit_code == 2

    Peers.revoked.add("mistyped")
    expect paste("mail", "mistyped").exit_code == 1

    set_peer_behavior("issuer", Behavior { body: `{"access_token": "a", "expires_in": 60}` })
    result = paste("mail", "second")
    expect result.exit_code == 3 and result.stderr.contains("no replacement came back")
  })
}

test "a script that repeats a sign-in can't have a spent token sent again" {
  with_accounts(() => {
    _ = start_keeper()
    expect paste("mail", "mail-renewal-1").exit_code == 0  // The keeper already holds it.
    expect paste("mail", "mail-renewal-1").exit_code == 2
  })
}

test "a token from an old copy of the vault isn't sent again" {
  with_accounts(() => {
    process = start_keeper()
    expect refuse("mail", "mail-access-1").exit_code == 0
    process.signal(:kill)
    _ = start_keeper()
    wait(1s)
    expect paste("mail", "mail-renewal-1").exit_code == 2
    expect refuse("mail", "mail-access-2").stdout == "mail-access-3\n"
  })
}

test "a sign-in doesn't send the token that was spent while it waited" {
  with_accounts(() => {
    Peers.delay_ms = 5000
    _ = start_command("k run")
    wait(1s)
    expect paste("mail", "mail-renewal-0").exit_code == 2
  })
}

test "a sign-in waits for the renewal in flight, and isn't overwritten by it" {
  with_accounts(() => {
    Peers.delay_ms = 5000
    _ = start_command("k run")
    wait(1s)
    expect paste("mail", "early", wait: 1s).exit_code == 1
    expect paste("mail", "new").exit_code == 0
    expect Peers.consumed == Set.of(["mail-renewal-0", "new"])
      and token_of("mail") == "mail-access-2"
  })
}

test "a sign-in ends its children's wait between retries" {
  with_accounts(() => {
    _ = start_keeper()
    Peers.revoked.extend(["mail-access-1", "mail-renewal-1"])
    expect refuse("inbox", "inbox-access-1").exit_code == 3
    wait(70s)
    expect paste("mail", "new").exit_code == 0
    expect becomes_true(2s, () => token_of("inbox") == "inbox-access-2")
  })
}

test "secrets go to the issuer, and not to the log or the status" {
  with_accounts(() => {
    since = checkpoint()
    process = start_keeper()
    expect paste("docs", "typed-secret").exit_code == 0
    status = each(200, 400, 500)
    echo = `{"error": "typed-secret", "error_description": "docs-secret mail-renewal-1"}`
    set_peer_behavior("issuer", Behavior { response: :status(status), body: echo })
    move_clock(50m)
    wait(15s)

    shown = process.stderr() + process.stdout() + run_command("k status").stdout
    for secret in ["typed-secret", "docs-secret", "mail-renewal-1", "mail-access-1"] {
      expect since.places_reached(secret) == [:peer("issuer")] and not shown.contains(secret)
    }
  })
}

test "a caller that waits doesn't hold up the others" {
  with_accounts(() => {
    _ = start_keeper()
    set_peer("issuer", :stall)
    waiting = start_command("k replace mail", piped_input: "mail-access-1".bytes)
    wait(1s)
    expect run_command("k get docs --wait 1s").stdout == "docs-access-1\n"
    expect waiting.exit_code() is none
  })
}

test "a caller that sends nonsense or nothing is dropped, and the keeper carries on" {
  with_accounts(() => {
    process = start_keeper()
    caller = net.connect_at("k/state/socket") catch e { panic("{e}") }
    caller.add(each("", "typed-secret\n", `{"about": "typed-secret"}` + "\n")) catch e {
      panic("{e}")
    }

    wait(11s)
    expect process.stderr().contains("a caller wasn't answered")
    expect not process.stderr().contains("typed-secret")
    expect states(0) == "mail=ok inbox=ok label=ok docs=ok"
  })
}

test "a command gives up on a keeper that's frozen" {
  with_accounts(() => {
    process = start_keeper()
    process.signal(:stop)
    asking = start_command(each("k status", "k get mail --wait 1s"))
    expect asking.wait_for_exit(12s) == 1 and asking.stderr().contains("the keeper didn't answer")
    process.signal(:cont)
  })
}

test "a keeper that's stopping turns callers away at once" {
  with_accounts(() => {
    Peers.delay_ms = 20_000
    process = start_command("k run")
    wait(1s)
    process.signal(:term)
    wait(1s)
    expect run_command("k status").stderr.contains("Is it running?")
  })
}

test "another user gets no token, even if they can reach the socket" {
  with_accounts(() => {
    _ = start_keeper()
    stranger = Credentials { process: 7, user: 1234, group: 0 }
    Sockets.peer_credentials.answer_next(each(:known(stranger), :unknown))
    result = run_command(each("k get mail", "k status", "k sign-in mail"), input: "planted")
    expect result.exit_code == 1 and result.stdout == "" and Peers.counts["mail"] == 1
  })
}

test "no request outlives its caller" {
  with_accounts(() => {
    Peers.delay_ms = 20_000
    process = start_command("k run")
    wait(1s)
    command = each("get", "replace", "sign-in")
    caller = start_command("k {command} mail --wait 1h", piped_input: "typed".bytes)
    wait(1s)
    caller.signal(each(:int, :kill))
    expect becomes_true(1s, () => process.stderr().contains("a caller wasn't answered"))
    wait(1m)
    expect not Peers.consumed.has("typed") and token_of("mail") == "mail-access-1"
  })
}
