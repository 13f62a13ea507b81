// A pasted token fails, and the account goes back to the one before. Once the keeper has started,
// `mail` has mail-access-1 and mail-renewal-1.
import sim
import tasks
import server/scenarios {
  CommandResult, FakeResponse, HostProcess, Peers, becomes_true, remove_file, set_peer,
  start_command, wait,
}
import ./commands { is_ok, is_undone, paste, refuse }
import ./world {
  Issuer, busy_for, entry, error_reply, start_keeper, start_with, stop, with_accounts,
}

with scenarios, Peers = Issuer {}

test "a mistyped sign-in leaves the earlier one working" {
  with_accounts(() => {
    _ = start_keeper()
    Peers.revoked.add("typo")
    expect is_undone(paste("mail", "typo", wait: 5s)) and becomes_true(5s, () => is_ok("mail"))
    expect Peers.received["issuer"] == ["mail-renewal-0", "typo", "mail-renewal-1"]
  })
}

test "a pasted token gives way at a 400, 401 or 403" {
  with_accounts(() => {
    _ = start_keeper()
    Peers.refusals["typo"] = error_reply(each(400, 401, 403), "invalid_request")
    expect is_undone(paste("mail", "typo", wait: 5s)) and becomes_true(5s, () => is_ok("mail"))
    expect Peers.received["issuer"] == ["mail-renewal-0", "typo", "mail-renewal-1"]
  })
}

test "a reusable account's pasted token gives way at a 200 with neither token" {
  with_accounts(() => {
    _ = start_with([entry("mail").put("single_use", false).finish()])
    Peers.refusals["typo"] = error_reply(200, "bad_refresh_token")
    expect is_undone(paste("mail", "typo", wait: 5s)) and is_ok("mail")
    expect refuse("mail", "mail-access-1", wait: 5s).stdout == "mail-access-2\n"
    expect Peers.received["issuer"] == ["mail-renewal-0", "typo", "mail-renewal-1"]
  })
}

test "a single-use token that gave way is refused if it's pasted again" {
  with_accounts(() => {
    _ = start_keeper()
    Peers.refusals["new"] = error_reply(400, "invalid_scope")
    expect is_undone(paste("mail", "new", wait: 5s))
    Peers.refusals.clear()
    expect paste("mail", "new", wait: 5s).exit_code == 2
  })
}

test "an access token with no usable life counts as none, so a pasted token gives way" {
  with_accounts(() => {
    _ = start_with([entry("mail").put("single_use", each(true, false)).finish()])
    Peers.refusals["new"] = FakeResponse { body: `{"access_token": "a", "expires_in": 0}` }
    expect is_undone(paste("mail", "new", wait: 5s)) and is_ok("mail")
  })
}

test "a pasted token is tried again after invalid_client, or if there's no earlier one" {
  with_accounts(() => {
    has_earlier = each(true, false)
    if not has_earlier { remove_file("k/state/vault.json") }
    _ = start_with([entry("mail").finish()])
    Peers.received.clear()
    Peers.refusals["typo"] =
      error_reply(401, if has_earlier { "invalid_client" } else { "invalid_request" })
    result = paste("mail", "typo", wait: 5s)
    expect result.exit_code == 1 and not is_undone(result)
    expect Peers.received["issuer"] == ["typo", "typo", "typo"]
  })
}

test "a crash in the middle of a sign-in leaves the earlier one working" {
  with_accounts(() => {
    process = start_keeper()
    Peers.delay_ms = 2000
    _ = start_command("k sign-in mail", piped_input: "typo".bytes)
    wait(1s)
    process.signal(:kill)
    _ = start_keeper()
    wait(2s)
    expect refuse("mail", "mail-access-1", wait: 5s).exit_code == 0
    expect Peers.received["issuer"] == ["mail-renewal-0", "typo", "mail-renewal-1"]
  })
}

test "a sign-in that has worked isn't undone" {
  with_accounts(() => {
    _ = start_keeper()
    expect paste("mail", "new", wait: 5s).exit_code == 0
    Peers.revoked.add("mail-renewal-2")
    expect refuse("mail", "mail-access-2", wait: 5s).exit_code == 3
    wait(5s)
    expect Peers.received["issuer"] == ["mail-renewal-0", "new", "mail-renewal-2"]

    Peers.revoked.add("typo")
    expect paste("mail", "typo", wait: 5s).exit_code == 3  // There's nothing to go back to now.
  })
}

test "an issuer that has lost the new token isn't sent the earlier one until that's needed" {
  with_accounts(() => {
    _ = start_keeper()
    set_peer("issuer", :status(502))
    expect is_undone(paste("mail", "new", wait: 5s))
    wait(30s)
    set_peer("issuer", :ok)
    expect is_ok("mail") and refuse("mail", "mail-access-1", wait: 5s).stdout == "mail-access-2\n"
  })
}

test "a program that was waiting on a lost sign-in gets its token from the earlier one" {
  with_accounts(() => {
    _ = start_keeper()
    set_peer("issuer", :stall)
    _ = start_command("k sign-in mail", piped_input: "new".bytes)
    wait(2s)
    set_peer("issuer", :ok)
    expect refuse("mail", "mail-access-1").stdout == "mail-access-2\n"
  })
}

test "people who mistype at the same time are all told, and a program is still served" {
  sim.set_max_delay(100ms)  // A longer pause of the keeper could use up a command's whole wait.
  with_accounts(() => {
    _ = start_keeper()
    wait(1s)
    Peers.revoked.extend(["typo-0", "typo-1"])
    results = simulate(only: [], () => tasks.map_index(3, number => {
      if number < 2 {
        paste("mail", "typo-{number}", wait: 5s)
      } else {
        refuse("mail", "mail-access-1", wait: 5s)
      }
    }))

    expect is_undone(results[0]) and is_undone(results[1])
    expect results[2].stdout == "mail-access-2\n"
  })
}

fn start_mail(server: Str = "issuer") -> HostProcess {
  start_with([entry("mail", server).finish()])
}

// Each token gets a 429, and would be accepted at its next try.
fn paste_in_vain(tokens: [Str]) {
  for token in tokens {
    Peers.refusals[token] = busy_for(120)
    expect paste("mail", token, wait: 2s).exit_code == 1
  }

  Peers.refusals.clear()
  Peers.received.clear()
}

test "a mistyped paste gives way to one that's still being tried at a new issuer" {
  with_accounts(() => {
    stop(start_mail())
    _ = start_mail("other")
    paste_in_vain(["GOOD"])
    Peers.revoked.add("TYPO")
    expect is_undone(paste("mail", "TYPO", wait: 2s)) and becomes_true(5s, () => is_ok("mail"))
    expect Peers.received["other"] == ["TYPO", "GOOD"] and not Peers.received.has("issuer")
  })
}

test "a command that's still waiting hears of a later paste's rejection, and its token goes on" {
  with_accounts(() => {
    _ = start_mail()
    Peers.refusals["GOOD"] = busy_for(120)
    first = start_command("k sign-in mail", piped_input: "GOOD".bytes)
    wait(1s)
    Peers.refusals.clear()
    Peers.revoked.add("TYPO")
    complaint = "keeper: mail's new token was rejected, so the earlier sign-in is kept\n"
    expect paste("mail", "TYPO", wait: 2s) == CommandResult { exit_code: 1, stderr: complaint }
    expect first.wait_for_exit(1s) == 1 and first.stderr() == complaint
    expect becomes_true(5s, () => is_ok("mail"))
    expect Peers.received["issuer"] == ["mail-renewal-0", "GOOD", "TYPO", "GOOD"]
  })
}

test "each paste gives way to the one before" {
  with_accounts(() => {
    _ = start_mail()
    paste_in_vain(["GOOD", "ALSO"])
    Peers.revoked.extend(["GOOD", "ALSO", "TYPO"])
    expect is_undone(paste("mail", "TYPO", wait: 2s)) and becomes_true(5s, () => is_ok("mail"))
    expect Peers.received["issuer"] == ["TYPO", "ALSO", "GOOD", "mail-renewal-1"]
  })
}

test "once a paste works, the older tokens are discarded" {
  with_accounts(() => {
    _ = start_mail()
    paste_in_vain(["GOOD", "ALSO"])
    Peers.revoked.extend(["TYPO", "mail-renewal-2"])
    expect is_undone(paste("mail", "TYPO", wait: 2s)) and becomes_true(5s, () => is_ok("mail"))
    expect refuse("mail", "mail-access-2", wait: 9s).exit_code == 3
    wait(5m)
    expect Peers.received["issuer"] == ["TYPO", "ALSO", "mail-renewal-2"]
  })
}

test "a crash during a paste leaves the account with all that it had" {
  with_accounts(() => {
    process = start_mail()
    paste_in_vain(["GOOD", "ALSO"])
    Peers.revoked.extend(["GOOD", "ALSO", "TYPO"])
    Peers.delay_ms = 2000
    _ = start_command("k sign-in mail", piped_input: "TYPO".bytes)
    wait(1s)
    process.signal(:kill)
    Peers.delay_ms = 0
    _ = start_mail()
    expect refuse("mail", "mail-access-1", wait: 9s).exit_code == 0
    expect Peers.received["issuer"] == ["TYPO", "ALSO", "GOOD", "mail-renewal-1"]
  })
}

test "a token that's pasted again only loses its earlier place if it's dead or may be spent" {
  with_accounts(() => {
    _ = start_mail()
    paste_in_vain(["GOOD"])
    Peers.revoked.add("GOOD")
    (reply, is_kept) = each(
      (error_reply(400, "invalid_scope"), true),
      (error_reply(400, "invalid_grant"), false),
      (error_reply(502, ""), false),
    )

    Peers.refusals["mail-renewal-1"] = reply
    expect is_undone(paste("mail", "mail-renewal-1", wait: 2s))
    Peers.refusals.clear()
    expect refuse("mail", "mail-access-1", wait: 9s).exit_code == if is_kept { 0 } else { 3 }
    expect Peers.received["issuer"].join(" ")
      == if is_kept { "mail-renewal-1 GOOD mail-renewal-1" } else { "mail-renewal-1 GOOD" }
  })
}
