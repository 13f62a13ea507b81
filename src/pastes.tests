// Several pastes, none of which has worked yet. Once the keeper has started, `mail` has
// mail-access-1 and mail-renewal-1.
import server/scenarios { CommandResult, HostProcess, Peers, becomes_true, start_command, wait }
import ./commands { is_ok, is_undone, paste, refuse }
import ./world { Issuer, busy_for, entry, error_reply, start_with, stop, with_accounts }

with scenarios, Peers = Issuer {}

fn start_mail(server: Str = "issuer") -> HostProcess {
  start_with([entry("mail", server).finish()])
}

// Each token gets a 429, and would be accepted at its next try.
fn paste_in_vain(tokens: [Str]) {
  for token in tokens {
    Peers.refusals[token] = busy_for(120)
    expect paste("mail", token, wait: 2s).exit_code == 1
  }

  Peers.refusals.clear()
  Peers.received.clear()
}

test "a mistyped paste gives way to one that's still being tried at a new issuer" {
  with_accounts(() => {
    stop(start_mail())
    _ = start_mail("other")
    paste_in_vain(["GOOD"])
    Peers.revoked.add("TYPO")
    expect is_undone(paste("mail", "TYPO", wait: 2s)) and becomes_true(5s, () => is_ok("mail"))
    expect Peers.received["other"] == ["TYPO", "GOOD"] and not Peers.received.has("issuer")
  })
}

test "a command that's still waiting hears of a later paste's rejection, and its token goes on" {
  with_accounts(() => {
    _ = start_mail()
    Peers.refusals["GOOD"] = busy_for(120)
    first = start_command("k sign-in mail", piped_input: "GOOD".bytes)
    wait(1s)
    Peers.refusals.clear()
    Peers.revoked.add("TYPO")
    complaint = "keeper: mail's new token was rejected, so the earlier sign-in is kept\n"
    expect paste("mail", "TYPO", wait: 2s) == CommandResult { exit_code: 1, stderr: complaint }
    expect first.wait_for_exit(1s) == 1 and first.stderr() == complaint
    expect becomes_true(5s, () => is_ok("mail"))
    expect Peers.received["issuer"] == ["mail-renewal-0", "GOOD", "TYPO", "GOOD"]
  })
}

test "each paste gives way to the one before" {
  with_accounts(() => {
    _ = start_mail()
    paste_in_vain(["GOOD", "ALSO"])
    Peers.revoked.extend(["GOOD", "ALSO", "TYPO"])
    expect is_undone(paste("mail", "TYPO", wait: 2s)) and becomes_true(5s, () => is_ok("mail"))
    expect Peers.received["issuer"] == ["TYPO", "ALSO", "GOOD", "mail-renewal-1"]
  })
}

test "once a paste works, the older tokens are discarded" {
  with_accounts(() => {
    _ = start_mail()
    paste_in_vain(["GOOD", "ALSO"])
    Peers.revoked.extend(["TYPO", "mail-renewal-2"])
    expect is_undone(paste("mail", "TYPO", wait: 2s)) and becomes_true(5s, () => is_ok("mail"))
    expect refuse("mail", "mail-access-2", wait: 9s).exit_code == 3
    wait(5m)
    expect Peers.received["issuer"] == ["TYPO", "ALSO", "mail-renewal-2"]
  })
}

test "a crash during a paste leaves the account with all that it had" {
  with_accounts(() => {
    process = start_mail()
    paste_in_vain(["GOOD", "ALSO"])
    Peers.revoked.extend(["GOOD", "ALSO", "TYPO"])
    Peers.delay_ms = 2000
    _ = start_command("k sign-in mail", piped_input: "TYPO".bytes)
    wait(1s)
    process.signal(:kill)
    Peers.delay_ms = 0
    _ = start_mail()
    expect refuse("mail", "mail-access-1", wait: 9s).exit_code == 0
    expect Peers.received["issuer"] == ["TYPO", "ALSO", "GOOD", "mail-renewal-1"]
  })
}

test "a token that's pasted again only loses its earlier place if it's dead or may be spent" {
  with_accounts(() => {
    _ = start_mail()
    paste_in_vain(["GOOD"])
    Peers.revoked.add("GOOD")
    (reply, is_kept) = each(
      (error_reply(400, "invalid_scope"), true),
      (error_reply(400, "invalid_grant"), false),
      (error_reply(502, ""), false),
    )

    Peers.refusals["mail-renewal-1"] = reply
    expect is_undone(paste("mail", "mail-renewal-1", wait: 2s))
    Peers.refusals.clear()
    expect refuse("mail", "mail-access-1", wait: 9s).exit_code == if is_kept { 0 } else { 3 }
    expect Peers.received["issuer"].join(" ")
      == if is_kept { "mail-renewal-1 GOOD mail-renewal-1" } else { "mail-renewal-1 GOOD" }
  })
}
