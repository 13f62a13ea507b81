import tasks
import server/scenarios {
  Behavior, CommandResult, Peers, move_clock, run_command, set_disk_fault, set_peer,
  set_peer_behavior, start_command, wait,
}
import ./commands { refuse, status_of }
import ./world { Issuer, error_reply, published, start_keeper, token_of, with_accounts }

with scenarios, Peers = Issuer {}

test "a valid token is given at once, even if the issuer is down" {
  with_accounts(() => {
    _ = start_keeper()
    set_peer("issuer", :down)
    move_clock(50m)
    wait(11s)
    expect run_command("k get label") == CommandResult { stdout: "label-access-1\n" }
  })
}

test "after a suspend, programs wait for one renewal of each generation" {
  with_accounts(() => {
    _ = start_keeper()
    Peers.delay_ms = 200
    move_clock(5h)
    results = tasks.map_index(5, _ => run_command("k get label --wait 2s"))
    expect results.all(result => result == CommandResult { stdout: "label-access-2\n" })
    expect Peers.counts["mail"] == 2 and Peers.counts["inbox"] == 2
  })
}

test "programs that refuse the same token share one renewal, in any order" {
  with_accounts(() => {
    _ = start_keeper()
    Peers.delay_ms = 200
    results = simulate(only: [], () => tasks.map_index(3, _ => refuse("mail", "mail-access-1")))
    expect results.all(result => result == CommandResult { stdout: "mail-access-2\n" })
    expect token_of("mail") == "mail-access-2"

    wait(2s)
    expect refuse("mail", "mail-access-1").stdout == "mail-access-2\n"
    expect Peers.counts["mail"] == 2
  })
}

test "a child whose parent's token was revoked gets a new parent, each time" {
  with_accounts(() => {
    _ = start_keeper()
    Peers.revoked.extend(["mail-access-1", "inbox-access-1"])
    expect refuse("label", "label-access-1").stdout == "label-access-2\n"
    expect Peers.counts["mail"] == 2

    Peers.revoked.extend(["mail-access-2", "inbox-access-2"])
    expect refuse("label", "label-access-2").stdout == "label-access-3\n"
    expect Peers.counts["mail"] == 3
  })
}

test "a program is told when only a person can help" {
  with_accounts(() => {
    _ = start_keeper()
    Peers.revoked.add("mail-renewal-1")
    needed = CommandResult {
      exit_code: 3,
      stderr: "keeper: mail needs a sign-in: the issuer rejected its renewal token\n",
    }

    expect refuse("mail", "mail-access-1") == needed
    expect refuse("inbox", "inbox-access-1").stdout == "inbox-access-2\n"
    move_clock(2h)
    expect run_command("k get label") == needed
  })
}

test "a dead sign-in is reported, and its token isn't sent again" {
  with_accounts(() => {
    _ = start_keeper()
    (name, token) = each(("docs", "docs-renewal"), ("mail", "mail-renewal-1"))
    code = each("invalid_grant", "interaction_required", "login_required", "consent_required")
    Peers.refusals[token] = error_reply(each(200, 400), code)
    reason = "the issuer rejected its renewal token\n"
    expect refuse(name, "{name}-access-1")
      == CommandResult { exit_code: 3, stderr: "keeper: {name} needs a sign-in: {reason}" }

    Peers.consumed.add(token)
    wait(2m)
    status = run_command("k status")
    expect status.exit_code == 3 and status.stdout.contains(reason)
  })
}

test "a program that waits in vain is told why" {
  with_accounts(() => {
    set_peer("issuer", :status(429))
    _ = start_command("k run")
    wait(1s)
    expect run_command("k get mail --wait 5s") == CommandResult {
      exit_code: 1,
      stderr: "keeper: mail has no new token yet: the issuer answered 429\n",
    }
  })
}

test "a program isn't given a token whose replacement hasn't been saved" {
  with_accounts(() => {
    Peers.delay_ms = 2000
    _ = start_command("k run")
    wait(1s)
    set_disk_fault(:full)
    result = run_command("k get mail --wait 5s")
    expect result.exit_code == 1 and result.stderr.contains("the vault can't be saved")
    set_disk_fault(:ok)
    expect run_command("k get mail").stdout == "mail-access-1\n"
  })
}

test "a refused token isn't given back while the newer one waits to be saved" {
  with_accounts(() => {
    _ = start_keeper()
    Peers.delay_ms = 2000
    first = start_command("k replace mail", piped_input: "mail-access-1".bytes)
    wait(1s)
    set_disk_fault(:full)
    wait(3s)
    expect refuse("mail", "mail-access-1", wait: 5s).exit_code == 1

    // The status goes on agreeing with the file.
    expect published("mail") is some(file) and status_of("mail").expiry == "{file.expires_at}"

    set_disk_fault(:ok)
    expect first.wait_for_exit(2s) == 0 and first.stdout() == "mail-access-2\n"
  })
}

test "an access token that came without a replacement is still given, once it's saved" {
  with_accounts(() => {
    last_token = Behavior { body: `{"access_token": "last", "expires_in": 60}`, delay: 2s }
    set_peer_behavior("issuer", last_token)
    _ = start_command("k run")
    wait(1s)
    expect run_command("k get mail") == CommandResult { stdout: "last\n" }
    expect run_command("k status").exit_code == 3
  })
}

test "a program waits for a minute by default" {
  with_accounts(() => {
    set_peer("issuer", :down)
    _ = start_command("k run")
    wait(1s)
    asking = start_command("k get mail")
    expect asking.wait_for_exit(59s) is none
    expect asking.wait_for_exit(2s) == 1
  })
}

test "a wrong request is refused" {
  with_accounts(() => {
    _ = start_keeper()
    expect run_command("k get nobody").exit_code == 2
    expect run_command("k get mail --wait 0s").exit_code == 2
    expect refuse("mail", "").exit_code == 2
  })
}

test "a refused token isn't given back as its own replacement" {
  with_accounts(() => {
    _ = start_keeper()
    cached = Behavior { body: `{"access_token": "docs-access-1", "expires_in": 3000}` }
    set_peer_behavior("issuer", cached)
    expect refuse("docs", "docs-access-1") == CommandResult {
      exit_code: 1,
      stderr: "keeper: docs has no new token: the issuer gave the same one again\n",
    }
  })
}

test "a grandchild needs a person too, once its parent can't be renewed" {
  with_accounts(() => {
    Peers.lives["inbox"] = 10
    _ = start_keeper()
    Peers.revoked.extend(["mail-access-1", "mail-renewal-1"])
    wait(20s)
    expect run_command("k get {each("inbox", "label")}").exit_code == 3
  })
}
