// An operator's slips, none of which may lose a token or give one away.
import io
import sim
import tasks
import server/scenarios {
  CommandResult, FakeResponse, Peers, becomes_true, main_host, read_file, remove_file, run_command,
  set_peer, start_command, wait,
}
import ./commands { is_ok, is_undone, paste, refuse }
import ./world {
  Issuer, entry, error_reply, names, start_keeper, start_with, stop, token_of, with_accounts,
}

with scenarios, Peers = Issuer {}

test "a changed issuer isn't sent the renewal token, and restoring it resumes the account" {
  with_accounts(() => {
    is_older_vault = each(false, true)
    if not is_older_vault { remove_file("k/state/vault.json") }
    first = start_with([entry("mail").finish()])
    if not is_older_vault {
      expect paste("mail", "mail-renewal-0", wait: 5s).exit_code == 0
    }

    stop(first)

    second = start_with([entry("mail", "other").finish()])
    status = run_command("k status")
    expect run_command("k get mail").stdout == "mail-access-1\n"
    refusal = refuse("mail", "mail-access-1", wait: 5s)
    expect not Peers.received.has("other") and refusal.exit_code == 3
    expect status.exit_code == 3 and status.stdout.contains("its issuer has changed")
    stop(second)

    Peers.path = "moved"
    _ = start_with([entry("mail", path: "moved").finish()])
    expect refuse("mail", "mail-access-1", wait: 5s) == CommandResult { stdout: "mail-access-2\n" }
    expect Peers.received["issuer"] == ["mail-renewal-0", "mail-renewal-1"]
  })
}

test "restoring the issuer undoes a sign-in that the other one never answered" {
  with_accounts(() => {
    stop(start_with([entry("mail").finish()]))
    moved = start_with([entry("mail", "other").finish()])
    set_peer("other", :down)
    expect paste("mail", "new", wait: 5s).exit_code == 1
    stop(moved)

    _ = start_with([entry("mail").finish()])
    expect is_ok("mail") and refuse("mail", "mail-access-1", wait: 5s).stdout == "mail-access-2\n"
    expect Peers.received["issuer"] == ["mail-renewal-0", "mail-renewal-1"]
  })
}

test "a mistyped sign-in leaves the earlier one working" {
  with_accounts(() => {
    _ = start_keeper()
    Peers.revoked.add("typo")
    expect is_undone(paste("mail", "typo", wait: 5s)) and becomes_true(5s, () => is_ok("mail"))
    expect Peers.received["issuer"] == ["mail-renewal-0", "typo", "mail-renewal-1"]
  })
}

test "a pasted token gives way at a 400, 401 or 403" {
  with_accounts(() => {
    _ = start_keeper()
    Peers.refusals["typo"] = error_reply(each(400, 401, 403), "invalid_request")
    expect is_undone(paste("mail", "typo", wait: 5s)) and becomes_true(5s, () => is_ok("mail"))
    expect Peers.received["issuer"] == ["mail-renewal-0", "typo", "mail-renewal-1"]
  })
}

test "a reusable account's pasted token gives way at a 200 with neither token" {
  with_accounts(() => {
    _ = start_with([entry("mail").put("single_use", false).finish()])
    Peers.refusals["typo"] = error_reply(200, "bad_refresh_token")
    expect is_undone(paste("mail", "typo", wait: 5s)) and is_ok("mail")
    expect refuse("mail", "mail-access-1", wait: 5s).stdout == "mail-access-2\n"
    expect Peers.received["issuer"] == ["mail-renewal-0", "typo", "mail-renewal-1"]
  })
}

test "a single-use token that gave way is refused if it's pasted again" {
  with_accounts(() => {
    _ = start_keeper()
    Peers.refusals["new"] = error_reply(400, "invalid_scope")
    expect is_undone(paste("mail", "new", wait: 5s))
    Peers.refusals.clear()
    expect paste("mail", "new", wait: 5s).exit_code == 2
  })
}

test "an access token with no usable life counts as none, so a pasted token gives way" {
  with_accounts(() => {
    _ = start_with([entry("mail").put("single_use", each(true, false)).finish()])
    Peers.refusals["new"] = FakeResponse { body: `{"access_token": "a", "expires_in": 0}` }
    expect is_undone(paste("mail", "new", wait: 5s)) and is_ok("mail")
  })
}

test "a pasted token is tried again after invalid_client, or if there's no earlier one" {
  with_accounts(() => {
    has_earlier = each(true, false)
    if not has_earlier { remove_file("k/state/vault.json") }
    _ = start_with([entry("mail").finish()])
    Peers.received.clear()
    Peers.refusals["typo"] =
      error_reply(401, if has_earlier { "invalid_client" } else { "invalid_request" })
    result = paste("mail", "typo", wait: 5s)
    expect result.exit_code == 1 and not is_undone(result)
    expect Peers.received["issuer"] == ["typo", "typo", "typo"]
  })
}

test "a crash in the middle of a sign-in leaves the earlier one working" {
  with_accounts(() => {
    process = start_keeper()
    Peers.delay_ms = 2000
    _ = start_command("k sign-in mail", piped_input: "typo".bytes)
    wait(1s)
    process.signal(:kill)
    _ = start_keeper()
    wait(2s)
    expect refuse("mail", "mail-access-1", wait: 5s).exit_code == 0
    expect Peers.received["issuer"] == ["mail-renewal-0", "typo", "mail-renewal-1"]
  })
}

test "a sign-in that has worked isn't undone" {
  with_accounts(() => {
    _ = start_keeper()
    expect paste("mail", "new", wait: 5s).exit_code == 0
    Peers.revoked.add("mail-renewal-2")
    expect refuse("mail", "mail-access-2", wait: 5s).exit_code == 3
    wait(5s)
    expect Peers.received["issuer"] == ["mail-renewal-0", "new", "mail-renewal-2"]

    Peers.revoked.add("typo")
    expect paste("mail", "typo", wait: 5s).exit_code == 3  // There's nothing to go back to now.
  })
}

test "an issuer that has lost the new token isn't sent the earlier one until that's needed" {
  with_accounts(() => {
    _ = start_keeper()
    set_peer("issuer", :status(502))
    expect is_undone(paste("mail", "new", wait: 5s))
    wait(30s)
    set_peer("issuer", :ok)
    expect is_ok("mail") and refuse("mail", "mail-access-1", wait: 5s).stdout == "mail-access-2\n"
  })
}

test "a program that was waiting on a lost sign-in gets its token from the earlier one" {
  with_accounts(() => {
    _ = start_keeper()
    set_peer("issuer", :stall)
    _ = start_command("k sign-in mail", piped_input: "new".bytes)
    wait(2s)
    set_peer("issuer", :ok)
    expect refuse("mail", "mail-access-1").stdout == "mail-access-2\n"
  })
}

test "people who mistype at the same time are all told, and a program is still served" {
  sim.set_max_delay(100ms)  // A longer pause of the keeper could use up a command's whole wait.
  with_accounts(() => {
    _ = start_keeper()
    wait(1s)
    Peers.revoked.extend(["typo-0", "typo-1"])
    results = simulate(only: [], () => tasks.map_index(3, number => {
      if number < 2 {
        paste("mail", "typo-{number}", wait: 5s)
      } else {
        refuse("mail", "mail-access-1", wait: 5s)
      }
    }))

    expect is_undone(results[0]) and is_undone(results[1])
    expect results[2].stdout == "mail-access-2\n"
  })
}

test "a deleted token file or folder is put back, without a renewal" {
  with_accounts(() => {
    _ = start_keeper()
    wait(1s)
    counts = copy Peers.counts
    before = names.map(name => read_file("k/tokens/{name}.json"))
    path: Path = each("k/tokens/inbox.json", "k/tokens")
    main_host().run_function(() => io.remove_tree(path) catch e { panic("{e}") })
    wait(15s)
    expect names.map(name => read_file("k/tokens/{name}.json")) == before and Peers.counts == counts
  })
}

type Server = issuer | other

// How a sign-in fails. `postponed` is rejected while a good one is waiting for the issuer.
type Slip = rejected | postponed | lost | killed
type Act = restart(Server) | good_sign_in | bad_sign_in(Slip) | renewal
type Acts = List<Act> where it.size <= 8

test "whatever the operator does, the last good sign-in works, at its own issuer alone" (
  acts: Acts,
) {
  set_time_limit(120s)
  with_accounts(() => {
    var process = start_with([entry("mail").finish()])
    var configured = Server.issuer, home = Server.issuer
    for number, act in acts + [Act.renewal] {
      match act {
        :restart(server) => {
          process.signal(:kill)
          process = start_with([entry("mail", server.name).finish()])
          configured = server
        }
        :good_sign_in => {
          Peers.homes["typed-{number}"] = configured.name
          expect paste("mail", "typed-{number}", wait: 5s).exit_code == 0
          home = configured
        }
        :bad_sign_in(slip) => {
          typo = "typo-{number}"
          Peers.homes[typo] = configured.name
          Peers.revoked.add(typo)
          match slip {
            :rejected => {}
            :postponed => {
              set_peer(configured.name, :down)
              Peers.homes["early-{number}"] = configured.name
              home = configured
              expect paste("mail", "early-{number}", wait: 5s).exit_code == 1
              set_peer(configured.name, :ok)
            }
            :lost => set_peer(configured.name, :drop)
            :killed => set_peer(configured.name, :stall)
          }

          result = paste("mail", typo, wait: 5s)
          set_peer(configured.name, :ok)
          Peers.consumed.add(typo)
          if slip is :killed {
            process.signal(:kill)
            process = start_with([entry("mail", configured.name).finish()])
          } else {
            expect if configured == home { is_undone(result) } else { result.exit_code == 3 }
            if slip is :postponed { expect becomes_true(5s, () => is_ok("mail")) }
          }
        }
        :renewal => {
          expect token_of("mail") is some(token)
            and refuse("mail", token, wait: 5s).exit_code == if configured == home { 0 } else { 3 }
        }
      }
    }
  })
}
