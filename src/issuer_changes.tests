// The config gives an account another issuer, and perhaps later the first one again.
import server/scenarios { CommandResult, Peers, becomes_true, remove_file, run_command, set_peer }
import ./commands { is_ok, is_undone, paste, refuse }
import ./world { Issuer, entry, start_with, stop, token_of, with_accounts }

with scenarios, Peers = Issuer {}

test "a changed issuer isn't sent the renewal token, and restoring it resumes the account" {
  with_accounts(() => {
    is_older_vault = each(false, true)
    if not is_older_vault { remove_file("k/state/vault.json") }
    first = start_with([entry("mail").finish()])
    if not is_older_vault {
      expect paste("mail", "mail-renewal-0", wait: 5s).exit_code == 0
    }

    stop(first)

    second = start_with([entry("mail", "other").finish()])
    status = run_command("k status")
    expect run_command("k get mail").stdout == "mail-access-1\n"
    refusal = refuse("mail", "mail-access-1", wait: 5s)
    expect not Peers.received.has("other") and refusal.exit_code == 3
    expect status.exit_code == 3 and status.stdout.contains("its issuer has changed")
    stop(second)

    Peers.path = "moved"
    _ = start_with([entry("mail", path: "moved").finish()])
    expect refuse("mail", "mail-access-1", wait: 5s) == CommandResult { stdout: "mail-access-2\n" }
    expect Peers.received["issuer"] == ["mail-renewal-0", "mail-renewal-1"]
  })
}

test "restoring the issuer undoes a sign-in that the other one never answered" {
  with_accounts(() => {
    stop(start_with([entry("mail").finish()]))
    moved = start_with([entry("mail", "other").finish()])
    set_peer("other", :down)
    expect paste("mail", "new", wait: 5s).exit_code == 1
    stop(moved)

    _ = start_with([entry("mail").finish()])
    expect is_ok("mail") and refuse("mail", "mail-access-1", wait: 5s).stdout == "mail-access-2\n"
    expect Peers.received["issuer"] == ["mail-renewal-0", "mail-renewal-1"]
  })
}

type Server = issuer | other

// How a sign-in fails. `postponed` is rejected while a good one is waiting for the issuer.
type Slip = rejected | postponed | lost | killed
type Act = restart(Server) | good_sign_in | bad_sign_in(Slip) | renewal
type Acts = List<Act> where it.size <= 8

test "whatever the operator does, the last good sign-in works, at its own issuer alone" (
  acts: Acts,
) {
  set_time_limit(120s)
  with_accounts(() => {
    var process = start_with([entry("mail").finish()])
    var configured = Server.issuer, home = Server.issuer
    for number, act in acts + [Act.renewal] {
      match act {
        :restart(server) => {
          process.signal(:kill)
          process = start_with([entry("mail", server.name).finish()])
          configured = server
        }
        :good_sign_in => {
          Peers.homes["typed-{number}"] = configured.name
          expect paste("mail", "typed-{number}", wait: 5s).exit_code == 0
          home = configured
        }
        :bad_sign_in(slip) => {
          typo = "typo-{number}"
          Peers.homes[typo] = configured.name
          Peers.revoked.add(typo)
          match slip {
            :rejected => {}
            :postponed => {
              set_peer(configured.name, :down)
              Peers.homes["early-{number}"] = configured.name
              home = configured
              expect paste("mail", "early-{number}", wait: 5s).exit_code == 1
              set_peer(configured.name, :ok)
            }
            :lost => set_peer(configured.name, :drop)
            :killed => set_peer(configured.name, :stall)
          }

          result = paste("mail", typo, wait: 5s)
          set_peer(configured.name, :ok)
          Peers.consumed.add(typo)
          if slip is :killed {
            process.signal(:kill)
            process = start_with([entry("mail", configured.name).finish()])
          } else {
            expect if configured == home { is_undone(result) } else { result.exit_code == 3 }
            if slip is :postponed { expect becomes_true(5s, () => is_ok("mail")) }
          }
        }
        :renewal => {
          expect token_of("mail") is some(token)
            and refuse("mail", token, wait: 5s).exit_code == if configured == home { 0 } else { 3 }
        }
      }
    }
  })
}
