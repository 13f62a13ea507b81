// An operator's slips, none of which may lose a token or give one away.
import server/scenarios { CommandResult, Peers, remove_file, run_command }
import ./world { Issuer, entry, start_with, stop, with_accounts }

with scenarios, Peers = Issuer {}

fn sign_in(token: Str) -> CommandResult { run_command("k sign-in mail --wait 5s", input: token) }
fn refuse(token: Str) -> CommandResult { run_command("k replace mail --wait 5s", input: token) }

test "a changed issuer isn't sent the renewal token, and restoring it resumes the account" {
  with_accounts(() => {
    is_older_vault = each(false, true)
    if not is_older_vault { remove_file("k/state/vault.json") }
    first = start_with([entry("mail").finish()])
    if not is_older_vault { expect sign_in("mail-renewal-0").exit_code == 0 }
    stop(first)

    second = start_with([entry("mail", "other").finish()])
    status = run_command("k status")
    expect run_command("k get mail").stdout == "mail-access-1\n"
    refusal = refuse("mail-access-1")
    expect not Peers.received.has("other") and refusal.exit_code == 3
    expect status.exit_code == 3 and status.stdout.contains("its issuer has changed")
    stop(second)

    Peers.path = "moved"
    _ = start_with([entry("mail", path: "moved").finish()])
    expect refuse("mail-access-1") == CommandResult { stdout: "mail-access-2\n" }
    expect Peers.received["issuer"] == ["mail-renewal-0", "mail-renewal-1"]
  })
}
