// Crashes, power cuts, a failing disk and lost calls. The fake issuer checks at every call that no
// single-use token comes twice, and reading a token's file checks that it's whole.
import server/scenarios {
  Peers, becomes_true, move_clock, power_loss, run_command, start_command, wait,
}
import ./commands { paste, refuse }
import ./world {
  Issuer, approval, are_files_in_order, code_reply, error_reply, is_fresh, names, saved_vault,
  start_keeper, token_of, with_accounts,
}

with scenarios, Peers = Issuer {}

// A clock that jumps back causes a further renewal, so the token may have been used since.
fn was_kept(token: Str) -> Bool { saved_vault().contains(token) or Peers.consumed.has(token) }

// A new keeper renews every token, with a person's help only if it asks for that.
fn recover() {
  move_clock(2h)
  _ = start_command("k run")
  wait(1s)
  if run_command("k status").exit_code == 3 { expect paste("mail", "rescue").exit_code == 0 }

  expect becomes_true(5s, () => names.all(name => is_fresh(name)))
  expect are_files_in_order()
}

// `earlier` is the token that `mail` had before the faults. Its replacement has rightly left the
// vault, for the renewal that they interrupted.
fn cut_power_and_check(earlier: Str?) {
  expect are_files_in_order()
  power_loss()
  expect are_files_in_order()
  if token_of("mail") is some(token) and token != earlier {
    expect was_kept(token.replace("access", "renewal"))
  }
}

test "whatever fails, a published token's replacement has been saved" {
  set_time_limit(120s)
  with_accounts(() => {
    simulate(() => {
      _ = start_command("k run")
      wait(2s)
    })

    cut_power_and_check(none)
    recover()
  })
}

test "whatever fails, a parent's shorter or longer token leaves the files in order" {
  set_time_limit(120s)
  with_accounts(() => {
    _ = start_keeper()
    Peers.lives["mail"] = each(600, 5000)
    result = simulate(() => {
      replaced = refuse("mail", "mail-access-1", wait: 5s)
      wait(2s)
      replaced
    })

    cut_power_and_check("mail-access-1")
    if result.exit_code == 0 { expect was_kept("mail-renewal-2") }
    recover()
  })
}

test "whatever fails, a sign-in that succeeded lasts, and repeating one is safe" {
  set_time_limit(120s)
  with_accounts(() => {
    _ = start_keeper()
    result = simulate(() => paste("mail", "typed", wait: 5s))
    cut_power_and_check("mail-access-1")
    if result.exit_code == 0 { expect was_kept("mail-renewal-2") }

    recover()
    _ = paste("mail", "typed")
  })
}

test "whatever fails, a mistyped sign-in doesn't cost the earlier token" {
  set_time_limit(120s)
  with_accounts(() => {
    _ = start_keeper()
    wait(1s)
    Peers.revoked.add("typo")

    // This ends before the earlier token is renewed, since a fault then could rightly cost it.
    simulate(() => {
      _ = start_command("k sign-in mail", piped_input: "typo".bytes)
      wait(500ms)
    })

    cut_power_and_check("mail-access-1")
    expect was_kept("mail-renewal-1")
    recover()
  })
}

test "whatever fails, an approval's access token is only seen once its renewal token is saved" {
  set_time_limit(120s)
  with_accounts(() => {
    _ = start_keeper()
    Peers.code = code_reply(`"expires_in": 600, "interval": 1`)
    Peers.poll_replies = [approval()]
    result = simulate(() => run_command("k sign-in mail --device --wait 5s"))
    was_published = token_of("mail") == "B1"
    expect are_files_in_order()
    power_loss()
    if was_published or result.exit_code == 0 {
      expect was_kept("S1") and not saved_vault().contains("renewal-1")
    }

    recover()
  })
}

test "whatever fails, a device sign-in that's denied costs nothing" {
  set_time_limit(120s)
  with_accounts(() => {
    _ = start_keeper()
    wait(1s)
    saved = saved_vault()
    Peers.code = code_reply(`"expires_in": 600, "interval": 1`)
    Peers.poll_replies = [error_reply(400, "access_denied")]
    expect simulate(() => run_command("k sign-in mail --device --wait 5s")).exit_code != 0
    cut_power_and_check("mail-access-1")
    expect saved_vault() == saved
    recover()
  })
}
