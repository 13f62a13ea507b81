import json
import server/scenarios {
  Behavior, Peers, becomes_true, move_clock, power_loss, run_command, set_disk_fault, set_peer,
  set_peer_behavior, start_command, wait, write_file,
}
import ./world {
  Issuer, are_files_in_order, entry, is_fresh, names, published, saved_vault, start_keeper,
  start_with, stop, token_of, with_accounts,
}

with scenarios, Peers = Issuer {}

test "every token is renewed before it runs out, and no more often than that takes" {
  with_accounts(() => {
    Peers.lives = Map.of_pairs([("mail", 120), ("label", 40), ("docs", 200)])
    Peers.delay_ms = 1000
    _ = start_keeper()
    for _ in 0..200 {
      wait(2s)
      expect names.all(name => is_fresh(name)) and are_files_in_order()
    }

    // Twice, `label` falls due while its parent is being renewed, and so is renewed again after it.
    expect Peers.counts == Map.of_pairs([("mail", 5), ("inbox", 5), ("label", 16), ("docs", 3)])
  })
}

test "a restart keeps the parents' tokens, and a suspended machine catches up" {
  with_accounts(() => {
    start_keeper().signal(:kill)
    _ = start_keeper()
    wait(20s)
    expect token_of("mail") == "mail-access-1" and token_of("inbox") == "inbox-access-2"

    move_clock(48h)
    expect becomes_true(15s, () => names.all(name => is_fresh(name)))
  })
}

test "an issuer that's down or busy doesn't cost a single-use token" {
  with_accounts(() => {
    set_peer("issuer", each(:down, :status(429), :status(401)))
    _ = start_command("k run")
    wait(10s)
    set_peer("issuer", :ok)
    expect becomes_true(20s, () => names.all(name => is_fresh(name)))
  })
}

test "a busy issuer isn't asked again until its Retry-After has passed" {
  with_accounts(() => {
    busy = Behavior { response: :status(each(429, 503)), headers: [("retry-after", "90")] }
    set_peer_behavior("issuer", busy)
    _ = start_command("k run")
    wait(1s)
    set_peer("issuer", :ok)
    expect run_command("k get mail --wait 85s").exit_code == 1 and Peers.counts.is_empty()
    expect becomes_true(6s, () => names.all(name => is_fresh(name)))
  })
}

test "after a lost reply, only a reusable token is sent again" {
  with_accounts(() => {
    set_peer("issuer", :late(1s))
    process = start_command("k run")
    wait(5s)
    set_peer("issuer", :ok)
    wait(1m)
    expect is_fresh("docs") and published("mail") is none and Peers.counts["mail"] == 1
    expect process.stderr().contains("account mail: needs a sign-in: its single-use token was sent")
  })
}

test "SIGTERM, SIGHUP and Ctrl-C wait for the renewal in flight" {
  with_accounts(() => {
    Peers.delay_ms = each(20_000, 29_500)
    process = start_command("k run")
    wait(1s)
    process.signal(each(:term, :hup, :int))
    expect process.wait_for_exit(1ms * Peers.delay_ms) == 0 and token_of("mail") == "mail-access-1"
    expect Peers.counts.get("inbox") is none

    power_loss()
    expect saved_vault().contains("mail-renewal-1")
  })
}

test "a call is given up after 30 s" {
  with_accounts(() => {
    set_peer("issuer", :stall)
    process = start_command("k run")
    wait(29s)
    expect not process.stderr().contains("not renewed")
    wait(2s)
    expect process.stderr().contains("account mail: needs a sign-in")
  })
}

test "a stop outlasts a call that's never answered" {
  with_accounts(() => {
    set_peer("issuer", :stall)
    process = start_command("k run")
    wait(100ms)
    process.signal(:term)
    expect process.wait_for_exit(31s) == 0
  })
}

test "a stop that can't save gives up after 45 s" {
  with_accounts(() => {
    Peers.delay_ms = 2000
    process = start_command("k run")
    wait(1s)
    set_disk_fault(:full)
    process.signal(:term)
    expect process.wait_for_exit(44s) is none
    expect process.wait_for_exit(2s) == 143 and published("mail") is none
  })
}

test "while the replacement can't be saved, its access token isn't published" {
  with_accounts(() => {
    Peers.delay_ms = 2000
    process = start_command("k run")
    wait(1s)
    set_disk_fault(:full)
    wait(10s)
    expect published("mail") is none and process.stderr().count("the vault can't be saved") == 1

    set_disk_fault(:ok)
    expect becomes_true(2s, () => token_of("mail") == "mail-access-1")
    expect saved_vault().contains("mail-renewal-1")
  })
}

test "SIGTERM waits for a replacement that can't be saved yet" {
  with_accounts(() => {
    Peers.delay_ms = 2000
    process = start_command("k run")
    wait(1s)
    set_disk_fault(:full)
    process.signal(:term)
    expect process.wait_for_exit(20s) is none

    set_disk_fault(:ok)
    expect process.wait_for_exit(2s) == 0
    expect saved_vault().contains("mail-renewal-1")
  })
}

test "a second keeper refuses to start" {
  with_accounts(() => {
    _ = start_keeper()
    second = run_command("k run")
    expect second.exit_code == 1 and second.stderr.contains("another keeper is running")
  })
}

test "a damaged vault is left alone" {
  with_accounts(() => {
    write_file("k/state/vault.json", "damaged")
    expect run_command("k run").exit_code == 1 and saved_vault() == "damaged"
  })
}

test "default_expires_in is only used if the reply gives no life" {
  with_accounts(() => {
    (field, life): (Str, Duration?) = each(
      ("", some(600s)),
      (`, "expires_in": null`, some(600s)),
      (`, "expires_in": 3600`, some(3600s)),
      (`, "expires_in": 0`, none),
      (`, "expires_in": "soon"`, none),
    )

    body = "\{\"access_token\": \"a\", \"refresh_token\": \"replacement\"{field}\}"
    set_peer_behavior("issuer", Behavior { body })
    process = start_with([entry("mail").put("default_expires_in", 600).finish()])
    expect process.exit_code() is none
    stop(process)
    expect published("mail").map(file => file.expires_at - file.obtained_at) == life
    expect saved_vault().contains("replacement")
  })
}

type Life = Int where 60 <= it <= 31_622_400

test "any account's token lasts as long as its reply says, or else its config" (
  given: Life?,
  configured: Life?,
) {
  with_accounts(() => {
    var reply = json.object().put("access_token", "a").put("refresh_token", "r")
    if given is some(seconds) { reply = reply.put("expires_in", seconds) }
    set_peer_behavior("issuer", Behavior { body: reply.finish() })
    entries = [
      entry("mail"),
      entry("inbox").put("parent", "mail"),
      entry("docs").put("single_use", false),
    ]
    _ = start_with(entries.map(fields => {
      if configured is some(seconds) {
        fields.put("default_expires_in", seconds).finish()
      } else {
        fields.finish()
      }
    }))

    for name in ["mail", "inbox", "docs"] {
      // A child ends with its parent, which was obtained a moment before it.
      life =
        published(name).map(file => (file.expires_at - file.obtained_at).round_up(1s).seconds())
      expect life == (given else configured)
    }
  })
}
