import server/scenarios {
  Peers, move_clock, run_command, set_disk_fault, set_peer, start_command, wait,
}
import ./world { Issuer, published, start_keeper, with_accounts }

with scenarios, Peers = Issuer {}

// The words of each line of the status report.
fn status_rows(exit_code: Int) -> List<List<Text>> {
  result = run_command("k status")
  expect result.exit_code == exit_code
  result.stdout.lines().map(line => line.words().map(word => "{word}"))
}

fn states(exit_code: Int) -> Text {
  status_rows(exit_code).map(row => "{row[0]}={row[1]}").join(" ")
}

test "the status has the expiries that the files have" {
  with_accounts(() => {
    Peers.lives["inbox"] = 9999
    _ = start_keeper()
    wait(1s)
    expect states(0) == "mail=ok inbox=ok label=ok docs=ok"
    rows = status_rows(0)
    for row in rows {
      expect published(row[0]) is some(file) and row[2] == "{file.expires_at}"
    }

    expect rows[1][2] == rows[0][2]
  })
}

test "the status says which account needs a person" {
  with_accounts(() => {
    Peers.revoked.add("mail-renewal-0")
    _ = start_command("k run")
    wait(1s)
    expect states(3) == "mail=needs-sign-in inbox=waiting label=waiting docs=ok"
    expect run_command("k status").stdout.contains("the issuer rejected its renewal token")
  })
}

test "a renewal that's slow or failing doesn't need a person" {
  with_accounts(() => {
    Peers.delay_ms = 5000
    set_peer("issuer", :status(429))
    _ = start_command("k run")
    wait(500ms)
    expect states(0) == "mail=failing inbox=waiting label=waiting docs=failing"

    set_peer("issuer", :ok)
    wait(7s)
    expect states(0) == "mail=ok inbox=renewing label=waiting docs=ok"
  })
}

test "a full disk is reported, and no single-use token is spent on it" {
  with_accounts(() => {
    _ = start_keeper()
    set_disk_fault(:full)
    move_clock(50m)
    wait(15s)
    expect states(0) == "mail=failing inbox=failing label=failing docs=failing"
    expect Peers.counts["mail"] == 1

    set_disk_fault(:ok)
    wait(20s)
    expect states(0) == "mail=ok inbox=ok label=ok docs=ok" and Peers.counts["mail"] == 2
  })
}

test "a command says so if the keeper isn't running" {
  with_accounts(() => {
    result = run_command("k status")
    expect result.exit_code == 1 and result.stderr.contains("Is it running?")
  })
}
