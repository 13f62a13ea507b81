// The machine's clock is set back, or forward, while the keeper runs.
import server/scenarios {
  Behavior, Peers, becomes_true, checkpoint, move_clock, run_command, set_peer, set_peer_behavior,
  wait,
}
import ./commands { standing, start_sign_in_with_code, status_of }
import ./world {
  Issuer, are_files_in_order, clock, code_reply, entry, published, start_keeper, start_with,
  token_of, with_accounts,
}

with scenarios, Peers = Issuer {}

test "a step back doesn't delay a renewal" {
  with_accounts(() => {
    _ = start_keeper()
    wait(40m)
    move_clock(-30m)
    wait(5m + 14s)
    expect token_of("mail") == "mail-access-2"
  })
}

test "a step back doesn't have a token given past its real end" {
  with_accounts(() => {
    _ = start_keeper()
    set_peer("issuer", :down)
    wait(40m)
    move_clock(-30m)
    wait(21m)
    expect run_command("k get mail --wait 1s").exit_code == 1
  })
}

test "the files and the status follow a step back, so a restart doesn't forget it" {
  with_accounts(() => {
    process = start_keeper()
    wait(40m)
    move_clock(-30m)
    wait(15s)
    file = published("mail") else panic("it was published at the start")
    expect 19m < file.expires_at - clock() < 20m and are_files_in_order()
    expect status_of("mail").expiry == "{file.expires_at}"
    expect standing("mail") == "ok: renews at {file.renewal_time()}"

    process.signal(:kill)
    _ = start_keeper()
    wait(5m)
    expect token_of("mail") == "mail-access-2"
  })
}

test "a step back doesn't prolong a token that was in flight" {
  with_accounts(() => {
    Peers.lives["mail"] = 60
    Peers.delay_ms = 20_000
    _ = start_with([entry("mail").finish()])
    move_clock(-10s)
    wait(25s)
    set_peer("issuer", :down)
    expect run_command("k get mail --wait 1s").exit_code == 0
    wait(35s)
    expect run_command("k {each("get", "replace")} mail --wait 1s", input: "older").exit_code == 1
  })
}

test "a step back doesn't prolong the wait for a retry" {
  with_accounts(() => {
    set_peer_behavior("issuer", Behavior {
      response: :status(429),
      headers: [("retry-after", "90")],
    })

    _ = start_with([entry("mail").finish()])
    set_peer("issuer", :ok)
    wait(60s)
    move_clock(-50s)
    expect becomes_true(31s, () => token_of("mail") == "mail-access-1")
  })
}

// The clock is set back by up to 72 minutes, after up to 4. Small steps may add up.
data Step { after: u8, root_of_size: u8 }
type Steps = List<Step> where it.size <= 6

fn real_time() -> Duration { 1ms * checkpoint().since }

test "however the clock is set back, a token's life is counted in real time" (
  steps: Steps,
  is_issuer_down: Bool,
) {
  set_time_limit(120s)
  with_accounts(() => {
    Peers.lives["mail"] = 200
    _ = start_with([entry("mail").finish()])
    started = real_time()
    if is_issuer_down { set_peer("issuer", :down, optional: true) }
    for step in steps {
      wait(1s * step.after)
      move_clock(-1s * step.root_of_size * step.root_of_size)
      age = real_time() - started
      if is_issuer_down {
        exit_code = run_command("k get mail --wait 1s").exit_code
        if 2s <= age <= 198s { expect exit_code == 0 }
        if age >= 201s { expect exit_code == 1 }
      } else {
        expect Peers.counts["mail"] > (age - 15s) / 150s
      }
    }
  })
}

test "no step of the clock moves a poll" {
  with_accounts(() => {
    _ = start_keeper()
    Peers.code = code_reply(`"expires_in": 600, "interval": 20`)
    _ = start_sign_in_with_code()
    wait(1s)
    move_clock(each(10s, 5m, -10s, -5m))
    wait(18s)
    expect Peers.poll_times.is_empty()
    wait(2s)
    expect Peers.poll_times.size == 1
  })
}
