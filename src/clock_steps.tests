// The machine's clock is set back while the keeper runs.
import server/scenarios { Peers, checkpoint, move_clock, run_command, set_peer, wait }
import ./world { Issuer, entry, start_keeper, start_with, token_of, with_accounts }

with scenarios, Peers = Issuer {}

test "a step back doesn't delay a renewal" {
  with_accounts(() => {
    _ = start_keeper()
    wait(40m)
    move_clock(-30m)
    wait(5m + 14s)
    expect token_of("mail") == "mail-access-2"
  })
}

test "a step back doesn't have a token given past its real end" {
  with_accounts(() => {
    _ = start_keeper()
    set_peer("issuer", :down)
    wait(40m)
    move_clock(-30m)
    wait(21m)
    expect run_command("k get mail --wait 1s").exit_code == 1
  })
}

// The clock is set back by up to 72 minutes, after up to 4. Small steps may add up.
data Step { after: u8, root_of_size: u8 }
type Steps = List<Step> where it.size <= 6

fn real_time() -> Duration { 1ms * checkpoint().since }

test "however the clock is set back, a token's life is counted in real time" (
  steps: Steps,
  is_issuer_down: Bool,
) {
  set_time_limit(120s)
  with_accounts(() => {
    Peers.lives["mail"] = 200
    _ = start_with([entry("mail").finish()])
    started = real_time()
    if is_issuer_down { set_peer("issuer", :down, optional: true) }
    for step in steps {
      wait(1s * step.after)
      move_clock(-1s * step.root_of_size * step.root_of_size)
      age = real_time() - started
      if is_issuer_down {
        exit_code = run_command("k get mail --wait 1s").exit_code
        if age >= 201s { expect exit_code == 1 }
      } else {
        expect Peers.counts["mail"] > (age - 15s) / 150s
      }
    }
  })
}
