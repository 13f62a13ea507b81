// The machine's clock is set back while the keeper runs.
import server/scenarios { Peers, move_clock, run_command, set_peer, wait }
import ./world { Issuer, start_keeper, token_of, with_accounts }

with scenarios, Peers = Issuer {}

test "a step back doesn't delay a renewal" {
  with_accounts(() => {
    _ = start_keeper()
    wait(40m)
    move_clock(-30m)
    wait(5m + 14s)
    expect token_of("mail") == "mail-access-2"
  })
}

test "a step back doesn't have a token given past its real end" {
  with_accounts(() => {
    _ = start_keeper()
    set_peer("issuer", :down)
    wait(40m)
    move_clock(-30m)
    wait(21m)
    expect run_command("k get mail --wait 1s").exit_code == 1
  })
}
