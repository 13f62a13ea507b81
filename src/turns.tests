// More renewals are due than an issuer may be sent at once.
import server/scenarios { Peers, remove_file, wait }
import ./commands { paste, refuse }
import ./world { Issuer, child_entry, clock, entry, is_fresh, published, start_with, with_accounts }

with scenarios, Peers = Issuer {}

test "a token that's due isn't kept waiting by 500 children" {
  set_time_limit(120s)
  with_accounts(() => {
    is_signed_in = each(true, false)
    if not is_signed_in { remove_file("k/state/vault.json") }
    Peers.delay_ms = 1000
    Peers.lives["chat"] = 60
    children = List.filled_by(500, number => "c{number}")
    parents = [entry("chat").put("single_use", false).finish(), entry("mail").finish()]
    _ = start_with(parents + children.map(name => child_entry(name, "mail")))
    wait(45s)

    expect paste("chat", "typed").exit_code == 0
    first = published("chat") else panic("it has been signed in to")
    wait(first.obtained_at + 40s - clock())
    result = if is_signed_in {
      refuse("mail", "mail-access-1")
    } else {
      paste("mail", "mail-renewal-0")
    }

    expect result.exit_code == 0
    for _ in 0..45 {
      wait(1s)
      expect is_fresh("chat")
    }

    second = published("chat") else panic("it has a file")
    expect 45s <= second.obtained_at - first.obtained_at <= 47s and Peers.most_in_flight == 16
    count = if is_signed_in { 2 } else { 1 }
    expect children.all(name => published(name)?.access_token == "{name}-access-{count}")
  })
}
