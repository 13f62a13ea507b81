fn entry(name: Name) -> Entry { Entry { name, issuer: "https://issuer.example/token" } }
fn checked_account(take only: Entry) -> Account { File { accounts: [only] }.checked().accounts[0] }

expect is_name(each("a", "0_a-z9", "a".repeat(64)))
expect not is_name(each("", "Mail", "-a", "a.b", "a/b", "a".repeat(65)))

test "a renewal token is single-use unless the config says otherwise" {
  expect checked_account(Entry { ..entry("a"), single_use: each(none, true) }).kind == :single_use
  expect checked_account(Entry { ..entry("a"), single_use: false }).kind == :reusable
}

test "each optional field becomes a form field of the same name" {
  full = Entry { ..entry("a"), client_id: "1", client_secret: "2", scope: "3", audience: "4" }
  expect checked_account(full).fields
    == [("client_id", "1"), ("client_secret", "2"), ("scope", "3"), ("audience", "4")]
  expect checked_account(entry("a")).fields.is_empty()
}

test "a child gets the parent that it names" {
  accounts = [entry("a"), entry("b"), entry("c"), Entry { ..entry("d"), parent: "b" }]
  expect File { accounts }.checked().accounts[3].kind == :child(1)
}

fn origin(issuer: system.Setting) -> Text { checked_account(Entry { name: "a", issuer }).origin }

test origin {
  "https://x.example/token"           => "https://x.example:443"
  "https://X.Example:443/v2?tenant=1" => "https://x.example:443"
  "https://x.example:8443"            => "https://x.example:8443"
  "http://x.example:443"              => "http://x.example:443"
  "http://y.example/x.example"        => "http://y.example:80"
  "http://[::1]:81/token"             => "http://::1:81"
}
