// These tests run the real main on a simulated machine.
import server/scenarios { CommandResult, run_command, write_file }

with scenarios

fn check_config(accounts: Str) -> CommandResult {
  write_file("k/config.json", "\{\"accounts\": [{accounts}]\}")
  run_command("k check")
}

test "a good config is accepted" {
  scenarios.run(main, autostart: false, () => {
    result = check_config(`
      {"name": "a", "issuer": "https://x.example/token", "single_use": false},
      {"name": "b", "issuer": "https://x.example/token", "parent": "a", "scope": "read"}
      `)
    expect result == CommandResult { stdout: "config.json lists 2 accounts\n" }
  })
}

fn is_refused(accounts: Str, message: Str) -> Bool {
  result = check_config(accounts)
  result.exit_code == 2 and result.stderr.contains(message)
}

test "a mistake in the config is named" {
  scenarios.run(main, autostart: false, () => {
    good = `{"name": "a", "issuer": "http://x"}`
    expect is_refused("{good}, {good}", "listed twice")
    expect is_refused(`{"name": "../a", "issuer": "http://x"}`, "must be 1 to 64")
    expect is_refused(`{"name": "a", "issuer": "ftp://x"}`, "http or https URL")
    expect is_refused(`{"name": "a", "issuer": "http://x/a/../b"}`, "http or https URL")
    expect is_refused(`{"name": "a", "issuer": "http://x", "parent": "a"}`, "after its parent")
    expect is_refused(`{"name": "a", "issuer": "http://x", "singleuse": false}`, "singleuse")

    child = `{"name": "b", "issuer": "http://x", "parent": "a", "single_use": true}`
    expect is_refused("{good}, {child}", "is a child")
  })
}

test "a mistake in the config doesn't get its client secret logged" {
  scenarios.run(main, autostart: false, () => {
    secret = each(`"987654" "scope"`, `"987654`, `"987654\q"`, `["987654"]`, "987654", "x987654")
    result = check_config(`{"name": "a", "issuer": "http://x", "client_secret": ` + secret + "\}")
    expect result.exit_code == 2 and not result.stderr.contains("987654")
  })
}
