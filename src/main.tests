// These tests run the real main on a simulated machine.
import server/scenarios { CommandResult, run_command, write_file }

with scenarios

fn check_config(accounts: Str) -> CommandResult {
  write_file("k/config.json", "\{\"accounts\": [{accounts}]\}")
  run_command("k check")
}

fn account_with(name: Str, more: Str = "") -> Text {
  "\{\"name\": \"{name}\", \"issuer\": \"https://login.example/token\"{more}\}"
}

fn is_complaint(result: CommandResult, exit_code: Int, word: Str) -> Bool {
  result.exit_code == exit_code and result.stdout == "" and result.stderr.contains(word)
}

test "a good config is accepted" {
  scenarios.run(main, autostart: false, () => {
    result = check_config(`
      {"name": "a", "issuer": "https://x.example/token", "single_use": false},
      {"name": "b", "issuer": "https://x.example/token", "parent": "a", "scope": "read"}
      `)
    expect result == CommandResult { stdout: "config.json lists 2 accounts\n" }
  })
}

test "a config may have no accounts, the longest name, and null for an optional field" {
  scenarios.run(main, autostart: false, () => {
    expect check_config("") == CommandResult { stdout: "config.json lists 0 accounts\n" }
    nulls = `, "parent": null, "single_use": null, "scope": null, "default_expires_in": null`
    expect check_config(account_with("m".repeat(64), `, "client_id": "desk"` + nulls))
      == CommandResult { stdout: "config.json lists 1 account\n" }
  })
}

fn is_refused(accounts: Str, message: Str) -> Bool {
  result = check_config(accounts)
  result.exit_code == 2 and result.stderr.contains(message)
}

test "a mistake in the config is named" {
  scenarios.run(main, autostart: false, () => {
    good = `{"name": "a", "issuer": "http://x"}`
    expect is_refused("{good}, {good}", "listed twice")
    expect is_refused(`{"name": "../a", "issuer": "http://x"}`, "must be 1 to 64")
    expect is_refused(`{"name": "a", "issuer": "ftp://x"}`, "http or https URL")
    expect is_refused(`{"name": "a", "issuer": "http://x/a/../b"}`, "http or https URL")
    expect is_refused(`{"name": "a", "issuer": "http://x", "parent": "a"}`, "after its parent")
    expect is_refused(`{"name": "a", "issuer": "http://x", "singleuse": false}`, "singleuse")

    child = `{"name": "b", "issuer": "http://x", "parent": "a", "single_use": true}`
    expect is_refused("{good}, {child}", "is a child")
    expect is_refused("{account_with("b", `, "parent": "a"`)}, {good}", "after its parent")
    expect is_refused(account_with("-mail"), "name")
  })
}

test "a mistake in the config doesn't get its client secret logged" {
  scenarios.run(main, autostart: false, () => {
    secret = each(`"987654" "scope"`, `"987654`, `"987654\q"`, `["987654"]`, "987654", "x987654")
    result = check_config(`{"name": "a", "issuer": "http://x", "client_secret": ` + secret + "\}")
    expect result.exit_code == 2 and not result.stderr.contains("987654")
  })
}

fn with_default_life(name: Str, seconds: Str, more: Str = "") -> Text {
  account_with(name, ", \"default_expires_in\": {seconds}{more}")
}

test "any account may have a default_expires_in of 1 s to 366 days" {
  scenarios.run(main, autostart: false, () => {
    expect check_config(with_default_life("mail", "3600"))
      == CommandResult { stdout: "config.json lists 1 account\n" }
    mail = with_default_life("mail", "1", `, "single_use": false`)
    inbox = with_default_life("inbox", "31622400", `, "parent": "mail"`)
    expect check_config("{mail}, {inbox}")
      == CommandResult { stdout: "config.json lists 2 accounts\n" }
  })
}

test "any other default_expires_in is a wrong config" {
  scenarios.run(main, autostart: false, () => {
    seconds = each("0", "31622401", `"1h"`, `"600"`, "1.5", "-600", "true", "99999999999999999999")
    child = with_default_life("inbox", seconds, `, "parent": "mail"`)
    parent = `{"name": "mail", "issuer": "https://login.example/token"}`
    accounts = each(with_default_life("mail", seconds), "{parent}, {child}")
    expect is_refused(accounts, "default_expires_in")
    expect is_complaint(run_command("k run"), 2, "default_expires_in")
  })
}

fn with_device_url(name: Str, url: Str, more: Str = `, "client_id": "desk"`) -> Text {
  account_with(name, ", \"device_url\": {url}{more}")
}

test "a device_url may be anywhere at the issuer's scheme, host and port, or null" {
  scenarios.run(main, autostart: false, () => {
    url = each(`"https://login.example/device/code"`, `"https://LOGIN.example:443/code?tenant=a"`)
    kind = each("", `, "single_use": false`)
    mail = with_device_url("mail", url, `, "client_id": "desk"` + kind)
    other = with_device_url("inbox", "null", each("", `, "parent": "mail"`))
    expect check_config("{mail}, {other}")
      == CommandResult { stdout: "config.json lists 2 accounts\n" }
  })
}

test "any other device_url is a wrong config, as is one with a parent or no client_id" {
  scenarios.run(main, autostart: false, () => {
    good = `"https://login.example/device/code"`
    child = with_device_url("inbox", good, `, "client_id": "desk", "parent": "mail"`)
    accounts = each(
      with_device_url("mail", `"https://other.example/device/code"`),
      with_device_url("mail", `"http://login.example:443/device/code"`),
      with_device_url("mail", `"https://login.example:8443/device/code"`),
      with_device_url("mail", `"/device/code"`),
      with_device_url("mail", `""`),
      with_device_url("mail", "7"),
      with_device_url("mail", good, ""),
      "{with_device_url("mail", good)}, {child}",
    )

    expect is_refused(accounts, "device_url")
    expect is_complaint(run_command("k run"), 2, "device_url")
  })
}

test "descriptions have no setting" {
  scenarios.run(main, autostart: false, () => {
    expect is_refused(account_with("mail", `, "error_description": "on"`), "allowed")
  })
}

// Lists `mail`, its child and its grandchild.
fn check_family() {
  more = `, "client_id": "desk", "scope": "mail calendar"`
  mail = with_device_url("mail", `"https://login.example/code"`, more)
  inbox = account_with("inbox", `, "parent": "mail"`)
  drafts = account_with("drafts", `, "parent": "inbox"`)
  expect check_config("{mail}, {inbox}, {drafts}")
    == CommandResult { stdout: "config.json lists 3 accounts\n" }
}

test "a check doesn't mind a damaged token file" {
  scenarios.run(main, autostart: false, () => {
    write_file("k/tokens/mail.json", `{"access_t`)
    check_family()
  })
}

test "a damaged vault stops a start, and is named" {
  scenarios.run(main, autostart: false, () => {
    check_family()
    write_file("k/tokens/mail.json", `{"access_t`)
    write_file("k/state/vault.json", `{"acc`)
    expect is_complaint(run_command("k run"), 1, "vault")
  })
}

test "a token file that can't be read stops a start, and is named" {
  scenarios.run(main, autostart: false, () => {
    check_family()
    write_file("k/tokens/mail.json/note", "x\n")
    expect is_complaint(run_command("k run"), 1, "mail.json")
  })
}

test "with no keeper running, `get` doesn't give the valid token that's in its file" {
  scenarios.run(main, autostart: false, () => {
    check_family()
    times = `"obtained_at":"2020-01-01T00:00:00Z","expires_at":"2099-01-01T00:00:00Z"`
    write_file("k/tokens/mail.json", "\{\"access_token\":\"A1\",{times}\}\n")
    expect is_complaint(run_command("k get mail"), 1, "running")
  })
}

test "the other commands need a running keeper, whatever the files have" {
  scenarios.run(main, autostart: false, () => {
    check_family()
    if each(false, true) {
      write_file("k/tokens/mail.json", `{"access_t`)
      write_file("k/state/vault.json", `{"acc`)
    }

    (command, input) = each(
      ("status", ""),
      ("replace inbox --wait 2s", "A1\n"),
      ("sign-in mail --wait 2s", "1//0gAbCdEfGhIjKlMnOpQrStUv\n"),
      ("sign-in mail --device", ""),
    )

    expect is_complaint(run_command("k {command}", input: input), 1, "running")
  })
}

test "a wrong option or token is refused without asking the keeper" {
  scenarios.run(main, autostart: false, () => {
    check_family()
    (command, input, word) = each(
      ("get mail --device", "", "--device"),
      ("get mail --wait 500ms", "", "--wait"),
      ("sign-in mail", "\nGOOD\n", "token"),
      ("replace mail", "A\t1\n", "token"),
    )

    expect is_complaint(run_command("k {command}", input: input), 2, word)
  })
}
