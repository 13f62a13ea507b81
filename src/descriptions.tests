// What the issuer says about a failure. Once the keeper has started, `mail` has mail-access-1 and
// mail-renewal-1.
import json
import sim
import tasks
import server/scenarios {
  Behavior, CommandResult, FakeResponse, HostProcess, Peers, run_command, set_peer,
  set_peer_behavior, start_command, wait, write_file,
}
import ./commands {
  paste, read_status, refuse, sign_in_with_code, standing, start_sign_in_with_code,
}
import ./world {
  Issuer, approval, code_reply, described, device_code, entry, error_reply, prompt, start_keeper,
  start_with, stop, with_accounts,
}

with scenarios, Peers = Issuer {}

fn says(text: Str) -> Text { "; the issuer says \"{text}\"" }

fn has_failed(result: CommandResult, exit_code: Int, end: Str) -> Bool {
  result.exit_code == exit_code and result.stderr.ends_with("{end}\n")
}

fn has_logged(process: HostProcess, end: Str) -> Bool { process.stderr().contains("{end}\n") }

test "a failed renewal is quoted until the next one ends" {
  with_accounts(() => {
    process = start_keeper()
    Peers.refusals["mail-renewal-1"] =
      described(401, "invalid_client", "The client secret has expired.")
    reason = "the issuer answered 401 invalid_client{says("The client secret has expired.")}"
    expect has_failed(refuse("mail", "mail-access-1", wait: 2s), 1, reason)
      and standing("mail") == "failing: {reason}"
    expect process.stderr().count("account mail: not renewed: {reason}\n") == 2

    if each(true, false) {
      Peers.refusals["mail-renewal-1"] = FakeResponse { status: 429, body: "" }
      wait(2s)
      expect standing("mail") == "failing: the issuer answered 429"
    }

    Peers.refusals.clear()
    Peers.delay_ms = 1000
    wait(6s)
    expect standing("mail").starts_with("ok: renews at") and not standing("mail").contains("says")
  })
}

test "a rejection is quoted until the keeper stops, but not on a child's line" {
  with_accounts(() => {
    process = start_keeper()
    description = " AADSTS50173: The grant was revoked.\r\nTimestamp: 2027-01-07 05:00:00Z"
    Peers.refusals["mail-renewal-1"] = described(400, "invalid_grant", description)
    quote = says("AADSTS50173: The grant was revoked. Timestamp: 2027-01-07 05:00:00Z")
    reason = "the issuer rejected its renewal token"
    expect has_failed(refuse("mail", "mail-access-1", wait: 2s), 3, reason + quote)
    expect standing("mail") == "needs-sign-in: {reason}{quote}"
    expect standing("inbox") == "waiting: mail needs a sign-in"
    expect has_logged(process, "it was shown{quote}") and process.stderr().count(quote) == 1

    wait(2h)
    expect has_failed(run_command("k get {each("mail", "label")}"), 3, reason + quote)
    stop(process)
    _ = start_command("k run")
    wait(1s)
    expect standing("mail") == "needs-sign-in: {reason}"
  })
}

test "a child's own failure isn't quoted in a reason that names its ancestor" {
  with_accounts(() => {
    _ = start_keeper()
    wait(1s)
    Peers.refusals["mail-access-1"] = described(400, "invalid_scope", "Scope not allowed")
    expect has_failed(refuse("inbox", "inbox-access-1", wait: 2s), 1, says("Scope not allowed"))
    Peers.revoked.add("mail-renewal-1")
    expect refuse("mail", "mail-access-1", wait: 2s).exit_code == 3
    wait(5s)
    expect standing("inbox") == "waiting: mail needs a sign-in"
  })
}

test "a child's reason has up to 200 characters of a description that's a string" {
  with_accounts(() => {
    _ = start_keeper()
    full = "é".repeat(200)
    (value, quote) = each(
      ("\"{full}\"", says(full)),
      ("\"{full}é\"", says("{full}...")),
      ("7", ""),
      ("null", ""),
      ("NaN", ""),
      ("[\"a\"]", ""),
      ("\"\"", ""),
      ("\"   \"", ""),
    )

    Peers.refusals["mail-access-1"] = FakeResponse {
      status: 403,
      body: "\{\"error_description\": {value}\}",
    }

    expect has_failed(
      refuse("inbox", "inbox-access-1", wait: 2s),
      1,
      "the issuer answered 403{quote}",
    )
    expect standing("inbox") == "failing: the issuer answered 403{quote}"
    expect not standing("mail").contains("says") and not standing("label").contains("says")
  })
}

test "a failure is quoted whatever its status, and the longest line isn't cut" {
  with_accounts(() => {
    name = "n".repeat(64)
    process = start_with([entry(name).finish()])
    Peers.refusals["typed"] =
      described(each(200, 302, 500), "temporarily_unavailable", "😀".repeat(201))
    quote = says("😀".repeat(200) + "...")
    expect has_failed(paste("{name}", "typed"), 3, quote)
    expect has_logged(process, quote) and standing(name).ends_with(quote)
  })
}

test "a success isn't quoted" {
  with_accounts(() => {
    process = start_keeper()
    body = `{"access_token": "A2", "expires_in": 60, "error_description": "Fine"}`
    Peers.refusals["mail-renewal-1"] = FakeResponse { body }
    expect refuse("mail", "mail-access-1", wait: 2s) == CommandResult { stdout: "A2\n" }
    expect not (standing("mail") + process.stderr()).contains("Fine")
  })
}

test "the quote lasts through a retry in flight and a refused paste, but not an accepted one" {
  with_accounts(() => {
    _ = start_keeper()
    Peers.refusals["mail-renewal-1"] = described(429, "busy", "Later")
    expect refuse("mail", "mail-access-1", wait: 2s).exit_code == 1
      and paste("mail", "mail-renewal-0", wait: 2s).exit_code == 2
    set_peer("issuer", :stall)
    is_pasted = each(true, false)
    if is_pasted {
      _ = start_command("k sign-in mail", piped_input: "typed".bytes)
    }

    wait(5s)
    expect standing("mail").ends_with(says("Later")) == not is_pasted
  })
}

test "a pasted token that gives way is quoted, and the earlier one is sent next" {
  with_accounts(() => {
    _ = start_keeper()
    Peers.refusals["typed"] =
      described(each(400, 200, 500), "invalid_scope", `Unknown scope "calendar"`)
    quote = says(`Unknown scope "calendar"`)
    expect has_failed(paste("mail", "typed", wait: 2s), 1, "so the earlier sign-in is kept{quote}")
    expect standing("mail").ends_with(quote)
    expect refuse("mail", "mail-access-1", wait: 2s).exit_code == 0
      and not standing("mail").contains("says")
    expect Peers.received["issuer"] == ["mail-renewal-0", "typed", "mail-renewal-1"]
  })
}

test "people who paste at the same time each hear about their own token" {
  sim.set_max_delay(100ms)  // A longer pause of the keeper could use up a command's whole wait.
  with_accounts(() => {
    _ = start_keeper()
    for number in 0..3 {
      Peers.refusals["typo-{number}"] =
        described(400, "", "{number}: typo-{number} isn't mail-renewal-1")
    }

    results = simulate(
      only: [],
      () => tasks.map_index(3, number => paste("mail", "typo-{number}", wait: 2s)),
    )

    // A token that's replaced before it's sent shares the fate of the one that replaced it.
    sent = [0, 1, 2].filter(number => Peers.received["issuer"].has("typo-{number}"))
    for number, result in results {
      quoted =
        sent.filter(other => has_failed(result, 1, "is kept{says("{other}: ... isn't ...")}"))
      expect if sent.has(number) { quoted == [number] } else { quoted.size == 1 }
    }
  })
}

test "no account's secret is quoted, whether it's held, in flight, replaced or in the reply" {
  with_accounts(() => {
    process = start_keeper()
    wait(1s)
    expect paste("docs", "typed+1").exit_code == 0
    expect refuse("mail", "mail-access-1", wait: 2s).exit_code == 0
    wait(1s)
    Peers.delay_ms = 5000
    _ = start_command("k replace mail", piped_input: "mail-access-2".bytes)
    wait(1s)

    Peers.delay_ms = 0
    secrets = [
      "docs-secret", "docs-renewal", "typed+1", "typed%2B1", "docs-access-2", "label-access-1",
      "mail-renewal-0", "mail-renewal-2", "mail-access-1", "new-access", "new-renewal", "new-id",
    ]
    reply = json.object()
      .put("error_description", secrets.join(","))
      .put("access_token", "new-access")
      .put("refresh_token", "new-renewal")
      .put("id_token", "new-id")
    set_peer_behavior("issuer", Behavior {
      response: :status(each(200, 400, 500)),
      body: reply.finish(),
    })

    quote = says(secrets.map(_ => "...").join(","))
    expect has_failed(refuse("docs", "docs-access-2", wait: 2s), 1, quote)
    expect standing("docs").ends_with(quote) and has_logged(process, quote)
  })
}

test "a pasted token isn't quoted for another account, even before the issuer has answered it" {
  with_accounts(() => {
    process = start_keeper()
    wait(1s)
    Peers.delay_ms = 5000
    pasting = start_command("k sign-in mail", piped_input: "NEW-TOKEN".bytes)
    wait(1s)
    Peers.delay_ms = 0
    Peers.refusals["docs-renewal"] = described(401, "invalid_client", "busy with NEW-TOKEN")
    quote = says("busy with ...")
    expect has_failed(refuse("docs", "docs-access-1", wait: 2s), 1, quote)
      and pasting.exit_code() is none
    expect standing("docs").ends_with(quote) and has_logged(process, quote)
    expect not process.stderr().contains("NEW-TOKEN")
  })
}

test "a token that's escaped or cut short isn't quoted" {
  with_accounts(() => {
    token = "1//0gAbCdEfGhIjKlMnOpQrStUv"
    write_file("k/state/vault.json", "\{\"credentials\": \{\"mail\": \{\"held\": \"{token}\"\}\}\}")
    (description, shown) = each(
      (`bad: 1\/\/0gAbCdEfGhIjKlMnOpQrStUv`, "bad: ..."),
      ("bad: 1%2f%2f0gAbCdEfGhIjKlMnOpQrStUv", "bad: 1%2f%2f..."),
      ("bad: 1//0gAbCdE (cut)", "bad: ... (cut)"),
      ("bad: 1//0gAbCd", "bad: 1//0gAbCd"),
      ("The client secret has expired.", "The client secret has expired."),
    )

    Peers.refusals[token] = described(401, "invalid_client", description)
    process = start_with([entry("mail").finish()])
    expect has_failed(run_command("k get mail --wait 1s"), 1, says(shown))
    expect standing("mail").ends_with(says(shown)) and has_logged(process, says(shown))
  })
}

test "a start knows the secrets in the vault and the files, even a removed account's" {
  with_accounts(() => {
    first = start_keeper()
    set_peer("issuer", :down)
    expect paste("mail", "untried", wait: 2s).exit_code == 1
    stop(first)

    set_peer("issuer", :ok)
    Peers.refusals["docs-renewal"] =
      described(401, "", "untried mail-renewal-1 docs-access-1 stays")
    _ = start_with([entry("docs").put("single_use", false).finish()])
    expect has_failed(refuse("docs", "docs-access-1", wait: 2s), 1, says("... ... ... stays"))
  })
}

test "accounts that fail at the same time each have their own quote, without the others' tokens" {
  sim.set_max_delay(100ms)  // A longer pause of the keeper could use up a command's whole wait.
  with_accounts(() => {
    _ = start_keeper()
    wait(1s)
    sent = [("mail", "mail-renewal-1"), ("inbox", "mail-access-1"), ("docs", "docs-renewal")]
    for (name, token) in sent {
      Peers.refusals[token] = described(401, "", "For {name}: mail-renewal-1 mail-access-1")
    }

    results = simulate(
      only: [],
      () => tasks.map_index(
        3,
        index => refuse(sent[index].0, "{sent[index].0}-access-1", wait: 2s),
      ),
    )
    for index, (name, _) in sent {
      expect has_failed(results[index], 1, says("For {name}: ... ..."))
    }
  })
}

test "a request for a code that fails is quoted, but not in the status" {
  with_accounts(() => {
    process = start_keeper()
    before = standing("mail")
    body = described(400, "invalid_request", "Device flow is off for this app").body
    set_peer_behavior("issuer", Behavior { response: :status(400), body })
    end = "the issuer answered 400 invalid_request{says("Device flow is off for this app")}"
    expect has_failed(sign_in_with_code(), 1, end) and has_logged(process, end)
    expect standing("mail") == before and before.starts_with("ok: ")
  })
}

test "only the poll that ends a sign-in is quoted" {
  with_accounts(() => {
    process = start_keeper()
    before = standing("mail")
    (status, code, problem) = each(
      (400, "access_denied", "it was denied"),
      (400, "expired_token", "the code has expired"),
      (401, "invalid_client", "the issuer answered 401 invalid_client"),
      (200, "", "with no refresh_token"),
    )

    Peers.poll_replies = [
      described(400, "authorization_pending", "Not yet"),
      described(400, "slow_down", "Not yet"),
      described(503, "", "Not yet"),
      described(status, code, "Blocked by policy"),
    ]

    end = problem + says("Blocked by policy")
    expect has_failed(sign_in_with_code(), 1, end) and has_logged(process, end)
    expect not process.stderr().contains("Not yet") and standing("mail") == before
  })
}

test "a code that runs out doesn't quote its last poll" {
  with_accounts(() => {
    _ = start_keeper()
    Peers.code = code_reply(`"expires_in": 3, "interval": 2`)
    Peers.poll_replies = [described(400, "authorization_pending", "Not yet")]
    expect has_failed(sign_in_with_code(), 1, "the code has expired")
  })
}

test "a renewal's quote comes before the code, and only an approval ends it" {
  with_accounts(() => {
    _ = start_keeper()
    Peers.refusals["mail-renewal-1"] = described(400, "invalid_grant", "Revoked")
    expect refuse("mail", "mail-access-1", wait: 2s).exit_code == 3
    before = standing("mail")
    Peers.poll_replies = [described(400, "access_denied", "No"), approval()]
    command = start_sign_in_with_code()
    wait(1s)
    expect standing("mail").ends_with("{says("Revoked")}; {prompt}")
    expect command.wait_for_exit(2s) == 1 and standing("mail") == before
    expect sign_in_with_code().exit_code == 0 and not standing("mail").contains("says")
  })
}

const codes = "{device_code} or WXYZ-1234"

test "neither code is quoted, even by the reply that has them" {
  with_accounts(() => {
    process = start_keeper()
    life = each(600, 0)
    Peers.code = code_reply("\"expires_in\": {life}, \"error_description\": \"{codes}\"")
    Peers.poll_replies = [described(400, "access_denied", codes)]
    quote = says("... or ...")
    expect has_failed(sign_in_with_code(), 1, quote) and has_logged(process, quote)
  })
}

test "the user code isn't quoted without its dash" {
  with_accounts(() => {
    process = start_keeper()
    Peers.poll_replies = [described(400, "access_denied", "Code wxyz1234 was denied")]
    quote = says("Code ... was denied")
    expect has_failed(sign_in_with_code(), 1, quote) and has_logged(process, quote)
  })
}

test "a request for a code doesn't quote a part of the token that's in flight" {
  with_accounts(() => {
    _ = start_keeper()
    wait(1s)
    Peers.delay_ms = 5000
    _ = start_command("k replace mail", piped_input: "mail-access-1".bytes)
    wait(1s)
    Peers.delay_ms = 0
    Peers.code = described(200, "", "Busy with RENEWAL_1").body
    expect has_failed(sign_in_with_code(), 1, says("Busy with ..."))
  })
}

test "a renewal doesn't quote the codes, however many tokens have come since" {
  with_accounts(() => {
    _ = start_keeper()
    _ = start_sign_in_with_code()
    for count in 1..=10 {
      expect refuse("mail", "mail-access-{count}", wait: 2s).exit_code == 0
    }

    Peers.refusals["docs-renewal"] = described(401, "", codes)
    expect has_failed(refuse("docs", "docs-access-1", wait: 2s), 1, says("... or ..."))
  })
}

// `trap` reads like a reply that means something else.
table Wording | text: Str {
  trap        | `invalid_grant", "error": "authorization_pending", "refresh_token": "x`
  lines       | "one\nmail  ok\r\naccount mail: renewed\u{2028}\u{1b}[2J"
  secret      | "typed mail-renewal-1"
}

table Answer         | status: Int | code: Str {
  success_with_error | 200         | "invalid_grant"
  rejection          | 400         | "invalid_grant"
  bad_request        | 400         | "invalid_request"
  denial             | 400         | "access_denied"
  bad_client         | 401         | "invalid_client"
  busy               | 429         | "slow_down"
  broken             | 500         | "server_error"
}

table Command | line: Str               | input: Str {
  renewal     | "replace mail"          | "mail-access-1"
  exchange    | "replace inbox"         | "inbox-access-1"
  paste       | "sign-in mail"          | "typed"
  device      | "sign-in mail --device" | ""
}

data Conduct {
  exit_codes: List<Int>,
  states: List<Text>,
  sent: List<Text>,
  renewals: Map<Text, Int>,
  polls: Int,
  log_lines: Int,
}

// All that a new keeper does when the issuer answers a command like this, but for its words.
fn conduct(command: Command, reply: FakeResponse) -> Conduct? {
  var seen: Conduct? = none
  Peers.reset()
  with_accounts(() => {
    process = start_keeper()
    wait(1s)
    for token in ["mail-renewal-1", "mail-access-1", "typed"] { Peers.refusals[token] = reply }
    Peers.poll_replies = [reply]
    result = run_command("k {command.line} --wait 4s", input: command.input)
    wait(1500ms)
    status = read_status()
    expect status.rows.size == 4 and result.stderr.lines().size <= 1
    seen = Conduct {
      exit_codes: [result.exit_code, status.exit_code],
      states: status.rows.map(row => row.state),
      sent: Peers.received["issuer"],
      renewals: Peers.counts,
      polls: Peers.poll_times.size,
      log_lines: process.stderr().lines().size,
    }
  })

  seen
}

test "a description changes no request, state or exit code, and adds no line" (
  command: Command,
  answer: Answer,
  wording: Wording,
  more: Text,
) {
  set_time_limit(120s)
  told = conduct(command, described(answer.status, answer.code, wording.text + more))
  expect told is not none and told == conduct(command, error_reply(answer.status, answer.code))
}
