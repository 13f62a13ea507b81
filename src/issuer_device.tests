import ./helpers { access, account, at }

fn response(status: u16, body: Str, retry_after: Str? = none) -> web.SendResult {
  headers = if retry_after is some(wait) {
    web.Headers.of([("retry-after", wait)])
  } else {
    web.Headers {}
  }

  :response(web.Response { status, headers, body: body.bytes })
}

test "a code is asked for with all of the account's fields, and polled for with its client's" {
  device_url: Url = "https://issuer.example/device"
  settings = config.Account {
    ..account("mail", :single_use),
    device_site: web.site(device_url),
    fields: [("client_id", "1"), ("client_secret", "2"), ("scope", "3"), ("audience", "4")],
  }

  var http = web.FakeHttp { replies: [web.reply(503), web.reply(503)] }
  with Http = edit http {
    _ = request_code(settings, at(0))
    _ = poll(settings, DeviceCode("x&y"), at(0))
  }

  expect http.sent.map(sent => "{sent.method} {sent.url} {sent.body.utf8_lossy()}") == [
    "POST https://issuer.example/device client_id=1&client_secret=2&scope=3&audience=4",
    "POST https://issuer.example/token grant_type=urn%3Aietf%3Aparams%3Aoauth%3Agrant-type%3A"
      + "device_code&device_code=x%26y&client_id=1&client_secret=2",
  ]
}

const code_fields =
  `"device_code": "D", "user_code": "U", "verification_uri": "V", "expires_in": 60`

// A whole reply, in which a later field takes the place of an earlier one.
fn code_with(more: Str) -> CodeOutcome {
  read_code(Reply(response(200, "\{{code_fields}, {more}\}")), at(100), at(100))
}

test "a code has a prompt and an expiry, and its address may have either name" {
  outcome = code_with(each(`"x": 1`, `"verification_uri": null, "verification_url": "V"`))
  expect outcome is :given(code)
    and code.device_code.text == "D"
    and code.prompt == "open V and enter U"
    and code.expires_at == at(160)
}

test "the interval is 5 s if it's missing or under 1" {
  (given, interval) =
    each(("1", 1s), ("2.5", 2500ms), (`"7"`, 7s), ("null", 5s), ("0.9", 5s), ("-3", 5s))
  expect code_with("\"interval\": {given}") is :given(code) and code.interval == interval
}

test "a field that's missing or has a control character is named" {
  name = each("device_code", "user_code", "verification_uri", "expires_in")
  value = each("null", `""`, "0", `"60\n"`, `"\u001b[2J"`, `"a\u007f"`, `"a\u009b"`, `"a\u202e"`)
  expect code_with("\"{name}\": {value}") == :failed("the issuer's reply has no usable {name}")
}

test "only a successful reply has a code" {
  expect read_code(
    Reply(response(401, "\{{code_fields}, \"error\": \"invalid_client\"\}")),
    at(0),
    at(0),
  ) == :failed("the issuer answered 401 invalid_client")
  expect read_code(Reply(each(:timed_out, response(200, "<html>"))), at(0), at(0)) is :failed(_)
}

fn polled(sent: web.SendResult) -> PollOutcome { read_poll(Reply(sent), none, at(100), at(100)) }

fn polled_error(status: u16, code: Str) -> PollOutcome {
  polled(response(status, "\{\"error\": \"{code}\"\}"))
}

test "authorization_pending and slow_down count with any status" (status: u16) {
  expect polled_error(status, "authorization_pending") == :not_yet(:pending, 0s)
  expect polled_error(status, "slow_down") == :not_yet(:slow_down, 0s)
}

test "a 429, a 5xx or no answer doesn't end the sign-in" {
  expect polled_error(each(429, 500, 599), each("", "access_denied")) == :not_yet(:unavailable, 0s)
  broken = web.Response { status: 400, truncated: true }
  expect polled(each(:timed_out, :not_sent(:refused(:not_listening)), :response(broken)))
    == :not_yet(:unavailable, 0s)
}

test "a poll's Retry-After is kept, even if it's over a day" {
  (header, wait) = each(("90", 90s), ("Thu, 01 Jan 1970 00:05:00 GMT", 200s), ("172800", 48h))
  (status, body): (u16, Str) = each((429, ""), (400, `{"error": "authorization_pending"}`))
  expect polled(response(status, body, header)) is :not_yet(_, asked) and asked == wait
}

test "any other failure ends the sign-in, and its problem doesn't quote the issuer" {
  status: u16 = each(200, 400, 403)
  expect polled_error(status, "access_denied") == :failed("it was denied")
  expect polled_error(status, "expired_token") == :failed("the code has expired")
  expect polled_error(400, "the-device-code") == :failed("the issuer answered 400")
  expect polled(response(302, `{"refresh_token": "S"}`)) == :failed("the issuer answered 302")
}

test "a renewal's problem names OpenID Connect's errors, and a device sign-in's doesn't" {
  code = each("invalid_grant", "interaction_required", "login_required", "consent_required")
  body = "\{\"error\": \"{code}\"\}"
  expect outcome(500, body) == :unknown("the issuer answered 500 {code}")
  problem = "the issuer answered 400{if code == "invalid_grant" { " invalid_grant" } else { "" }}"
  expect polled(response(400, body)) == :failed(problem)
  expect read_code(Reply(response(400, body)), at(0), at(0)) == :failed(problem)
}

test "an approval needs a refresh_token, and may lack an access token" {
  expect polled(response(200, `{"access_token": "B", "expires_in": 60, "refresh_token": "S"}`))
    == :approved("S", access("B", 100, 160))
  expect polled(response(200, `{"access_token": "B", "expires_in": 60}`))
    == :failed("the issuer answered 200, with no refresh_token")

  lifeless = response(200, `{"access_token": "B", "refresh_token": "S"}`)
  expect polled(lifeless) == :approved("S", none)
  expect read_poll(Reply(lifeless), 9s, at(0), at(0)) == :approved("S", access("B", 0, 9))
}
