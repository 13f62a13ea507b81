import ./helpers { access, account, at }

fn outcome_of(
  take sent: web.SendResult,
  kind: config.Kind = :single_use,
  is_on_trial: Bool = false,
) -> Outcome {
  interpret(Reply(sent), account("a", kind), at(100), at(100), is_on_trial)
}

fn outcome(status: u16, body: Str, kind: config.Kind = :single_use) -> Outcome {
  outcome_of(:response(web.Response { status, body: body.bytes }), kind)
}

fn tokens_in(body: [u8], sent_at: Moment, default_life: Duration?) -> Outcome {
  Reply(:response(web.Response { status: 200, body })).tokens(sent_at, default_life)
}

fn with_life(life: Str) -> Outcome {
  outcome(200, "\{\"access_token\": \"a\", \"refresh_token\": \"r\", \"expires_in\": {life}\}")
}

fn sent_form(kind: config.Kind) -> Text {
  var http = web.FakeHttp { replies: [web.reply(400)] }
  settings = config.Account {
    ..account("mail", kind, "https://issuer.example/oauth/token"),
    fields: [("scope", "a b")],
  }

  with Http = edit http { _ = renew(settings, "x&y", at(0)) }
  expect http.sent.size == 1 and http.sent[0].url == "https://issuer.example/oauth/token"
  expect http.sent[0].method == "POST" and http.sent[0].header("accept") == "application/json"
  http.sent[0].body.utf8_lossy()
}

test "a renewal is a refresh, or for a child an exchange" {
  expect sent_form(:single_use) == "grant_type=refresh_token&refresh_token=x%26y&scope=a%20b"
  expect sent_form(:child(0))
    == "grant_type=urn%3Aietf%3Aparams%3Aoauth%3Agrant-type%3Atoken-exchange&subject_token=x%26y"
      + "&subject_token_type=urn%3Aietf%3Aparams%3Aoauth%3Atoken-type%3Aaccess_token&scope=a%20b"
}

test "a child's reply is read as an exchange's" {
  refusal = web.Response { status: 400, body: `{"error": "invalid_request"}`.bytes }
  with Http = web.FakeHttp { replies: [:response(refusal)] } {
    expect renew(account("inbox", :child(0)), "t", at(0)).0 == :token_dead
  }
}

test "a token's life is counted from the request" {
  expect with_life(each("60", "60.0", `"60"`)) == :issued(access("a", 100, 160), "r")
  expect with_life("1") == :issued(access("a", 100, 101), "r")
  expect with_life("1e300") == :issued(access("a", 100, 100 + 366 * 86_400), "r")
}

test "a default life doesn't stand in for one that's wrong" {
  life = each("0", "0.5", "-5", `""`, `"null"`, "false", "[]", "NaN", "-Infinity")
  body = "\{\"access_token\": \"a\", \"refresh_token\": \"r\", \"expires_in\": {life}\}"
  expect tokens_in(body, at(0), 10m) == :unusable("r")
}

test "the replacement is kept, whatever is wrong with the rest of the reply" {
  expect with_life(each("0", "0.5", "-5", "null", `"soon"`, `"NaN"`, "[]")) == :unusable("r")
  token = each(`""`, `"a\nb"`, `"a\u007fb"`, "7", "null")
  expect outcome(200, "\{\"access_token\": {token}, \"refresh_token\": \"r\", \"expires_in\": 9\}")
    == :unusable("r")
}

// A whole reply, with one more field at its start.
fn with_field(field: [u8], status: u16) -> Outcome {
  rest = if status == 200 {
    `"access_token": "a", "refresh_token": "r", "expires_in": 60}`
  } else {
    `"error": "invalid_grant"}`
  }

  body = concat([`{`, field, ", ", rest])
  outcome_of(:response(web.Response { status, body }))
}

fn is_ignored(field: [u8]) -> Bool {
  with_field(field, 200) == :issued(access("a", 100, 160), "r")
    and with_field(field, 400) == :token_dead
}

const latin1_e_acute: [u8] = [0xe9]

expect is_ignored(`"scope": "read", "scope": "read"`)
expect is_ignored(concat([`"name": "Ren`, latin1_e_acute, `"`]))

test "no other field changes what a reply means" (name: List<u8>, text: List<u8>, depth: u8) {
  value = each(quoted(text), copy "NaN".bytes, copy "-Infinity".bytes, copy "1e999".bytes)
  field = concat([quoted(concat(["x", name])), ":", "[".repeat(depth), value, "]".repeat(depth)])
  expect is_ignored(field) and is_ignored(concat([field, ",", field]))
}

// A JSON string from an issuer that pays no heed to its encoding.
fn quoted(text: [u8]) -> List<u8> {
  concat([`"`, text.filter(byte => byte >= ' ' and byte != '"' and byte != '\\'), `"`])
}

test "a token that can't be read exactly isn't used" {
  token = each(quoted(latin1_e_acute), copy `"\ud800"`.bytes)
  bad_access = concat([`{"refresh_token": "r", "expires_in": 9, "access_token": `, token, `}`])
  expect tokens_in(bad_access, at(0), none) == :unusable("r")
  bad_renewal = concat([`{"access_token": "a", "expires_in": 9, "refresh_token": `, token, `}`])
  expect tokens_in(bad_renewal, at(0), none) == :issued(access("a", 0, 9), none)
}

test "a reply that's cut off gives no part of a token or of a life" {
  whole = `{"refresh_token": "r123", "access_token": "a123", "expires_in": 3600}`
  expect outcome(200, whole.first_bytes(each(0..whole.size))) == :unusable(none)
}

expect outcome(200, "<html>") == :unusable(none)
expect outcome(201, `{"refresh_token": "r"}`) == :unusable("r")

expect outcome(200, `{"access_token": "a", "expires_in": 5, "refresh_token": ""}`)
  == :issued(access("a", 100, 105), none)

test "only a sure refusal counts as not done" {
  expect outcome(each(400, 401, 404, 429), "") is :not_done(_, _)
  expect outcome_of(:not_sent(:refused(:not_listening))) is :not_done(_, _)
}

test "a call that may have been carried out has an unknown outcome" {
  expect outcome(each(307, 408, 499, 500, 502, 503, 504), "") is :unknown(_)
  expect outcome_of(each(:timed_out, :canceled(none))) is :unknown(_)
}

test "a busy issuer says when to try again" {
  headers = web.Headers.of([("retry-after", "90")])
  busy = web.Response { status: each(429, 503, 507), headers }
  expect outcome_of(:response(busy)) is :not_done(_, wait) and wait == 90s
}

test "a Retry-After may be a date, and is kept for at most a day" {
  (header, expected) = each(("Thu, 01 Jan 1970 00:05:00 GMT", 200s), ("999999999", 24h))
  busy = web.Response { status: 429, headers: web.Headers.of([("retry-after", header)]) }
  result = interpret(Reply(:response(busy)), account("a", :single_use), at(250), at(100), false)
  expect result.retry_after() == expected
}

expect outcome(400, `{"error": "invalid_grant"}`) == :token_dead
expect outcome(400, `{"error": "invalid_request"}`, :child(0)) == :token_dead

expect outcome(400, `{"error": "invalid_request"}`)
  == :not_done("the issuer answered 400 invalid_request", 0s)

expect outcome(400, `{"error": "the-secret"}`) == :not_done("the issuer answered 400", 0s)

test "a token on trial is rejected by any 400, 401 or 403 but invalid_client" {
  status: u16 = each(400, 401, 403, 404, 429)
  code = each("invalid_request", "invalid_client", "bad_refresh_token", "")
  is_on_trial = each(true, false)
  refusal = web.Response { status, body: "\{\"error\": \"{code}\"\}".bytes }
  result = outcome_of(:response(refusal), is_on_trial: is_on_trial)
  if is_on_trial and status <= 403 and code != "invalid_client" {
    expect result == :trial_failed
  } else {
    expect result is :not_done(_, _)
  }
}

type Death = invalid_grant | interaction_required | login_required | consent_required
type Status = u16 where 200 <= it <= 599

// What else a reply has, and whether that's a token.
table Extra    | fields: Str                               | has_token: Bool {
  nothing      | ""                                        | false
  lifeless     | `, "access_token": "a", "expires_in": 0`  | false
  blank        | `, "access_token": null, "refresh_token": ""` | false
  access_only  | `, "access_token": "a", "expires_in": 60` | true
  renewal_only | `, "refresh_token": "r"`                  | true
  both         | `, "access_token": "a", "expires_in": 60, "refresh_token": "r"` | true
}

test "all four errors end a sign-in alike, and so does a 2xx that has one and neither token" (
  death: Death,
  drawn: Status,
  extra: Extra,
  kind: config.Kind,
  is_on_trial: Bool,
) {
  status = each(drawn, 200, 400)
  [dead, revoked, other] = [death.name, "invalid_grant", "ratelimited"].map(code => {
    body = "\{\"error\": \"{code}\"{extra.fields}\}"
    reply = web.Response { status, body: body.bytes }
    outcome_of(:response(reply), kind, is_on_trial: is_on_trial)
  }) else panic("there are three")

  if status >= 300 {
    expect "{dead}".replace(death.name, "invalid_grant") == "{revoked}"
    if status == 400 { expect dead == :token_dead }
  } else if extra.has_token {
    expect dead == other and other is :issued(_, _) | :unusable(some(_))
  } else {
    expect dead == :token_dead and other == :unusable(none)
  }
}
