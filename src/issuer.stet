// One call to an issuer's OAuth 2 token endpoint, and what its result means.
part issuer_device

import json
import web
import ./config
import ./quotes { Remark, Secret }
import ./tokens { Access }

pub const time_limit = 30s

// An issuer may promise more, even a date that can't be written. Renewing sooner is always safe.
const longest_life = 24h * 366

// A `replacement` is a new renewal token. A `problem` never quotes the issuer, which could repeat a
// secret. Its own words come beside the outcome, in a Remark.
pub type Outcome =
  | issued(access: Access, replacement: Text?)
  // The issuer did the renewal, but its reply has no access token that can be used.
  | unusable(replacement: Text?)
  // The issuer says that the token it was shown is dead, so that's no use there again.
  | token_dead
  // A token on trial got some other refusal. That ends the trial, but the token itself may be good.
  | trial_failed
  // The token that was sent is certain not to have been consumed.
  | not_done(problem: Text, retry_after: Duration)
  // The token that was sent may have been consumed.
  | unknown(problem: Text)

pub fn Outcome.replacement(self) -> Text? {
  match self {
    :issued(_, token) | :unusable(token) => token
    :token_dead | :trial_failed | :not_done(_, _) | :unknown(_) => none
  }
}

pub fn Outcome.is_rejection(self) -> Bool { self is :token_dead | :trial_failed }

pub fn Outcome.problem(self) -> Text? {
  match self {
    :issued(_, _) => none
    :unusable(_) => "the issuer's reply has no usable access_token and expires_in"
    :token_dead | :trial_failed => "the issuer rejected the token that it was shown"
    :not_done(problem, _) | :unknown(problem) => problem
  }
}

pub fn Outcome.retry_after(self) -> Duration {
  if self is :not_done(_, wait) { wait } else { 0s }
}

// `secret` is the account's renewal token, or for a child its parent's access token. The new
// token's life is counted from `now`. `is_on_trial` says that the secret was pasted, hasn't worked
// yet, and has an earlier token to give way to.
pub fn renew(
  account: config.Account,
  secret: Str,
  now: Moment,
  is_on_trial: Bool = false,
) -> (Outcome, Remark) {
  claim web.Http.send.calls.size <= 1
  claim before web.Client.send(client, _, request) { is_direct(client, request, account.site) }

  // Only the HTTP client can say that the token wasn't consumed, or else a 2xx that rejects it.
  claim if result.0 is :not_done(_, _) | :token_dead | :trial_failed {
    last web.Client.send returned sent
      and (sent.shows_not_done()
        or (result.0 is :token_dead
          and sent is :response(reply)
          and reply.ok()
          and ends_sign_in(reply.body)))
  }

  date = Clock.now()
  result = post(account.site, form_fields(account, secret))
  (interpret(result, account, now, date, is_on_trial), read_remark(result))
}

// The request goes to this site, on a new connection, with 30 s and no redirect.
spec fn is_direct(client: web.Client, request: web.Request, site: web.Site) -> Bool {
  identical(client.site, site)
    and client.network is some(network)
    and network.reuse == :never
    and client.timeout == 30s
    and request.effect is :once
    and request.timeout is none
    and request.max_redirects == 0
}

// With `truncate_body`, an error whose body broke off still has its headers.
fn post(site: web.Site, fields: [(Str, Str)], truncate_body: Bool = false) -> web.SendResult {
  request = web.Request {
    method: "POST",
    headers: [("accept", "application/json")],
    body: :form(web.form(fields)),
    effect: :once,
    truncate_body,
    allow_close_delimited: true,  // JSON shows by itself whether it was cut off.
  }

  // The issuer may be closing a reused connection, which would leave the token in doubt.
  client = web.Client { site, timeout: time_limit, network: web.Network { reuse: :never } }
  client.send("/", request)
}

fn form_fields(account: config.Account, secret: Str) -> List<(Str, Str)> {
  var fields: List<(Str, Str)> = match account.kind {
    :single_use | :reusable => [("grant_type", "refresh_token"), ("refresh_token", secret)]
    :child(_) => [
      ("grant_type", "urn:ietf:params:oauth:grant-type:token-exchange"),
      ("subject_token", secret),
      ("subject_token_type", "urn:ietf:params:oauth:token-type:access_token"),
    ]
  }

  for (name, value) in account.fields { fields.push((name, value)) }
  fields
}

// `date` is `sent_at` by the machine's clock, for a Retry-After that's a date.
fn interpret(
  sent: web.SendResult,
  account: config.Account,
  sent_at: Moment,
  date: Moment,
  is_on_trial: Bool = false,
) -> Outcome {
  // Tokens are looked for in every successful reply, and in no other. One that has a token is never
  // taken for a rejection.
  claim if sent is :response(reply) and reply.ok() {
    found = read_tokens(reply.body, sent_at, account.default_life)
    result
      == if found is :unusable(none) and ends_sign_in(reply.body) { :token_dead } else { found }
  } else {
    result is :unknown(_) or (sent.shows_not_done() and result is not :issued(_, _) | :unusable(_))
  }

  :response(response) = sent else {
    problem = sent.describe()
    return if sent.shows_not_done() { :not_done(problem, 0s) } else { :unknown(problem) }
  }

  if response.ok() {
    // Some issuers send their errors with a 200.
    found = read_tokens(response.body, sent_at, account.default_life)
    return if found is :unusable(none) and ends_sign_in(response.body) {
      :token_dead
    } else {
      found
    }
  }

  code = error_code(response.body, also: fatal_errors)
  problem = describe(response, also: fatal_errors)
  if not sent.shows_not_done() { return :unknown(problem) }

  // RFC 8693 has an exchange reject its token with invalid_request.
  if ends_sign_in(response.body) or (account.kind is :child(_) and code == "invalid_request") {
    return :token_dead
  }

  // Not every issuer calls a wrong token invalid_grant. But a wrong client would fail with any
  // token.
  if is_on_trial and response.status is 400 | 401 | 403 and code != "invalid_client" {
    return :trial_failed
  }

  :not_done(problem, response.retry_after(date) else 0s)
}

// In a renewal's reply, these say that the token is dead.
const fatal_errors: [Str] = [
  "invalid_grant", "interaction_required", "login_required", "consent_required",
]

fn ends_sign_in(body: [u8]) -> Bool { error_field(body) is some(code) and fatal_errors.has(code) }

fn describe(response: web.Response, also: [Str] = []) -> Text {
  "the issuer answered {response.status} {error_code(response.body, also) else ""}".trim_end()
}

const secret_fields: [Str] = [
  "access_token", "refresh_token", "id_token", "device_code", "user_code",
]

// Every reply's secrets are read, since a later description could repeat them.
fn read_remark(sent: web.SendResult) -> Remark {
  :response(response) = sent else return Remark.empty()
  reply = parse_reply(response.body) else return Remark.empty()
  secrets = secret_fields.filter_map(name => reply.at(name).as_text().map(text => Secret(text)))
  Remark(reply.at("error_description").as_text() else "", secrets)
}

const standard_errors: [Str] = [
  "invalid_client", "invalid_grant", "invalid_request", "invalid_scope", "invalid_target",
  "server_error", "temporarily_unavailable", "unauthorized_client", "unsupported_grant_type",
]

// The token has been spent by now, so a flaw in a field that isn't used mustn't lose the reply.
fn parse_reply(body: [u8], nan: json.NanAs = :null) -> json.Doc? {
  options = json.Options { allow_duplicates: true, keep_deeper_raw: true }
  json.parse_with(json.make_strict(body.utf8_lossy(), nan), options) catch _ { none }
}

// `parse_reply` puts U+FFFD in place of what isn't Unicode, and a token with that would be wrong.
fn exact_token(field: json.Node) -> Text? {
  token = try field.as_text()
  if token.is_empty() or token.contains("\u{fffd}") { none } else { token }
}

fn error_field(body: [u8]) -> Text? {
  reply = try parse_reply(body)
  reply.at("error").as_text()
}

// Only a standard one is safe to repeat, or one of `also`.
fn error_code(body: [u8], also: [Str]) -> Text? {
  code = try error_field(body)
  if standard_errors.has(code) or also.has(code) { code } else { none }
}

// Each field is read by itself, so that a bad one can't lose the replacement. The token's life is
// counted from when the request was sent, since the reply may have been slow.
fn read_tokens(body: [u8], sent_at: Moment, default_life: Duration?) -> Outcome {
  reply = parse_reply(body) else return :unusable(none)
  replacement = exact_token(reply.at("refresh_token"))
  token = exact_token(reply.at("access_token")) else return :unusable(replacement)
  fallback = if default_life is not none and omits_life(body) { default_life } else { none }
  life = lifetime(reply.at("expires_in")) else fallback else return :unusable(replacement)
  if not is_token(token) { return :unusable(replacement) }
  access = Access { access_token: token, obtained_at: sent_at, expires_at: sent_at + life }
  :issued(access, replacement)
}

// Whether `expires_in` is absent or null. A NaN is neither, so here it mustn't be read as null.
fn omits_life(body: [u8]) -> Bool {
  parse_reply(body, :text) is some(reply) and not reply.at("expires_in").has_value()
}

// A token is opaque, but it has to fit on one line, as it does in a header.
pub fn is_token(text: Str) -> Bool {
  not text.is_empty() and text.bytes.all(byte => byte >= ' ' and byte != 0x7f)
}

// Some issuers put the number in quotes.
fn lifetime(expires_in: json.Node) -> Duration? {
  seconds = try (expires_in.as_float() else expires_in.as_text()?.to_float())
  if seconds >= longest_life.float_seconds() { return longest_life }
  if seconds >= 1.0 { Duration.from_float_seconds(seconds) } else { none }
}
