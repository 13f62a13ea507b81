// One call to an issuer's OAuth 2 token endpoint, and what its result means.
part issuer_device, issuer_reply

import json
import web
import ./config
import ./quotes { Remark, Secret }
import ./tokens { Access }

pub const time_limit = 30s

// A `replacement` is a new renewal token. A `problem` never quotes the issuer, which could repeat a
// secret. Its own words come beside the outcome, in a Remark.
pub type Outcome =
  | issued(access: Access, replacement: Text?)
  // The issuer did the renewal, but its reply has no access token that can be used.
  | unusable(replacement: Text?)
  // The issuer says that the token it was shown is dead, so that's no use there again.
  | token_dead
  // A token on trial got some other refusal. That ends the trial, but the token itself may be good.
  | trial_failed
  // The token that was sent is certain not to have been consumed.
  | not_done(problem: Text, retry_after: Duration)
  // The token that was sent may have been consumed.
  | unknown(problem: Text)

pub fn Outcome.replacement(self) -> Text? {
  match self {
    :issued(_, token) | :unusable(token) => token
    :token_dead | :trial_failed | :not_done(_, _) | :unknown(_) => none
  }
}

pub fn Outcome.is_rejection(self) -> Bool { self is :token_dead | :trial_failed }

pub fn Outcome.problem(self) -> Text? {
  match self {
    :issued(_, _) => none
    :unusable(_) => "the issuer's reply has no usable access_token and expires_in"
    :token_dead | :trial_failed => "the issuer rejected the token that it was shown"
    :not_done(problem, _) | :unknown(problem) => problem
  }
}

pub fn Outcome.retry_after(self) -> Duration {
  if self is :not_done(_, wait) { wait } else { 0s }
}

// `secret` is the account's renewal token, or for a child its parent's access token. The new
// token's life is counted from `now`. `is_on_trial` says that the secret was pasted, hasn't worked
// yet, and has an earlier token to give way to.
pub fn renew(
  account: config.Account,
  secret: Str,
  now: Moment,
  is_on_trial: Bool = false,
) -> (Outcome, Remark) {
  claim web.Http.send.calls.size <= 1
  claim before web.Client.send(client, _, request) { is_direct(client, request, account.site) }

  // Only the HTTP client can say that the token wasn't consumed, or else a 2xx that rejects it.
  claim if result.0 is :not_done(_, _) | :token_dead | :trial_failed {
    last web.Client.send returned sent
      and (sent.shows_not_done()
        or (result.0 is :token_dead
          and sent is :response(response)
          and response.ok()
          and Reply(sent).ends_sign_in()))
  }

  date = Clock.now()
  reply = post(account.site, form_fields(account, secret))
  (interpret(reply, account, now, date, is_on_trial), reply.remark())
}

// The request goes to this site, on a new connection, with 30 s and no redirect.
spec fn is_direct(client: web.Client, request: web.Request, site: web.Site) -> Bool {
  identical(client.site, site)
    and client.network is some(network)
    and network.reuse == :never
    and client.timeout == 30s
    and request.effect is :once
    and request.timeout is none
    and request.max_redirects == 0
}

// With `truncate_body`, an error whose body broke off still has its headers.
fn post(site: web.Site, fields: [(Str, Str)], truncate_body: Bool = false) -> Reply {
  request = web.Request {
    method: "POST",
    headers: [("accept", "application/json")],
    body: :form(web.form(fields)),
    effect: :once,
    truncate_body,
    allow_close_delimited: true,  // JSON shows by itself whether it was cut off.
  }

  // The issuer may be closing a reused connection, which would leave the token in doubt.
  client = web.Client { site, timeout: time_limit, network: web.Network { reuse: :never } }
  Reply(client.send("/", request))
}

fn form_fields(account: config.Account, secret: Str) -> List<(Str, Str)> {
  var fields: List<(Str, Str)> = match account.kind {
    :single_use | :reusable => [("grant_type", "refresh_token"), ("refresh_token", secret)]
    :child(_) => [
      ("grant_type", "urn:ietf:params:oauth:grant-type:token-exchange"),
      ("subject_token", secret),
      ("subject_token_type", "urn:ietf:params:oauth:token-type:access_token"),
    ]
  }

  for (name, value) in account.fields { fields.push((name, value)) }
  fields
}

// `date` is `sent_at` by the machine's clock, for a Retry-After that's a date.
fn interpret(
  reply: Reply,
  account: config.Account,
  sent_at: Moment,
  date: Moment,
  is_on_trial: Bool,
) -> Outcome {
  // Tokens are looked for in every successful reply, and in no other. One that has a token is never
  // taken for a rejection.
  claim if reply.sent is :response(response) and response.ok() {
    found = reply.tokens(sent_at, account.default_life)
    result == if found is :unusable(none) and reply.ends_sign_in() { :token_dead } else { found }
  } else {
    result is :unknown(_)
      or (reply.sent.shows_not_done() and result is not :issued(_, _) | :unusable(_))
  }

  :response(response) = reply.sent else {
    problem = reply.sent.describe()
    return if reply.sent.shows_not_done() { :not_done(problem, 0s) } else { :unknown(problem) }
  }

  if response.ok() {
    // Some issuers send their errors with a 200.
    found = reply.tokens(sent_at, account.default_life)
    return if found is :unusable(none) and reply.ends_sign_in() { :token_dead } else { found }
  }

  error = reply.known_error()
  problem = describe(response.status, error)
  if not reply.sent.shows_not_done() { return :unknown(problem) }

  // RFC 8693 has an exchange reject its token with invalid_request.
  if reply.ends_sign_in() or (account.kind is :child(_) and error == :invalid_request) {
    return :token_dead
  }

  // Not every issuer calls a wrong token invalid_grant. But a wrong client would fail with any
  // token.
  if is_on_trial and response.status is 400 | 401 | 403 and error != :invalid_client {
    return :trial_failed
  }

  :not_done(problem, response.retry_after(date) else 0s)
}
