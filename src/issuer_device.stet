// The two calls of a device sign-in (RFC 8628): asking for a code, and polling with it.
part of issuer

pub type Interval = Duration where it >= 1s

const default_interval: Interval = 5s

// Only this module can read one, so no other can print, log or save it.
pub type DeviceCode { text: Text }

pub fn DeviceCode.new(take text: Text) -> DeviceCode { DeviceCode { text } }

pub data Code {
  device_code: DeviceCode,
  // What the person has to do. It has the user code, so it mustn't be logged.
  prompt: Text,
  expires_at: Moment,
  interval: Interval,
  retry_after: Duration = 0s,
  // Both codes, to leave out of the issuer's descriptions.
  secrets: List<Secret> = [],
}

pub type CodeOutcome = given(Code) | failed(problem: Text)

// The code's life is counted from `now`.
pub fn request_code(account: config.Account, now: Moment) -> (CodeOutcome, Remark) {
  claim web.Http.send.calls.size <= 1
  claim before web.Client.send(client, _, request) {
    account.device_site is some(site) and is_direct(client, request, site)
  }

  site = account.device_site else return (:failed("the account has no device_url"), Remark.empty())
  var fields = List<(Str, Str)>()
  for (name, value) in account.fields { fields.push((name, value)) }
  date = Clock.now()
  reply = post(site, fields)
  (read_code(reply, now, date), reply.remark())
}

// Only a renewal gives OpenID Connect's errors a meaning. To a device sign-in they're words like
// any other, so its messages don't name them.
fn describe_for_device(response: web.Response, reply: Reply) -> Text {
  error = reply.known_error()
  describe(response.status, if error?.is_oauth == true { error } else { none })
}

fn read_code(reply: Reply, sent_at: Moment, date: Moment) -> CodeOutcome {
  :response(response) = reply.sent else return :failed(reply.sent.describe())
  if not response.ok() { return :failed(describe_for_device(response, reply)) }
  some(doc) = reply.doc else return :failed("the issuer's reply isn't JSON")
  device_code = printable(doc.at("device_code")) else return lacking("device_code")
  user_code = printable(doc.at("user_code")) else return lacking("user_code")
  address = printable(doc.at("verification_uri"))
    else printable(doc.at("verification_url"))
    else return lacking("verification_uri")
  life = lifetime(doc.at("expires_in")) else return lacking("expires_in")
  :given(Code {
    device_code: DeviceCode(device_code),
    prompt: "open {address} and enter {user_code}",
    expires_at: sent_at + life,
    interval: interval(doc.at("interval")) else default_interval,
    retry_after: asked_wait(response, date),
    secrets: [Secret(device_code), Secret.user_code(user_code)],
  })
}

fn interval(field: json.Node) -> Interval? { Interval.of(try lifetime(field)) }

fn lacking(field: Str) -> CodeOutcome { :failed("the issuer's reply has no usable {field}") }

fn printable(field: json.Node) -> Text? {
  text = try exact_token(field)
  for char in text.chars {
    if char.is_unsafe_to_print() { return none }
  }

  text
}

// No code outlasts this limit, so it never brings a poll forward.
fn asked_wait(response: web.Response, date: Moment) -> Duration {
  response.retry_after(date, longest_life) else 0s
}

// Why a poll has to be repeated. `unavailable` is a 429, a 5xx or no answer.
pub type Delay = pending | slow_down | unavailable

// `access` is none if the reply has no access token that can be used.
pub type PollOutcome =
  | approved(renewal_token: Text, access: Access?)
  | not_yet(delay: Delay, retry_after: Duration)
  | failed(problem: Text)

pub const code_expired = "the code has expired"

// A new token's life is counted from `now`.
pub fn poll(account: config.Account, code: DeviceCode, now: Moment) -> (PollOutcome, Remark) {
  claim web.Http.send.calls.size <= 1
  claim before web.Client.send(client, _, request) { is_direct(client, request, account.site) }

  var fields: List<(Str, Str)> = [
    ("grant_type", "urn:ietf:params:oauth:grant-type:device_code"),
    ("device_code", code.text),
  ]

  for (name, value) in account.fields {
    if name is "client_id" | "client_secret" { fields.push((name, value)) }
  }

  date = Clock.now()
  reply = post(account.site, fields, truncate_body: true)
  (read_poll(reply, account.default_life, now, date), reply.remark())
}

fn read_poll(reply: Reply, default_life: Duration?, sent_at: Moment, date: Moment) -> PollOutcome {
  claim if result is :approved(_, _) { reply.sent is :response(response) and response.ok() }

  :response(response) = reply.sent else return :not_yet(:unavailable, 0s)
  wait = asked_wait(response, date)
  if response.truncated { return :not_yet(:unavailable, wait) }

  // Some issuers send these with a 200.
  error = reply.text("error")
  if error == "authorization_pending" { return :not_yet(:pending, wait) }
  if error == "slow_down" { return :not_yet(:slow_down, wait) }
  if response.status is 429 | 500..=599 { return :not_yet(:unavailable, wait) }
  if error == "access_denied" { return :failed("it was denied") }
  if error == "expired_token" { return :failed(code_expired) }
  if not response.ok() { return :failed(describe_for_device(response, reply)) }

  match reply.tokens(sent_at, default_life) {
    :issued(access, some(token)) => :approved(token, access)
    :unusable(some(token)) => :approved(token, none)
    else => :failed("{describe_for_device(response, reply)}, with no refresh_token")
  }
}
