// Reading the fields of an issuer's reply, for a renewal and a device sign-in alike.
part of issuer

// An issuer may promise more, even a date that can't be written. Renewing sooner is always safe.
const longest_life = 24h * 366

// What came of a call. The body is parsed once, and `doc` is none unless it's JSON.
type Reply { sent: web.SendResult, doc: json.Doc? }

fn Reply.new(take sent: web.SendResult) -> Reply {
  doc = if sent is :response(response) { parse_body(response.body) } else { none }
  Reply { sent, doc }
}

// The token has been spent by now, so a flaw in a field that isn't used mustn't lose the reply.
fn parse_body(body: [u8], nan: json.NanAs = :null) -> json.Doc? {
  options = json.Options { allow_duplicates: true, keep_deeper_raw: true }
  json.parse_with(json.make_strict(body.utf8_lossy(), nan), options) catch _ { none }
}

fn Reply.text(self, name: Str) -> Str? {
  if @doc is some(doc) { doc.at(name).as_text() } else { none }
}

// The errors that a message may name. Any other could be a secret. The last three are OpenID
// Connect's. In a renewal's reply, those that end a sign-in say that the token is dead.
table KnownError          | is_oauth: Bool | ends_sign_in: Bool {
  invalid_client          | true           | false
  invalid_grant           | true           | true
  invalid_request         | true           | false
  invalid_scope           | true           | false
  invalid_target          | true           | false
  server_error            | true           | false
  temporarily_unavailable | true           | false
  unauthorized_client     | true           | false
  unsupported_grant_type  | true           | false
  interaction_required    | false          | true
  login_required          | false          | true
  consent_required        | false          | true
}

fn Reply.known_error(self) -> KnownError? { KnownError.from_name(try @text("error")) }
fn Reply.ends_sign_in(self) -> Bool { @known_error() is some(error) and error.ends_sign_in }

fn describe(status: Int, error: KnownError?) -> Text {
  "the issuer answered {status} {error?.name else ""}".trim_end()
}

const secret_fields: [Str] = [
  "access_token", "refresh_token", "id_token", "device_code", "user_code",
]

// Every reply's secrets are read, since a later description could repeat them.
fn Reply.remark(self) -> Remark {
  secrets = secret_fields.filter_map(name => @text(name).map(text => Secret(text)))
  Remark(@text("error_description") else "", secrets)
}

// Each field is read by itself, so that a bad one can't lose the replacement. The token's life is
// counted from when the request was sent, since the reply may have been slow.
fn Reply.tokens(self, sent_at: Moment, default_life: Duration?) -> Outcome {
  some(doc) = @doc else return :unusable(none)
  replacement = exact_token(doc.at("refresh_token"))
  token = exact_token(doc.at("access_token")) else return :unusable(replacement)
  life = lifetime(doc.at("expires_in"))
    else (if default_life is not none and @omits_life() { default_life } else { none })
    else return :unusable(replacement)
  if not is_token(token) { return :unusable(replacement) }
  access = Access { access_token: token, obtained_at: sent_at, expires_at: sent_at + life }
  :issued(access, replacement)
}

// Whether `expires_in` is absent or null. A NaN is neither, but `doc` has it as null, so this
// has to look at the body again.
fn Reply.omits_life(self) -> Bool {
  @sent is :response(response)
    and parse_body(response.body, :text) is some(doc)
    and not doc.at("expires_in").has_value()
}

// `parse_body` puts U+FFFD in place of what isn't Unicode, and a token with that would be wrong.
fn exact_token(field: json.Node) -> Text? {
  token = try field.as_text()
  if token.is_empty() or token.contains("\u{fffd}") { none } else { token }
}

// A token is opaque, but it has to fit on one line, as it does in a header.
pub fn is_token(text: Str) -> Bool {
  not text.is_empty() and text.bytes.all(byte => byte >= ' ' and byte != 0x7f)
}

// Some issuers put the number in quotes.
fn lifetime(expires_in: json.Node) -> Duration? {
  seconds = try (expires_in.as_float() else expires_in.as_text()?.to_float())
  if seconds >= longest_life.float_seconds() { return longest_life }
  if seconds >= 1.0 { Duration.from_float_seconds(seconds) } else { none }
}
