// A simulated machine for the real main, and an issuer that checks the rules at each call.
import json
import web
import server/scenarios {
  FakeResponse, HostProcess, PeerRequest, Peers, becomes_true, checkpoint, peer_address, read_file,
  start_command, wait, write_file,
}
import ./main
import ./tokens { Access }

// An account's client_id is its name. `mail` has a single-use token, and `docs` a reusable one.
pub shared type Issuer {
  // How many seconds each account's tokens last, if that isn't an hour.
  pub lives: Map<Text, Int> = Map(),
  pub delay_ms: Int = 0,
  pub path: Text = "token",
  // The renewal tokens that each server has been sent for `mail`, in order.
  pub received: Map<Text, List<Text>> = Map(),
  // The server that each renewal token belongs to, where that's known.
  pub homes: Map<Text, Text> = Map(),
  pub revoked: Set<Text> = Set(),
  // What the issuer answers to a token, in place of renewing it.
  pub refusals: Map<Text, FakeResponse> = Map(),
  pub consumed: Set<Text> = Set(),
  pub expiries: Map<Text, Moment> = Map(),
  // How many tokens each account has had, and until when its last call is unanswered.
  pub counts: Map<Text, Int> = Map(),
  pub busy_until: Map<Text, Moment> = Map(),
  pub most_in_flight: Int = 0,
  // The reply from the device_url, and the replies to the next polls. Any others are pending.
  pub code: Text = code_reply(`"expires_in": 600, "interval": 2`),
  pub poll_replies: List<FakeResponse> = [],
  // When each code was asked for, and when each poll came.
  pub code_times: List<Moment> = [],
  pub poll_times: List<Moment> = [],
}

pub Issuer is Peers {
  fn respond(edit self, request: PeerRequest) -> FakeResponse {
    if request.route == ["POST", "device"] {
      @code_times.push(request.at)
      return FakeResponse { body: @code, delay_ms: @delay_ms }
    }

    expect request.route == ["POST", @path]
    name = field(request, "client_id") else panic("each account has a client_id")
    if @delay_ms > 0 {
      expect request.at >= (@busy_until.get(name) else request.at)  // Its calls never overlap.
      @busy_until[name] = request.at + 1ms * @delay_ms
      @most_in_flight = max(@most_in_flight, @busy_until.count((_, until) => until > request.at))
    }

    if field(request, "device_code") is some(code) {
      expect code == device_code
      @poll_times.push(request.at)
      reply = if @poll_replies.is_empty() { pending() } else { @poll_replies.remove(0) }
      return FakeResponse { ..reply, delay_ms: @delay_ms }
    }

    shown = field(request, "refresh_token") else field(request, "subject_token") else ""
    if name == "mail" { @received.get_or_insert(request.peer, []).push(shown) }
    expect not @consumed.has(shown)  // A single-use token is never sent twice.
    if @homes.get(shown) is some(home) { expect request.peer == home }
    if @refusals.get(shown) is some(refusal) { return refusal }
    has_expired = @expiries.get(shown) is some(expiry) and expiry <= request.at
    if has_expired or @revoked.has(shown) {
      return FakeResponse { status: 400, body: `{"error": "invalid_grant"}`, delay_ms: @delay_ms }
    }

    @counts.increment(name)
    token = "{name}-access-{@counts[name]}"
    life = @lives.get(name) else 3600
    @expiries[token] = request.at + 1s * life
    var reply = json.object().put("access_token", token).put("expires_in", life)
    if name == "mail" {
      @consumed.add(shown)
      replacement = "mail-renewal-{@counts[name]}"
      @homes[replacement] = request.peer
      reply = reply.put("refresh_token", replacement)
    }

    FakeResponse { body: reply.finish(), delay_ms: @delay_ms }
  }
}

pub fn Issuer.reset(edit self) { self = Issuer {} }

pub fn error_reply(status: Int, code: Str) -> FakeResponse {
  FakeResponse { status, body: json.object().put("error", code).finish() }
}

pub fn busy_for(seconds: Int) -> FakeResponse {
  FakeResponse { status: 429, headers: [("retry-after", "{seconds}")] }
}

pub fn described(status: Int, code: Str, description: Str) -> FakeResponse {
  body = json.object().put("error", code).put("error_description", description).finish()
  FakeResponse { status, body }
}

pub const device_code = "secret-device-code"
pub const prompt = "open https://login.example/device and enter WXYZ-1234"

pub fn code_reply(more: Str) -> Text {
  shown = `"user_code": "WXYZ-1234", "verification_uri": "https://login.example/device"`
  "\{\"device_code\": \"{device_code}\", {shown}, {more}\}"
}

pub fn pending() -> FakeResponse { error_reply(400, "authorization_pending") }

pub fn approval() -> FakeResponse {
  FakeResponse { body: `{"access_token": "B1", "expires_in": 3600, "refresh_token": "S1"}` }
}

fn field(request: PeerRequest, name: Str) -> Text? {
  web.form_decode(
    try request.body.split('&').filter_map(pair => pair.strip_prefix("{name}=")).first()
  )
}

pub fn entry(name: Str, server: Str = "issuer", path: Str = "token") -> json.Writer {
  issuer = "{peer_address(server)}/{path}"
  json.object().put("name", name).put("client_id", name).put("issuer", issuer)
}

pub fn child_entry(name: Str, parent: Str) -> Text { entry(name).put("parent", parent).finish() }

fn config_text(entries: [Text]) -> Text { json.object().raw_list("accounts", entries).finish() }

// `mail` and `docs` have been signed in to, but the keeper isn't running yet. `inbox` is a child of
// `mail`, and `label` is a child of `inbox`. Only `mail` has a device_url.
pub fn with_accounts(scene: fn()) {
  saved = `{"credentials": {"mail": {"held": "mail-renewal-0"}, "docs": {"held": "docs-renewal"}}}`
  text = config_text([
    entry("mail").put("device_url", "{peer_address("issuer")}/device").finish(),
    child_entry("inbox", "mail"),
    child_entry("label", "inbox"),
    entry("docs").put("single_use", false).put("client_secret", "docs-secret").finish(),
  ])

  files: [(Str, [u8])] = [("k/config.json", text), ("k/state/vault.json", saved)]
  scenarios.run(main.main, autostart: false, files: files, scene)
}

pub const names: [Str] = ["mail", "inbox", "label", "docs"]

pub fn published(name: Str) -> Access? {
  json.try_decode<Access>(try read_file("k/tokens/{name}.json")) else panic("a file isn't whole")
}

// What's in the vault's file, or nothing if there isn't one.
pub fn saved_vault() -> Text { read_file("k/state/vault.json") else "" }

pub fn token_of(name: Str) -> Text? { published(name)?.access_token }
pub fn clock() -> Moment { Moment.from_ms(checkpoint().at) }

pub fn is_fresh(name: Str) -> Bool {
  published(name) is some(access) and access.expires_at > clock()
}

pub fn are_files_in_order() -> Bool {
  expiries = names.map(name => published(name)?.expires_at else Moment.epoch())
  expiries[0] >= expiries[1] >= expiries[2]
}

// Starts the keeper, and waits until every account has a token.
pub fn start_keeper() -> HostProcess {
  process = start_command("k run")
  expect becomes_true(10s, () => names.all(name => is_fresh(name)))
  process
}

// Starts the keeper with these accounts in place of the usual ones.
pub fn start_with(entries: [Text]) -> HostProcess {
  write_file("k/config.json", config_text(entries))
  process = start_command("k run")
  wait(1s)
  process
}

pub fn stop(process: HostProcess) {
  process.signal(:term)
  expect process.wait_for_exit(45s) == 0
}
