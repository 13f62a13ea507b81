// The operator's list of accounts.
import json { Json }
import settings
import system
import web

// A name is also a file's name, so it can't differ from another only by case.
pub type Name = Text
  where is_name(it), "must be 1 to 64 of a-z, 0-9, - and _, and can't begin with -"

fn is_name(text: Str) -> Bool {
  1 <= text.size <= 64
    and not text.starts_with("-")
    and text.bytes.all(byte => byte is 'a'..='z' | '0'..='9' | '-' | '_')
}

// What an account shows the issuer to get a new access token.
pub type Kind =
  | single_use           // a renewal token that each renewal consumes
  | reusable             // a renewal token that can safely be sent again
  | child(parent: Size)  // the access token of the account at this earlier position

pub data Account {
  name: Text,
  kind: Kind,
  issuer: Url,
  // The same address, as the HTTP client has accepted it.
  site: web.Site,
  // Its scheme, host and port, which are what a renewal token belongs to.
  origin: Text,
  // The form fields that go with each of its renewals.
  fields: List<(Text, Text)> = [],
  // How long a token lasts if the issuer doesn't say.
  default_life: Duration? = none,
  // Where it gets a code to sign in with. That has the issuer's origin.
  device_site: web.Site? = none,
}

pub fn Account.parent(self) -> Size? {
  if @kind is :child(parent) { parent } else { none }
}

pub type Config { pub readonly accounts: List<Account> }
  claim is_consistent(@accounts)

// Parents come first, and no two accounts have the same name, so none shares a renewal token or a
// file with another.
pub spec fn is_consistent(accounts: [Account]) -> Bool {
  every index, account in accounts {
    (if account.kind is :child(parent) { parent < index })
      and every earlier in 0..index { accounts[earlier].name != account.name }
  }
}

pub data File { accounts: List<Entry> }
pub File is Json

pub type LifeInSeconds = Int where 1 <= it <= 31_622_400

pub data Entry {
  name: Name,
  issuer: system.Setting,
  parent: Name? = none,
  single_use: Bool? = none,
  client_id: Text? = none,
  client_secret: Text? = none,
  scope: Text? = none,
  audience: Text? = none,
  default_expires_in: LifeInSeconds? = none,
  device_url: system.Setting? = none,
}

pub Entry is Json

// Checks the entries against each other. A parent has to come first, which also rules out a cycle.
pub fn File.checked(self) -> Config {
  var accounts = List<Account>()
  for entry in @accounts {
    if accounts.any(earlier => earlier.name == entry.name) { fail entry.invalid("is listed twice") }
    issuer = settings.parse_url(entry.issuer) else fail entry.invalid(bad_issuer)
    site = web.site(issuer) catch _ { fail entry.invalid(bad_issuer) }
    origin = origin_of(site) else fail entry.invalid(bad_issuer)
    kind = entry.kind(accounts)
    accounts.push(Account {
      name: entry.name,
      kind,
      issuer,
      site,
      origin,
      fields: entry.fields(),
      default_life: entry.default_expires_in.map(seconds => 1s * seconds),
      device_site: entry.device_site(origin),
    })
  }

  Config { accounts }
}

const bad_issuer = "needs an http or https URL as its issuer"

// Where the HTTP client connects. The vault saves this text, so its form mustn't change.
pub fn origin_of(site: web.Site) -> Text? {
  destination = try site.destination()
  scheme = if destination.tls { "https" } else { "http" }
  "{scheme}://{destination.host.lower_ascii()}:{destination.port}"
}

fn Entry.kind(self, earlier: [Account]) -> Kind {
  parent_name = @parent else return if @single_use == false { :reusable } else { :single_use }
  if @single_use is not none {
    fail @invalid("is a child, so single_use doesn't apply to it")
  }

  parent = earlier.find_where(account => account.name == parent_name)
    else fail @invalid("has to be listed after its parent")
  :child(parent)
}

// The client's secret is sent there, and the code that comes back is sent to the issuer.
fn Entry.device_site(self, origin: Str) -> web.Site? {
  claim if succeeds and result is some(site) { origin_of(site) == origin }

  setting = try @device_url
  if @parent is not none {
    fail @invalid("is a child, so device_url doesn't apply to it")
  }

  if @client_id is none { fail @invalid("has a device_url, so it needs a client_id") }
  url = settings.parse_url(setting) else fail @invalid(bad_device_url)
  site = web.site(url) catch _ { fail @invalid(bad_device_url) }
  if origin_of(site) != origin { fail @invalid(bad_device_url) }
  site
}

const bad_device_url = "needs a URL with its issuer's scheme, host and port as its device_url"

fn Entry.fields(self) -> List<(Text, Text)> {
  var fields = List<(Text, Text)>()
  if @client_id is some(id) { fields.push(("client_id", id)) }
  if @client_secret is some(secret) { fields.push(("client_secret", secret)) }
  if @scope is some(scope) { fields.push(("scope", scope)) }
  if @audience is some(audience) { fields.push(("audience", audience)) }
  fields
}

fn Entry.invalid(self, problem: Str) -> settings.Invalid {
  settings.invalid("config.json", "the account {@name} {system.unquoted_line(problem)}")
}
