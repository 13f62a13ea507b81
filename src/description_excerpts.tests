// Descriptions that are made of excerpts from the keeper's secrets, in several spellings.
import json
import server/scenarios { FakeResponse, Peers, wait }
import ./commands { refuse, start_sign_in_with_code }
import ./world { Issuer, described, device_code, entry, start_with, with_accounts }

with scenarios, Peers = Issuer {}

// `code` is the user code. `spent` has been replaced, and `foreign` is another account's.
type Source = renewal | access | client | code | device | child | spent | foreign

fn text_of(source: Source, is_code_short: Bool) -> Text {
  match source {
    :renewal => "1//0gAbCdEfGhIjKlMnOpQrStUv"
    :access => "ya29.Zy-Xw_Vu{"0".repeat(220)}Ts+Rq/Po1928"
    :client => "GOCSPX-4f9.kQ2~x7Lm"
    :code => if is_code_short { "WX-Y12" } else { "BDWP-HQPK-77" }
    :device => device_code
    :child => "inbox-access-1"
    :spent => "mail-renewal-0"
    :foreign => "docs-renewal"
  }
}

// What stands after each character of an excerpt.
type Gap = nothing | backslash | accent | space | long
type Start = Int where -20 <= it <= 6
type Length = Int where 5 <= it <= 16

// A negative start is counted from the secret's end.
data Excerpt { source: Source, start: Start, length: Length, gap: Gap, is_upper: Bool }
type Excerpts = List<Excerpt> where 1 <= it.size <= 4

fn Excerpt.spell(self, is_code_short: Bool) -> Text {
  secret = text_of(@source, is_code_short)
  rest = if @start < 0 { secret.last_bytes(-@start) } else { secret[@start..] }
  cut = rest.first_bytes(@length)
  gap = ["", "\\", "é", " ", "-".repeat(70)][Int(@gap)]
  cased = if @is_upper { cut.upper_ascii() } else { "{cut}" }
  cased.char_list().map(char => "{char}{gap}").join("")
}

fn counts(char: Char) -> Bool { char is 'a'..='z' | 'A'..='Z' | '0'..='9' }

fn fold(chars: [Char]) -> Text {
  chars.filter(char => counts(char)).map(char => "{char.lower_ascii()}").join("")
}

// The rule: "..." stands for any whole secret, and for what's past the 200th character. Going only
// by letters and digits, in either case, it also stands for the whole user code and for any 8 in a
// row of the secrets in `own`, which are those that the account holds or the request carried.
fn model(description: Str, own: [Source], is_code_short: Bool) -> Text? {
  chars = description.words().list().join(" ").char_list()
  if chars.is_empty() { return none }  // A blank description isn't quoted at all.
  var cells = List.filled_by(chars.size, at => if at < 200 { "{chars[at]}" } else { "#" })
  places = List.filled_by(chars.size, at => at).filter(at => counts(chars[at]))
  for source in Source.all {
    secret = text_of(source, is_code_short).char_list()
    for start in 0..chars.size {
      if chars[start..].starts_with(secret) {
        for at in start..start + secret.size { cells[at] = "#" }
      }
    }

    if not own.has(source) { continue }
    folded = fold(secret)
    for first in 0..places.size {
      for last in first..min(first + 12, places.size) {
        stretch = fold(places[first..last + 1].map(at => chars[at]))
        if (source is :code and stretch == folded)
            or (stretch.size == 8 and folded.contains(stretch)) {
          for at in places[first]..=places[last] { cells[at] = "#" }
        }
      }
    }
  }

  var text = cells.join("")
  while text.contains("##") { text = text.replace("##", "#") }
  text.replace("#", "...")
}

type Request = renewal | exchange | poll

test "a quote hides 8 in a row of the account's secrets, or its user code, and shows the rest" (
  request: Request,
  excerpts: Excerpts,
  is_code_short: Bool,
  is_long: Bool,
) {
  set_time_limit(120s)
  description = (if is_long { "?".repeat(190) } else { "" })
    + excerpts.map(excerpt => excerpt.spell(is_code_short)).join(", ")
  [renewal, access, client, code] = [Source.renewal, :access, :client, :code].map(
    source => text_of(source, is_code_short)
  ) else panic("there are four")
  with_accounts(() => {
    tokens = json.object().put("access_token", access).put("refresh_token", renewal)
    Peers.refusals["mail-renewal-0"] = FakeResponse { body: tokens.put("expires_in", 600).finish() }
    Peers.code = Peers.code.replace("WXYZ-1234", code)
    device_url = "{scenarios.peer_address("issuer")}/device"
    process = start_with([
      entry("mail").put("client_secret", client).put("device_url", device_url).finish(),
      world.child_entry("inbox", "mail"),
    ])

    _ = start_sign_in_with_code()
    wait(1s)
    refusal = described(401, "invalid_client", description)
    match request {
      :renewal => {
        Peers.refusals[renewal] = refusal
        _ = refuse("mail", access, wait: 1s)
      }
      :exchange => {
        Peers.refusals[access] = refusal
        _ = refuse("inbox", "inbox-access-1", wait: 1s)
      }
      :poll => Peers.poll_replies = [refusal]
    }

    wait(2s)
    own: List<Source> = if request is :exchange {
      [:child, :access]
    } else {
      [:renewal, :access, :client, :code, :device]
    }

    logged = process.stderr().lines().filter_map(line => line.cut_text("the issuer says ").1)
    expect logged.first() == model(description, own, is_code_short).map(text => "\"{text}\"")
  })
}
