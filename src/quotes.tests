// The text between the quotation marks.
fn shown(description: Str, secrets: [Str] = []) -> Text? {
  var known = Secrets.new()
  known.remember("mail", secrets.map(secret => Secret(secret)))
  quote = known.quote(Remark(description, []), [])
  if quote.is_empty() { return none }
  quote.strip_prefix(`; the issuer says "`)?.strip_suffix(`"`) else panic("it isn't a quote")
}

expect shown(`Unknown scope "calendar"`) == `Unknown scope "calendar"`
expect shown(" Revoked.\r\nTimestamp:\t 05:00 ") == "Revoked. Timestamp: 05:00"

test "any white space or control character becomes a space" {
  gap = each(
    "\u{0}",
    "\u{1b}",
    "\u{7f}",
    "\u{85}",
    "\u{9b}",
    "\u{a0}",
    "\u{200e}",
    "\u{2028}",
    "\u{202e}",
  )
  expect shown("{gap}a{gap} {gap}b{gap}c{gap}") == "a b c" and shown(gap.repeat(3)) is none
}

test "the first 200 characters are shown, counted after the tidying" {
  full = each("a", "é", "😀").repeat(200)
  expect shown(full) == full and shown("{" ".repeat(999)}{full}\n") == full
  expect shown("{full}{each("a", " a", full.repeat(50))}") == "{full}..."
}

test "a secret is left out, and the rest is shown" {
  expect shown("Token R1 is not R1, or A1R1.", ["R1", "A1", ""]) == "Token ... is not ..., or ...."
  expect shown("<abcde> <ababa>", ["abc", "cde", "b", "aba"]) == "<...> <...>"
  expect shown("secret=a%2Bb%20c&x=1", ["a+b c"]) == "secret=...&x=1"
  expect shown("is a\nb c?", [each("a b", " a \t b ")]) == "is ... c?"
}

test "no part of a secret is shown where the cut would split it" {
  secret = "s{"e".repeat(each(9, 198, 199, 200, 201, 5000))}t"
  start = "x".repeat(each(191, 199, 200))
  expect shown("{start}{secret} and more", [secret]) == "{start}..."
}

fn shown_to_owner(description: Str, secret: Secret) -> Text {
  quote = Secrets.new().quote(Remark(description, []), [secret])
  quote.trim_prefix(`; the issuer says "`).trim_suffix(`"`)
}

expect shown_to_owner("(a-B c)abc, ab", Secret.user_code("AB-C")) == "(...)..., ab"
expect shown_to_owner("a - b", Secret.user_code("é-é")) == "a - b"
expect shown_to_owner("(a-B c)abc", Secret("AB-C")) == "(a-B c)abc"

test "a piece that begins before the cut is hidden, however far it's spread out" {
  start = "x".repeat(199)
  expect shown_to_owner("{start}a{"-".repeat(5000)}bcdefgh", Secret("abcdefgh")) == "{start}..."
}

test "none of the latest secrets is forgotten, however many there are" {
  secrets = List.filled_by(17, number => "<{number}>")
  expect shown("<0> <16>", secrets.map(secret => secret[..])) == "... ..."
}

test "a secret that two accounts had is left out until both have forgotten it" {
  var known = Secrets.new()
  for name in ["mail", "docs"] { known.remember(name, [Secret("both"), Secret("both")]) }
  for (name, text) in [("mail", "..."), ("docs", "both")] {
    for number in 0..16 { known.remember(name, [Secret("<{number}>")]) }
    expect known.quote(Remark("both", []), []) == "; the issuer says \"{text}\""
  }
}

test "only an account's oldest secrets are forgotten, and never one that it holds" {
  var known = Secrets.new()
  known.remember("docs", [Secret("other")])
  for number in 0..100 {
    known.remember("mail", [Secret("held"), Secret("<{number}>")])
  }

  expect known.quote(Remark("other held <84> <85> <99>", []), [])
    == `; the issuer says "... ... <84> ... ..."`
}

// A few pieces make secrets that overlap, and that meet the cut.
table Piece  | text: Str {
  a          | "a"
  b          | "b"
  accent     | "é"
  space      | " "
  line_break | "\r\n"
}

type Pieces = List<Piece> where it.size <= 4

fn spell(pieces: [Piece]) -> Text { pieces.map(piece => piece.text).join("") }

// The rule, a character at a time: each run of white space is one space, and "..." stands for each
// stretch that's in a secret or past the 200th character.
fn model(description: Str, secrets: [Text]) -> Text? {
  chars = description.words().list().join(" ").char_list()
  if chars.is_empty() { return none }
  var cells = List.filled_by(chars.size, at => if at < 200 { "{chars[at]}" } else { "#" })
  for secret in secrets {
    wanted = secret.words().list().join(" ").char_list()
    for start in 0..chars.size {
      if chars[start..].first_items(wanted.size) != wanted { continue }
      for at in start..start + wanted.size { cells[at] = "#" }
    }
  }

  var text = cells.join("")
  while text.contains("##") { text = text.replace("##", "#") }
  text.replace("#", "...")
}

test "a quote shows all that the plain model does, and no secret" (
  is_long: Bool,
  pieces: List<Piece>,
  hidden: List<Pieces>,
) {
  description = (if is_long { "x".repeat(195) } else { "" }) + spell(pieces)
  secrets = hidden.map(secret => spell(secret))
  text = shown(description, secrets.map(secret => secret[..]))
  expect text == model(description, secrets)
  expect secrets.all(secret => secret.is_blank() or not (text else "").contains(secret))
}

test "whatever the issuer says, a quote is safe to print on one line" (description: Text) {
  text = shown(description) else ""
  expect text.char_count() <= 203 and text.chars.all(char => not char.is_unsafe_to_print())
}
