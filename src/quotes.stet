// What an issuer says about a failure, and how much of that may be shown.
//
// An issuer can repeat a secret, so its words only leave this module through `Secrets.quote`.
import unicode

const max_shown_chars = 200

// This many of a secret's letters in a row are hidden. Here a letter is an ASCII letter or digit.
const piece_size = 8

// An issuer may still mention a token that has been replaced, and that may still work. This leaves
// room for those beside the 12 or so that an account, its request and the reply have at once.
const secrets_per_account = 16

// The start of `text`, with one space for each run of white space and control characters, and none
// at the ends. It stops once it has `wanted_chars`.
fn tidy(text: Str, wanted_chars: Size) -> Text {
  var tidied = "", count = 0, is_after_gap = false
  for char in text.chars {
    if count >= wanted_chars { break }
    if char.is_space() or char.is_unsafe_to_print() {
      is_after_gap = count > 0
      continue
    }

    if is_after_gap { tidied.push(' ') }
    tidied.push_char(char)
    count += if is_after_gap { 2 } else { 1 }
    is_after_gap = false
  }

  tidied
}

fn is_letter(byte: u8) -> Bool { byte.is_letter() or byte.is_digit() }

// In lower case.
fn letters_of(text: Str) -> List<u8> { text.bytes.filter(byte => is_letter(byte)).lower_ascii() }

pub type Secret {
  // How it would look in a tidied description: as it is, and as a request's form has it. Its start
  // is enough, since that reaches the end of what's shown.
  spellings: List<Text>,
  letters: List<u8>,
  // How many of those in a row are hidden.
  piece_size: Size = piece_size,
}

pub fn Secret.new(text: Str) -> Secret {
  var spellings = [text, text.percent_encode()].map(spelling => tidy(spelling, max_shown_chars))
  spellings.dedup()
  Secret { spellings, letters: letters_of(text) }
}

// Unlike a token, this is matched by its letters even if it has too few for a piece.
pub fn Secret.user_code(text: Str) -> Secret {
  secret = Secret(text)
  Secret { ..secret, piece_size: min(secret.letters.size, piece_size) }
}

// A reply's description, which is empty if it has none, and the secrets that came with it.
pub type Remark {
  description: Text = "",
  letters: List<u8> = [],
  pub readonly secrets: List<Secret> = [],
}

pub fn Remark.empty() -> Remark { Remark {} }

// This keeps more than is shown, so that a secret can be found even if the cut would split it.
pub fn Remark.new(description: Str, take secrets: List<Secret>) -> Remark {
  letters = letters_of(description).first_items(max_shown_chars + piece_size)
  Remark { description: tidy(description, 2 * max_shown_chars), letters, secrets }
}

pub type Secrets {
  // The spellings of each account's latest secrets, oldest first.
  by_account: Map<Text, List<List<Text>>> = Map(),
  // How many of those have each spelling, and the spellings' sizes. With these, a quote takes no
  // longer for there being thousands of accounts.
  counts: Map<Text, Int> = Map(),
  sizes: Set<Size> = Set(),
}

pub fn Secrets.new() -> Secrets { Secrets {} }

// `latest` has to include all that the account holds, so that only older ones are forgotten.
pub fn Secrets.remember(edit self, name: Str, latest: [Secret]) {
  edit known = @by_account.get_or_insert(name, [])
  for secret in latest {
    if known.find(secret.spellings) is some(index) {
      _ = known.remove(index)
    } else {
      for spelling in secret.spellings {
        @counts.increment(spelling)
        @sizes.add(spelling.size)
      }
    }

    known.push(secret.spellings)
  }

  while known.size > max(secrets_per_account, latest.size) {
    for spelling in known.remove(0) {
      if edit @counts.get(spelling) is some(count) and count > 1 {
        count -= 1
      } else {
        _ = @counts.swap_remove(spelling)
      }
    }
  }
}

// The words to add to the end of a message about the failure. They're empty if the issuer had none.
// The remark's own secrets have to be remembered first. Pieces of those in `own` are left out too.
pub fn Secrets.quote(self, remark: Remark, own: [Secret]) -> Text {
  text = remark.description
  if text.is_empty() { return "" }

  var shown = "", secret_end = 0, is_leaving_out = false

  // These two count letters, so a piece also covers what stands between its own.
  var letter = 0, piece_end = 0
  for count, (at, char) in unicode.char_indices(text).list().first_items(max_shown_chars + 1) {
    for size in @sizes {
      if text.slice(at, at + size) is some(piece) and @counts.has(piece) {
        secret_end = max(secret_end, at + size)
      }
    }

    is_counted = is_letter(text[at])
    for secret in own {
      end = letter + secret.piece_size
      if is_counted
          and remark.letters.slice(letter, end) is some(piece)
          and secret.letters.contains(piece) {
        piece_end = max(piece_end, end)
      }
    }

    is_shown = count < max_shown_chars and at >= secret_end and letter >= piece_end
    if is_counted { letter += 1 }
    if is_shown { shown.push_char(char) } else if not is_leaving_out { shown.add("...") }
    is_leaving_out = not is_shown
  }

  "; the issuer says \"{shown}\""
}
