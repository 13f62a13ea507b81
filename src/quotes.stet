// What an issuer says about a failure, and how much of that may be shown.
//
// An issuer can repeat a secret, so its words only leave this module through `Secrets.quote`.
import unicode

const max_shown_chars = 200

// This many of a secret's letters in a row are hidden. Here a letter is an ASCII letter or digit.
const longest_piece = 8

// An issuer may still mention a token that has been replaced, and that may still work. This leaves
// room for those beside the 12 or so that an account, its request and the reply have at once.
const secrets_per_account = 16

// The start of `text`, with one space for each run of white space and control characters, and none
// at the ends. It stops once it has `wanted_chars`.
fn tidy(text: Str, wanted_chars: Size) -> Text {
  var tidied = "", count = 0, is_after_gap = false
  for char in text.chars {
    if count >= wanted_chars { break }
    if char.is_space() or char.is_unsafe_to_print() {
      is_after_gap = count > 0
      continue
    }

    if is_after_gap { tidied.push(' ') }
    tidied.push_char(char)
    count += if is_after_gap { 2 } else { 1 }
    is_after_gap = false
  }

  tidied
}

fn is_letter(byte: u8) -> Bool { byte.is_letter() or byte.is_digit() }

// In lower case.
fn letters_of(text: Str) -> List<u8> { text.bytes.filter(byte => is_letter(byte)).lower_ascii() }

pub type Secret {
  // How it would look in a tidied description: as it is, and as a request's form has it. Its start
  // is enough, since that reaches the end of what's shown.
  spellings: List<Text>,
  letters: List<u8>,
  // How many of those in a row are hidden.
  piece_size: Size = longest_piece,
}

pub fn Secret.new(text: Str) -> Secret {
  var spellings = [text, text.percent_encode()].map(spelling => tidy(spelling, max_shown_chars))
  spellings.dedup()
  Secret { spellings, letters: letters_of(text) }
}

// Unlike a token, this is matched by its letters even if it has too few for a piece.
pub fn Secret.user_code(text: Str) -> Secret {
  secret = Secret(text)
  Secret { ..secret, piece_size: min(secret.letters.size, longest_piece) }
}

// A reply's description, which is empty if it has none, and the secrets that came with it.
pub type Remark {
  description: Text = "",
  letters: List<u8> = [],
  pub readonly secrets: List<Secret> = [],
}

pub fn Remark.empty() -> Remark { Remark {} }

// This keeps more than is shown, so that a secret can be found even if the cut would split it.
pub fn Remark.new(description: Str, take secrets: List<Secret>) -> Remark {
  letters = letters_of(description).first_items(max_shown_chars + longest_piece)
  Remark { description: tidy(description, 2 * max_shown_chars), letters, secrets }
}

pub type Secrets {
  // The spellings of each account's latest secrets, oldest first.
  by_account: Map<Text, List<List<Text>>> = Map(),
  // How many of those have each spelling, and the spellings' sizes. With these, a quote takes no
  // longer for there being thousands of accounts.
  counts: Map<Text, Int> = Map(),
  sizes: Set<Size> = Set(),
}

pub fn Secrets.new() -> Secrets { Secrets {} }

// `latest` has to include all that the account holds, so that only older ones are forgotten.
pub fn Secrets.remember(edit self, name: Str, latest: [Secret]) {
  edit known = @by_account.get_or_insert(name, [])
  for secret in latest {
    if known.find(secret.spellings) is some(index) {
      _ = known.remove(index)
    } else {
      for spelling in secret.spellings {
        @counts.increment(spelling)
        @sizes.add(spelling.size)
      }
    }

    known.push(secret.spellings)
  }

  while known.size > max(secrets_per_account, latest.size) {
    for spelling in known.remove(0) {
      if edit @counts.get(spelling) is some(count) and count > 1 {
        count -= 1
      } else {
        _ = @counts.swap_remove(spelling)
      }
    }
  }
}

// The words to add to the end of a message about the failure. They're empty if the issuer had none.
// The remark's own secrets have to be remembered first. Pieces of those in `own` are left out too.
pub fn Secrets.quote(self, remark: Remark, own: [Secret]) -> Text {
  if remark.description.is_empty() { return "" }

  var cells = cut_to_length(remark.description)
  @hide_whole_secrets(remark.description, edit cells)
  hide_pieces(own, remark.letters, edit cells)
  "; the issuer says \"{with_ellipses(cells)}\""
}

// One character of a description, which starts at the byte `at`.
data Cell { char: Char, at: Size, is_letter: Bool, is_hidden: Bool }

// If the description is too long, one hidden cell stands for the rest.
fn cut_to_length(description: Str) -> List<Cell> {
  var cells = List<Cell>()
  for count, (at, char) in unicode.char_indices(description).list() {
    is_cut = count == max_shown_chars
    cells.push(Cell { char, at, is_letter: is_letter(description[at]), is_hidden: is_cut })
    if is_cut { break }
  }

  cells
}

// This looks for every account's secrets, by their exact spellings.
fn Secrets.hide_whole_secrets(self, description: Str, edit cells: [Cell]) {
  var end = 0
  for edit cell in cells {
    for size in @sizes {
      if description.slice(cell.at, cell.at + size) is some(text) and @counts.has(text) {
        end = max(end, cell.at + size)
      }
    }

    if cell.at < end { cell.is_hidden = true }
  }
}

// This goes by the description's `letters`, so a piece also covers what stands between its own.
fn hide_pieces(secrets: [Secret], letters: [u8], edit cells: [Cell]) {
  var count = 0, end = 0
  for edit cell in cells {
    for secret in secrets {
      if cell.is_letter
          and letters.slice(count, count + secret.piece_size) is some(piece)
          and secret.letters.contains(piece) {
        end = max(end, count + secret.piece_size)
      }
    }

    if count < end { cell.is_hidden = true }
    if cell.is_letter { count += 1 }
  }
}

// Each run of hidden cells becomes one "...".
fn with_ellipses(cells: [Cell]) -> Text {
  var shown = "", was_hidden = false
  for cell in cells {
    if not cell.is_hidden { shown.push_char(cell.char) } else if not was_hidden { shown.add("...") }
    was_hidden = cell.is_hidden
  }

  shown
}
