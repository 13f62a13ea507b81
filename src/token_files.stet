// The files that programs read their tokens from.
//
// Files change one at a time, so each is only written once that can't leave a child's file with a
// later expiry than its parent's. That then holds at every moment, and after a crash.
part token_files_void

import io
import json
import ./config { Account }
import ./tokens { Access, Tokens }

// The expiries that a file may show. They differ after a failed write, which may have taken effect.
data Span { earliest: Moment, latest: Moment }

type Expiries { parents: List<Size?>, spans: List<Span> } where parents.size == spans.size
  claim every child, link in @parents {
    if link is some(parent) { parent < child }
  }

spec fn Expiries.is_in_order(self) -> Bool {
  every child, link in @parents {
    if link is some(parent) { @spans[child].latest <= @spans[parent].earliest }
  }
}

// Returns whether the account's file may be given this expiry now.
fn Expiries.begin_write(edit self, account: Size, expiry: Moment) -> Bool {
  require account < @spans.size
  claim if (old self).is_in_order() { @is_in_order() }
  claim if result { @spans[account].earliest <= expiry <= @spans[account].latest }

  if @parents[account] is some(parent) and expiry > @spans[parent].earliest { return false }
  for child, parent in @parents {
    if parent == account and @spans[child].latest > expiry { return false }
  }

  span = @spans[account]
  @spans[account] = Span { earliest: min(span.earliest, expiry), latest: max(span.latest, expiry) }
  true
}

fn Expiries.end_write(edit self, account: Size, expiry: Moment) {
  proved require account < @spans.size
  proved require @spans[account].earliest <= expiry <= @spans[account].latest
  claim if (old self).is_in_order() { @is_in_order() }

  @spans[account] = Span { earliest: expiry, latest: expiry }
}

pub type TokenFiles {
  folder: Path,
  pub readonly names: List<Text>,
  expiries: Expiries,
  // The token that each file held when it was last read or written, unless that's void.
  pub readonly contents: List<Access?>,
  // Why an account's file is out of date.
  pub readonly problems: Map<Int, Text> = Map(),
}
  claim @contents.size == @names.size and @expiries.spans.size == @names.size
  claim every account, _ in @problems { 0 <= account < @names.size }

// Reads what an earlier run published.
pub fn TokenFiles.open(take folder: Path, accounts: [Account]) -> TokenFiles {
  proved require config.is_consistent(accounts)
  claim if succeeds { result.contents.size == accounts.size }

  // That run may have been killed before its last write was safe from a power cut.
  claim before read_token(_) { io.sync(folder) returned _ }

  io.sync(folder)
  contents = accounts.map(account => read_unless_void("{folder}/{account.name}.json"))
  spans = contents.map(token => Span { earliest: expiry_of(token), latest: expiry_of(token) })
  expiries = Expiries { parents: accounts.map(account => account.parent()), spans }
  TokenFiles { folder, names: accounts.map(account => account.name), expiries, contents }
}

// A damaged file only costs a renewal.
fn read_token(file: Path) -> Access? {
  saved = io.read(file) catch io.Error { reason: :missing, .. } { return none }
  json.try_decode<Access>(try saved.utf8())
}

// Brings the files up to date, as far as it can. What's left is listed in `problems`. The files go
// by the machine's clock, and the tokens' times are `lead` ahead of that.
pub fn TokenFiles.publish(edit self, tokens: Tokens, lead: Duration) {
  require tokens.held.size == @names.size
  claim if (old self).expiries.is_in_order() { @expiries.is_in_order() }

  // A file is only ever changed by a save, which keeps its group and mode.
  claim never uses files except [files.read, io.save]

  // This saves copying every token in each round.
  if lead == 0s { return @update_all(tokens.held) }
  @update_all(tokens.held.map(token => token?.earlier_by(lead)))
}

fn TokenFiles.update_all(edit self, wanted: [Access?]) {
  require wanted.size == @names.size
  claim if (old self).expiries.is_in_order() { @expiries.is_in_order() }

  // Expiries move earlier from the children up, and later from the parents down.
  for account, token in reverse wanted {
    if expiry_of(token) < @expiries.spans[account].latest { @update(account, token) }
  }

  for account, token in wanted { @update(account, token) }
}

// Has `publish` write any file that's gone.
//
// A deleted file keeps its span. If it counted as expired, a child that has to be cut short could
// neither be written before that parent nor after it.
pub fn TokenFiles.note_deletions(edit self) {
  present = Set.of(list_or_make(@folder)) catch e {
    for account in 0..@names.size { @problems[account] = "its file can't be found: {e}" }
    return
  }

  for account, token in @contents {
    if token is not none and not present.has("{@names[account]}.json") {
      @problems[account] = "its file was deleted"
    }
  }
}

fn list_or_make(folder: Path) -> List<Text> {
  io.list_names(folder) catch io.Error { reason: :missing, .. } {
    io.make_folders(folder)
    []
  }
}

fn TokenFiles.update(edit self, account: Size, token: Access?) {
  require account < @names.size
  claim if (old self).expiries.is_in_order() { @expiries.is_in_order() }
  claim before write_token(_, written) {
    last Expiries.begin_write(_, _, expiry) returned true and expiry == written.expires_at
  }

  if token == @contents[account] and not @problems.has(account) { return }
  if not @expiries.begin_write(account, expiry_of(token)) {
    @problems[account] = "its file can't be written until its parent's or its child's is"
    return
  }

  file: Path = "{@folder}/{@names[account]}.json"
  {
    if token is some(access) { write_token(file, access) } else { make_void(file) }
  } catch e {
    @problems[account] = "its file can't be written: {e}"
    return
  }

  @expiries.end_write(account, expiry_of(token))
  @contents[account] = token
  _ = @problems.swap_remove(account)
}

// A save replaces the file by a rename, so a reader sees the old one or the new one. It also keeps
// any group and mode that the operator gave the file.
fn write_token(file: Path, access: Access) { io.save(file, "{json.encode(access)}\n") }
