// The renewal tokens, and the file that keeps them.
//
// A single-use token is taken out of the vault before it's sent, and the vault is saved without it.
// So whatever happens next, no later run can send it again.
import codec
import error
import io
import json { Json }
import sha256
import ./config { Account }
import ./issuer { Outcome }
import ./quotes { Secret }

// That's a day's worth, if access tokens last an hour. The whole vault is saved twice for each
// renewal, so it can't remember them all.
const remembered_per_account = 32

// Why a person has to sign in.
pub table Lack    | text: Str {
  never_signed_in | "nobody has signed in yet"
  rejected        | "the issuer rejected its renewal token"
  unconfirmed     | "its single-use token was sent, and no replacement came back"
  issuer_changed  | "its issuer has changed"
}

pub type Credential = held(Text) | missing(Lack)

// What an account had before a sign-in.
pub data Earlier { credential: Credential, origin: Text }

// The credentials are kept by name, and outlast an account's removal from the config.
pub type Vault {
  pub readonly credentials: Map<Text, Credential> = Map(),
  // The origin that each account had at its sign-in. A replacement belongs to the same one.
  pub readonly origins: Map<Text, Text> = Map(),
  // What each account goes back to if its new token is rejected or lost before it has worked.
  pub readonly earlier: Map<Text, Earlier> = Map(),
  // The hash of each token that a person has signed in with. That includes the reusable ones, since
  // the config may later say that they were single-use after all.
  sign_ins: Set<Text> = Set(),
  // The hashes of the last tokens that each account has checked out, oldest first.
  checked_out: Map<Text, List<Text>> = Map(),
}
  // No sign-in is forgotten.
  claim every method {
    every hash in old @sign_ins { @sign_ins.has(hash) }
  }

pub Vault is Json { is_saved = true }

pub fn Vault.empty() -> Vault { Vault {} }

pub fn Vault.credential(self, name: Str) -> Credential {
  @credentials.get(name) else :missing(:never_signed_in)
}

// Whether this is the account's token, or the one that it may go back to.
pub fn Vault.holds(self, name: Str, token: Str) -> Bool {
  @credential(name) == :held(token) or @earlier.get(name)?.credential == :held(token)
}

// The account's token, and the one that it may go back to.
pub fn Vault.secrets_of(self, name: Str) -> List<Secret> {
  var secrets = List<Secret>()
  if @credential(name) is :held(token) { secrets.push(Secret(token)) }
  if @earlier.get(name)?.credential is some(:held(token)) { secrets.push(Secret(token)) }
  secrets
}

// What the account would be left with if its latest sign-in failed.
spec fn Vault.fallback(self, name: Str) -> Earlier? {
  @earlier.get(name) else Earlier { credential: @credential(name), origin: try @origins.get(name) }
}

// What the account can renew with. A token that belongs to another issuer is kept, but not offered.
pub fn Vault.credential_for(self, account: Account) -> Credential {
  claim (result is :held(_))
    == (@credentials.get(account.name) is some(:held(_))
      and @origins.get(account.name) == account.origin)

  credential = @credential(account.name)
  if credential is :held(_) and @origins.get(account.name) != account.origin {
    return :missing(:issuer_changed)
  }

  credential
}

// Takes over from an earlier run. An older vault has no origins, so its tokens get today's. A
// sign-in is undone if its single-use token was in flight, or if the config only fits the earlier
// one's issuer.
pub fn Vault.resume(edit self, accounts: [Account]) {
  for account in accounts {
    Account { name, origin, .. } = account
    if not @origins.has(name) { @origins[name] = origin }
    if @origins.get(name) != origin and @earlier.get(name)?.origin == origin {
      @credentials[name] = :missing(:issuer_changed)
    }

    _ = @go_back(name)
  }
}

// Returns false for a single-use token that the vault knows, unless this account is still waiting
// to use it. A script that signs in at each boot would otherwise replace a good token with a spent
// one.
pub fn Vault.sign_in(edit self, account: Account, token: Str) -> Bool {
  claim if result {
    @credential(account.name) == :held(token) and @origins.get(account.name) == account.origin
  } else {
    @credentials == old @credentials and @origins == old @origins and @earlier == old @earlier
  }

  // No sign-in costs any token that the account had.
  claim every kept: Text {
    if (old self).holds(account.name, kept) { @holds(account.name, kept) }
  }

  // No sign-in costs the token that the account had before, or changes its issuer.
  claim if (old self).fallback(account.name) is some(kept) and kept.credential is :held(_) {
    @fallback(account.name) == kept
  }

  // Every sign-in is remembered, and only a token that's known can be refused.
  claim @sign_ins.has(hash_of(token))
  claim result
    == (account.kind is not :single_use
      or not (old self).knows(token)
      or (old self).holds(account.name, token))

  Account { name, kind, origin, .. } = account
  is_refused = kind is :single_use and @knows(token) and not @holds(name, token)
  @sign_ins.add(hash_of(token))
  if is_refused { return false }

  earlier = @earlier.swap_remove(name)
    else Earlier { credential: @credential(name), origin: @origins.get(name) else origin }
  if earlier.credential is :held(kept) and (kept != token or earlier.origin != origin) {
    @earlier[name] = earlier
  }

  @credentials[name] = :held(token)
  @origins[name] = origin
  true
}

// Takes the token from a device sign-in that the issuer has approved. It's known to work, so
// there's nothing to go back to.
pub fn Vault.replace_all(edit self, account: Account, token: Str) {
  claim @credential_for(account) == :held(token) and not @earlier.has(account.name)
  claim @sign_ins.has(hash_of(token))

  @sign_ins.add(hash_of(token))
  _ = @earlier.swap_remove(account.name)
  @credentials[account.name] = :held(token)
  @origins[account.name] = account.origin
}

// Whether the token may have been sent already, or is going to be.
fn Vault.knows(self, token: Str) -> Bool {
  claim if @sign_ins.has(hash_of(token)) { result }

  hash = hash_of(token)
  @sign_ins.has(hash)
    or @checked_out.any((_, hashes) => hashes.has(hash))
    or @credentials.any((_, credential) => credential == :held(token))
    or @earlier.any((_, earlier) => earlier.credential == :held(token))
}

fn hash_of(token: Str) -> Text { codec.hex(sha256.sha256(token)) }

// Returns the token to send in a renewal.
pub fn Vault.check_out(edit self, account: Account) -> Text? {
  claim if result is some(token) {
    (old self).credential(account.name) == :held(token)
      and (old @origins).get(account.name) == account.origin
  }

  claim if account.kind is :single_use and @origins.get(account.name) == account.origin {
    @credential(account.name) is :missing(_)
  }

  claim if result is some(token) {
    @checked_out.get(account.name) is some(hashes) and hashes.has(hash_of(token))
  }

  // The earlier token is left alone, unless it's the single-use one that's being sent.
  claim if result is some(token) and account.kind is :single_use { not @holds(account.name, token) }
  claim @earlier.get(account.name) == (old @earlier).get(account.name)
    or (result is some(token) and (old @earlier).get(account.name)?.credential == :held(token))

  :held(token) = @credential_for(account) else return none
  Account { name, kind, .. } = account
  if kind is :single_use {
    @credentials[name] = :missing(:unconfirmed)

    // A person may have signed in to a new issuer with the token from the old one.
    if edit @earlier.get(name) is some(earlier) and earlier.credential == :held(token) {
      earlier.credential = :missing(:unconfirmed)
    }
  }

  edit hashes = @checked_out.get_or_insert(name, [])
  remember(edit hashes, hash_of(token))
  token
}

fn remember(edit hashes: List<Text>, hash: Text) {
  if hashes.has(hash) { return }
  if hashes.size >= remembered_per_account { _ = hashes.remove(0) }
  hashes.push(hash)
}

// Records how the renewal that `sent` was checked out for has ended. Returns true if that undid a
// sign-in.
pub fn Vault.settle(edit self, name: Str, sent: Str, outcome: Outcome) -> Bool {
  // A replacement is always kept.
  claim if outcome.replacement() is some(token) { @credential(name) == :held(token) }

  // Otherwise a token that was taken out only comes back if it's certain not to have been consumed.
  claim if (old self).credential(name) is :missing(_)
      and outcome.replacement() is none
      and not result {
    (@credential(name) is :held(_)) == (outcome is :not_done(_, _))
  }

  // Until the issuer gives a token, the account loses none but the one that was sent.
  claim every kept: Text {
    if outcome is not :issued(_, _) | :unusable(some(_))
        and kept != sent
        and (old self).credential(name) != :held(kept)
        and (old self).holds(name, kept) {
      @holds(name, kept)
    }
  }

  // A rejection brings back the earlier token, and after a success there's none to bring back.
  claim if outcome is :rejected and (old @earlier).has(name) {
    result and @credential(name) is :held(_)
  }

  claim if outcome is :issued(_, _) { not result and not @earlier.has(name) }

  // A success with neither token undoes a sign-in too, even a reusable account's.
  claim if outcome is :unusable(none) { result == (old @earlier).has(name) }

  // An undone sign-in leaves the account as it was before. Nothing else changes its issuer.
  claim if result {
    (old @earlier).get(name) is some(kept)
      and @origins.get(name) == kept.origin
      and (@credential(name) == kept.credential
        or (kept.credential is :missing(_)
          and outcome is :rejected
          and @credential(name) == :held(sent)))
  } else {
    @origins == old @origins
  }

  match outcome {
    :issued(_, some(token)) | :unusable(some(token)) => @credentials[name] = :held(token)
    :not_done(_, _) => @credentials[name] = :held(sent)
    :rejected => @credentials[name] = :missing(:rejected)
    // Some issuers send their errors with a 200, so even a reusable token gives way to the earlier.
    :unusable(none) if @earlier.has(name) => @credentials[name] = :missing(:unconfirmed)
    // A reusable token is still here, and a single-use one stays out.
    :issued(_, none) | :unusable(none) | :unknown(_) => {}
  }

  match outcome {
    :issued(_, _) | :unusable(some(_)) => _ = @earlier.swap_remove(name)
    // If `check_out` took the earlier token too, it's the one that was sent, and is still unused.
    :not_done(_, _) | :rejected => {
      if edit @earlier.get(name) is some(earlier) and earlier.credential is :missing(_) {
        earlier.credential = :held(sent)
      }
    }
    :unusable(none) | :unknown(_) => {}
  }

  @go_back(name)
}

// Undoes a sign-in whose token is gone. Returns false if there's none to undo.
fn Vault.go_back(edit self, name: Str) -> Bool {
  if @credential(name) is :held(_) { return false }
  earlier = @earlier.swap_remove(name) else return false
  @credentials[name] = earlier.credential
  @origins[name] = earlier.origin
  true
}

// A damaged file is an error, since carrying on would overwrite the tokens that are left in it.
pub fn load(file: Path) -> Vault {
  saved = io.read(file) catch io.Error { reason: :missing, .. } { return Vault.empty() }
  json.decode_saved<Vault>(saved) catch _ {
    fail error.other("{file.display()} is damaged, or was written by a newer version")
  }
}

// `saved` is what the file is known to hold. A failed save may or may not have changed it.
pub type VaultFile { path: Path, saved: Vault? = none }

pub fn VaultFile.at(take path: Path) -> VaultFile { VaultFile { path } }

pub fn VaultFile.save(edit self, vault: Vault) {
  claim if succeeds {
    @saved == vault and (old @saved == vault or io.save_private returned _)
  }

  claim if fails { @saved is none }
  claim before io.save_private(_, written) { written == json.encode(vault).bytes }

  if @saved == vault { return }
  @saved = none
  io.save_private(@path, json.encode(vault))
  @saved = vault
}
