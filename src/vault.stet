// The renewal tokens, and the file that keeps them.
//
// A single-use token is taken out of the vault before it's sent, and the vault is saved without it.
// So whatever happens next, no later run can send it again.
import codec
import error
import io
import json { Json }
import sha256
import ./config { Account }
import ./issuer { Outcome }
import ./quotes { Secret }

// That's a day's worth, if access tokens last an hour. The whole vault is saved twice for each
// renewal, so it can't remember them all.
const remembered_per_account = 32

// Why a person has to sign in.
pub table Lack    | text: Str {
  never_signed_in | "nobody has signed in yet"
  rejected        | "the issuer rejected its renewal token"
  unconfirmed     | "its single-use token was sent, and no replacement came back"
  issuer_changed  | "its issuer has changed"
}

pub type Credential = held(Text) | missing(Lack)

// What an account had before a sign-in. It's only missing while the same single-use token, which a
// person has pasted again, is in flight.
pub data Fallback { credential: Credential, origin: Text }

pub Fallback is Json

// An account has one for each sign-in since its last that worked, oldest first.
pub data Earlier { fallbacks: List<Fallback> = [] }

pub Earlier is Json {
  version = 2
  fn upgrade(take old: Fallback) -> Earlier { Earlier { fallbacks: [old] } }
}

// The credentials are kept by name, and outlast an account's removal from the config.
pub type Vault {
  pub readonly credentials: Map<Text, Credential> = Map(),
  // The origin that each account had at its sign-in. A replacement belongs to the same one.
  pub readonly origins: Map<Text, Text> = Map(),
  // What each account goes back to if its new token is rejected or lost before it has worked.
  pub readonly earlier: Map<Text, Earlier> = Map(),
  // The hash of each token that a person has signed in with. That includes the reusable ones, since
  // the config may later say that they were single-use after all.
  sign_ins: Set<Text> = Set(),
  // The hashes of the last tokens that each account has checked out, oldest first.
  checked_out: Map<Text, List<Text>> = Map(),
}
  // No sign-in is forgotten.
  claim every method {
    every hash in old @sign_ins { @sign_ins.has(hash) }
  }

pub Vault is Json { is_saved = true }

pub fn Vault.empty() -> Vault { Vault {} }

pub fn Vault.credential(self, name: Str) -> Credential {
  @credentials.get(name) else :missing(:never_signed_in)
}

pub fn Vault.fallbacks(self, name: Str) -> [Fallback] {
  if @earlier.get(name) is some(earlier) { earlier.fallbacks } else { [] }
}

// Whether this is the account's token, or one that it may go back to.
pub fn Vault.holds(self, name: Str, token: Str) -> Bool {
  @credential(name) == :held(token) or @fallbacks(name).any(kept => kept.credential == :held(token))
}

// The account's token, and those that it may go back to.
pub fn Vault.secrets_of(self, name: Str) -> List<Secret> {
  var secrets = List<Secret>()
  if @credential(name) is :held(token) { secrets.push(Secret(token)) }
  for kept in @fallbacks(name) {
    if kept.credential is :held(token) { secrets.push(Secret(token)) }
  }

  secrets
}

// What the account can renew with. A token that belongs to another issuer is kept, but not offered.
pub fn Vault.credential_for(self, account: Account) -> Credential {
  claim (result is :held(_))
    == (@credentials.get(account.name) is some(:held(_))
      and @origins.get(account.name) == account.origin)

  credential = @credential(account.name)
  if credential is :held(_) and @origins.get(account.name) != account.origin {
    return :missing(:issuer_changed)
  }

  credential
}

// Takes over from an earlier run. An older vault has no origins, so its tokens get today's. A
// sign-in is undone if its single-use token was in flight, or if the config only fits an earlier
// one's issuer.
pub fn Vault.resume(edit self, accounts: [Account]) {
  for account in accounts {
    Account { name, origin, .. } = account
    if not @origins.has(name) { @origins[name] = origin }
    _ = @go_back(name)
    while @origins.get(name) != origin and @fallbacks(name).any(kept => kept.origin == origin) {
      @credentials[name] = :missing(:issuer_changed)
      _ = @go_back(name)
    }
  }
}

// Returns false for a single-use token that the vault knows, unless this account is still waiting
// to use it. A script that signs in at each boot would otherwise replace a good token with a spent
// one.
pub fn Vault.sign_in(edit self, account: Account, token: Str) -> Bool {
  claim if result {
    @credential(account.name) == :held(token) and @origins.get(account.name) == account.origin
  } else {
    @credentials == old @credentials and @origins == old @origins and @earlier == old @earlier
  }

  // No sign-in costs any token that the account had.
  claim every kept: Text {
    if (old self).holds(account.name, kept) { @holds(account.name, kept) }
  }

  // The token that it replaces becomes the newest to go back to, and each keeps its issuer.
  claim if (old self).credential(account.name) is :held(kept)
      and (old @origins).get(account.name) is some(origin)
      and result
      and (kept != token or origin != account.origin) {
    @fallbacks(account.name)
      == (old self).fallbacks(account.name) + [Fallback { credential: :held(kept), origin }]
  }

  claim if (old self).credential_for(account) == :held(token) { @earlier == old @earlier }

  // Every sign-in is remembered, and only a token that's known can be refused.
  claim @sign_ins.has(hash_of(token))
  claim result
    == (account.kind is not :single_use
      or not (old self).knows(token)
      or (old self).holds(account.name, token))

  Account { name, kind, origin, .. } = account
  is_refused = kind is :single_use and @knows(token) and not @holds(name, token)
  @sign_ins.add(hash_of(token))
  if is_refused { return false }

  previous = Fallback { credential: @credential(name), origin: @origins.get(name) else origin }
  if previous.credential is :held(kept) and (kept != token or previous.origin != origin) {
    @earlier.get_or_insert(name, Earlier {}).fallbacks.push(previous)
  }

  @credentials[name] = :held(token)
  @origins[name] = origin
  true
}

// Takes the token from a device sign-in that the issuer has approved. It's known to work, so
// there's nothing to go back to.
pub fn Vault.replace_all(edit self, account: Account, token: Str) {
  claim @credential_for(account) == :held(token) and not @earlier.has(account.name)
  claim @sign_ins.has(hash_of(token))

  @sign_ins.add(hash_of(token))
  _ = @earlier.swap_remove(account.name)
  @credentials[account.name] = :held(token)
  @origins[account.name] = account.origin
}

// Whether the token may have been sent already, or is going to be.
fn Vault.knows(self, token: Str) -> Bool {
  claim if @sign_ins.has(hash_of(token)) { result }

  hash = hash_of(token)
  @sign_ins.has(hash)
    or @checked_out.any((_, hashes) => hashes.has(hash))
    or @credentials.any((name, _) => @holds(name, token))
}

fn hash_of(token: Str) -> Text { codec.hex(sha256.sha256(token)) }

// Returns the token to send in a renewal.
pub fn Vault.check_out(edit self, account: Account) -> Text? {
  claim if result is some(token) {
    (old self).credential(account.name) == :held(token)
      and (old @origins).get(account.name) == account.origin
  }

  claim if account.kind is :single_use and @origins.get(account.name) == account.origin {
    @credential(account.name) is :missing(_)
  }

  claim if result is some(token) {
    @checked_out.get(account.name) is some(hashes) and hashes.has(hash_of(token))
  }

  // The earlier tokens are left alone, but for the single-use one that's being sent.
  claim if result is some(token) and account.kind is :single_use { not @holds(account.name, token) }
  claim @fallbacks(account.name).size == (old self).fallbacks(account.name).size
  claim every index, kept in (old self).fallbacks(account.name) {
    @fallbacks(account.name).get(index) == kept
      or (result is some(token) and kept.credential == :held(token))
  }

  :held(token) = @credential_for(account) else return none
  Account { name, kind, .. } = account
  if kind is :single_use {
    @credentials[name] = :missing(:unconfirmed)

    // A person may have pasted a token that the account had already, even for another issuer.
    if edit @earlier.get(name) is some(earlier) { earlier.withdraw(token) }
  }

  edit hashes = @checked_out.get_or_insert(name, [])
  remember(edit hashes, hash_of(token))
  token
}

fn Earlier.withdraw(edit self, token: Str) {
  for edit kept in @fallbacks {
    if kept.credential == :held(token) { kept.credential = :missing(:unconfirmed) }
  }
}

// Undoes `withdraw`.
fn Earlier.put_back(edit self, token: Str) {
  claim every kept in @fallbacks {
    kept.credential == :held(token) or (old @fallbacks).has(kept)
  }

  for edit kept in @fallbacks {
    if kept.credential is :missing(_) { kept.credential = :held(token) }
  }
}

fn remember(edit hashes: List<Text>, hash: Text) {
  if hashes.has(hash) { return }
  if hashes.size >= remembered_per_account { _ = hashes.remove(0) }
  hashes.push(hash)
}

// Records how the renewal that `sent` was checked out for has ended. Returns true if that undid a
// sign-in.
pub fn Vault.settle(edit self, name: Str, sent: Str, outcome: Outcome) -> Bool {
  // A replacement is always kept.
  claim if outcome.replacement() is some(token) { @credential(name) == :held(token) }

  // Otherwise a token that was taken out only comes back if it's certain not to have been consumed.
  claim if (old self).credential(name) is :missing(_)
      and outcome.replacement() is none
      and not result {
    (@credential(name) is :held(_)) == (outcome is :not_done(_, _))
  }

  // Nor does it come back as an earlier token, and no other token comes from anywhere.
  claim every token: Text {
    if @holds(name, token) and not (old self).holds(name, token) {
      outcome.replacement() == token
        or (token == sent and outcome is :not_done(_, _) | :token_dead | :trial_failed)
    }
  }

  // An undone sign-in leaves no withdrawn token's place, for another token to be put in.
  claim if result {
    every kept in @fallbacks(name) { kept.credential is :held(_) }
  }

  // Until the issuer gives a token, the account loses none but the one that was sent.
  claim every kept: Text {
    if outcome is not :issued(_, _) | :unusable(some(_))
        and kept != sent
        and (old self).credential(name) != :held(kept)
        and (old self).holds(name, kept) {
      @holds(name, kept)
    }
  }

  // A rejection brings back the newest earlier token, and after a success there's none to bring
  // back.
  claim if outcome.is_rejection() { result == (old @earlier).has(name) }
  claim if outcome.is_rejection()
      and (old self).fallbacks(name).last() is some(newest)
      and newest.credential is :held(token)
      and token != sent {
    @credential(name) == :held(token) and @origins.get(name) == newest.origin
  }

  claim if outcome is :issued(_, _) { not result and not @earlier.has(name) }

  // A success with neither token undoes a sign-in too, even a reusable account's.
  claim if outcome is :unusable(none) { result == (old @earlier).has(name) }

  // An undone sign-in leaves an earlier token, with its issuer. Nothing else changes the issuer.
  claim if result and @credential(name) is :held(token) {
    any kept in (old self).fallbacks(name) {
      @origins.get(name) == kept.origin
        and (kept.credential == :held(token)
          or (kept.credential is :missing(_) and outcome.is_rejection() and token == sent))
    }
  } else {
    @origins == old @origins
  }

  match outcome {
    :issued(_, some(token)) | :unusable(some(token)) => @credentials[name] = :held(token)
    :not_done(_, _) => @credentials[name] = :held(sent)
    :token_dead | :trial_failed => @credentials[name] = :missing(:rejected)
    // Some issuers send their errors with a 200, so even a reusable token gives way to the earlier.
    :unusable(none) if @earlier.has(name) => @credentials[name] = :missing(:unconfirmed)
    // A reusable token is still here, and a single-use one stays out.
    :issued(_, none) | :unusable(none) | :unknown(_) => {}
  }

  match outcome {
    :issued(_, _) | :unusable(some(_)) => _ = @earlier.swap_remove(name)
    // The token is still unused, so any earlier sign-in with it stands, unless its own issuer has
    // said that it's dead.
    :not_done(_, _) | :token_dead | :trial_failed => {
      if edit @earlier.get(name) is some(earlier) {
        earlier.put_back(sent)
        if outcome is :token_dead and @origins.get(name) is some(origin) {
          earlier.fallbacks.retain(kept => kept != Fallback { credential: :held(sent), origin })
        }
      }
    }
    :unusable(none) | :unknown(_) => {}
  }

  @go_back(name)
}

// Undoes a sign-in whose token is gone. Returns false if there's none to undo.
fn Vault.go_back(edit self, name: Str) -> Bool {
  claim every token: Text { @holds(name, token) == (old self).holds(name, token) }

  if @credential(name) is :held(_) { return false }
  var earlier = @earlier.swap_remove(name) else return false

  // What's still withdrawn may have been consumed.
  earlier.fallbacks.retain(kept => kept.credential is :held(_))
  if earlier.fallbacks.pop() is some(newest) {
    @credentials[name] = newest.credential
    @origins[name] = newest.origin
  }

  if not earlier.fallbacks.is_empty() { @earlier[name] = earlier }
  true
}

// A damaged file is an error, since carrying on would overwrite the tokens that are left in it.
pub fn load(file: Path) -> Vault {
  saved = io.read(file) catch io.Error { reason: :missing, .. } { return Vault.empty() }
  json.decode_saved<Vault>(saved) catch _ {
    fail error.other("{file.display()} is damaged, or was written by a newer version")
  }
}

// `saved` is what the file is known to hold. A failed save may or may not have changed it.
pub type VaultFile { path: Path, saved: Vault? = none }

pub fn VaultFile.at(take path: Path) -> VaultFile { VaultFile { path } }

pub fn VaultFile.save(edit self, vault: Vault) {
  claim if succeeds {
    @saved == vault and (old @saved == vault or io.save_private returned _)
  }

  claim if fails { @saved is none }
  claim before io.save_private(_, written) { written == json.encode(vault).bytes }

  if @saved == vault { return }
  @saved = none
  io.save_private(@path, json.encode(vault))
  @saved = vault
}
