// Every account's renewal tokens, and those that it has had before.
//
// A single-use token is taken out of the vault before it's sent, and the vault is saved without it.
// So whatever happens next, no later run can send it again.
part vault_file

import codec
import error
import io
import json { Json }
import sha256
import ./config { Account }
import ./issuer { Outcome }
import ./quotes { Secret }
import ./stack { Credential, Place, Stack, Top }

// That's a day's worth, if access tokens last an hour. The whole vault is saved twice for each
// renewal, so it can't remember them all.
const remembered_per_account = 32

pub type Vault {
  // These are kept by name, and outlast an account's removal from the config.
  pub readonly stacks: Map<Text, Stack> = Map(),
  // The hash of each token that a person has signed in with. That includes the reusable ones, since
  // the config may later say that they were single-use after all.
  sign_ins: Set<Text> = Set(),
  // The hashes of the last tokens that each account has checked out, oldest first.
  checked_out: Map<Text, List<Text>> = Map(),
}
  // No sign-in is forgotten.
  claim every method {
    every hash in old @sign_ins { @sign_ins.has(hash) }
  }

pub fn Vault.empty() -> Vault { Vault {} }

const empty_stack = Stack {}

pub fn Vault.stack(self, name: Str) -> read Stack {
  if @stacks.get(name) is some(stack) { stack } else { empty_stack }
}

pub fn Vault.credential(self, name: Str) -> Credential { @stack(name).top.credential }

// Whether this is the account's token, or one that it may go back to.
pub fn Vault.holds(self, name: Str, token: Str) -> Bool { @stack(name).holds(token) }

pub fn Vault.secrets_of(self, name: Str) -> List<Secret> {
  @stack(name).tokens().map(token => Secret(token))
}

// What the account can renew with. A token that belongs to another issuer is kept, but not offered.
pub fn Vault.credential_for(self, account: Account) -> Credential {
  claim (result is :held(_))
    == (@credential(account.name) is :held(_) and @stack(account.name).top.origin == account.origin)

  top = @stack(account.name).top
  if top.credential is :held(_) and top.origin != account.origin {
    return :missing(:issuer_changed)
  }

  top.credential
}

// Takes over from an earlier run.
pub fn Vault.resume(edit self, accounts: [Account]) {
  for account in accounts {
    Account { name, origin, .. } = account
    edit stack = @stacks.get_or_insert(name, Stack {})

    // An older vault's token belongs to today's issuer.
    if stack.top.origin is none { stack.top.origin = origin }

    // A single-use token that was in flight is lost.
    if stack.top.credential is :missing(_) { stack.go_back() }

    // A sign-in is also undone if the config only fits an earlier one's issuer.
    while stack.top.origin != origin and stack.earlier.any(place => place.origin == origin) {
      stack.go_back()
    }
  }
}

// Returns false for a single-use token that the vault knows, unless this account is still waiting
// to use it. A script that signs in at each boot would otherwise replace a good token with a spent
// one.
pub fn Vault.sign_in(edit self, account: Account, token: Str) -> Bool {
  claim if result {
    @stack(account.name).top == Top { credential: :held(token), origin: account.origin }
  } else {
    @stacks == old @stacks
  }

  // No sign-in costs any token that the account had.
  claim every kept: Text {
    if (old self).holds(account.name, kept) { @holds(account.name, kept) }
  }

  // The token that it replaces becomes the newest to go back to, and each keeps its issuer.
  claim if (old self).credential(account.name) is :held(kept)
      and (old self).stack(account.name).top.origin is some(origin)
      and result
      and (kept != token or origin != account.origin) {
    @stack(account.name).earlier
      == (old self).stack(account.name).earlier + [Place { slot: :held(kept), origin }]
  }

  claim if (old self).credential_for(account) == :held(token) { @stacks == old @stacks }

  // Every sign-in is remembered, and only a token that's known can be refused.
  claim @sign_ins.has(hash_of(token))
  claim result
    == (account.kind is not :single_use
      or not (old self).knows(token)
      or (old self).holds(account.name, token))

  Account { name, kind, origin, .. } = account
  is_refused = kind is :single_use and @knows(token) and not @holds(name, token)
  @sign_ins.add(hash_of(token))
  if is_refused { return false }
  @stacks.get_or_insert(name, Stack {}).push(token, origin)
  true
}

// Takes the token from a device sign-in that the issuer has approved. It's known to work, so
// there's nothing to go back to.
pub fn Vault.replace_all(edit self, account: Account, token: Str) {
  claim @credential_for(account) == :held(token) and not @stack(account.name).is_on_trial()
  claim @sign_ins.has(hash_of(token))

  @sign_ins.add(hash_of(token))
  @stacks[account.name] = Stack { top: Top { credential: :held(token), origin: account.origin } }
}

// Whether the token may have been sent already, or is going to be.
fn Vault.knows(self, token: Str) -> Bool {
  claim if @sign_ins.has(hash_of(token)) { result }

  hash = hash_of(token)
  @sign_ins.has(hash)
    or @checked_out.any((_, hashes) => hashes.has(hash))
    or @stacks.any((_, stack) => stack.holds(token))
}

fn hash_of(token: Str) -> Text { codec.hex(sha256.sha256(token)) }

// Returns the token to send in a renewal.
pub fn Vault.check_out(edit self, account: Account) -> Text? {
  spec was = (old self).stack(account.name)
  claim if result is some(token) {
    was.top == Top { credential: :held(token), origin: account.origin }
  }

  claim if account.kind is :single_use and @stack(account.name).top.origin == account.origin {
    @credential(account.name) is :missing(_)
  }

  claim if result is some(token) {
    @checked_out.get(account.name) is some(hashes) and hashes.has(hash_of(token))
  }

  // The earlier tokens are left alone, but for the single-use one that's being sent.
  claim if result is some(token) and account.kind is :single_use { not @holds(account.name, token) }
  claim @stack(account.name).earlier.size == was.earlier.size
  claim every index, place in was.earlier {
    @stack(account.name).earlier.get(index) == place
      or (result is some(token) and place.slot == :held(token))
  }

  :held(token) = @credential_for(account) else return none
  Account { name, kind, .. } = account
  if kind is :single_use and edit @stacks.get(name) is some(stack) { stack.withdraw(token) }
  edit hashes = @checked_out.get_or_insert(name, [])
  remember(edit hashes, hash_of(token))
  token
}

fn remember(edit hashes: List<Text>, hash: Text) {
  if hashes.has(hash) { return }
  if hashes.size >= remembered_per_account { _ = hashes.remove(0) }
  hashes.push(hash)
}

// Records how the renewal that `sent` was checked out for has ended. Returns true if that undid a
// sign-in.
pub fn Vault.settle(edit self, name: Str, sent: Str, outcome: Outcome) -> Bool {
  spec was = (old self).stack(name)

  // A trial is undone by a rejection, by a success with neither token, or by losing its token.
  claim result
    == (was.is_on_trial()
      and (outcome is :token_dead | :trial_failed | :unusable(none)
        or (outcome is :unknown(_) and was.top.credential is :missing(_))))

  // Otherwise the issuer stays, and a replacement is always kept. A token that was taken out only
  // comes back if it's certain not to have been consumed.
  claim if not result {
    @stack(name).top.origin == was.top.origin and match outcome {
      :issued(_, some(token)) | :unusable(some(token)) => @credential(name) == :held(token)
      :not_done(_, _) => @credential(name) == :held(sent)
      :token_dead | :trial_failed => @credential(name) == :missing(:rejected)
      :issued(_, none) | :unusable(none) | :unknown(_) => @credential(name) == was.top.credential
    }
  }

  claim if result { has_gone_back(was, @stack(name), sent, outcome) }

  // Once the issuer gives a token, there's none to go back to. Until then, the account loses none
  // but the one that was sent.
  claim if outcome is :issued(_, _) | :unusable(some(_)) {
    not @stack(name).is_on_trial()
  } else {
    every kept: Text {
      if was.holds(kept) and kept != sent and was.top.credential != :held(kept) {
        @holds(name, kept)
      }
    }
  }

  // A token that may be spent doesn't come back anywhere, and none comes from nowhere.
  claim every token: Text {
    if @holds(name, token) and not was.holds(token) {
      outcome.replacement() == token
        or (token == sent and outcome is :not_done(_, _) | :token_dead | :trial_failed)
    }
  }

  edit stack = @stacks.get_or_insert(name, Stack {})
  was_on_trial = stack.is_on_trial()
  match outcome {
    // The sign-in has worked, so there's no going back. If no replacement came, a reusable token is
    // still here, and a single-use one stays out.
    :issued(_, _) | :unusable(some(_)) => {
      if outcome.replacement() is some(token) { stack.top.credential = :held(token) }
      stack.earlier.clear()
      false
    }
    :not_done(_, _) => {
      stack.put_back(sent)
      false
    }
    // The token is unused, so any earlier sign-in with it stands.
    :trial_failed => {
      stack.put_back(sent)
      stack.lose_top(:rejected)
      was_on_trial
    }
    // The same goes here, but only for a sign-in at another issuer.
    :token_dead => {
      stack.put_back(sent)
      stack.drop_copies(sent)
      stack.lose_top(:rejected)
      was_on_trial
    }
    // Some issuers send their errors with a 200, so even a reusable token gives way to the earlier.
    :unusable(none) if was_on_trial => {
      stack.lose_top(:unconfirmed)
      true
    }
    // A reusable token is still here to be tried again, and a single-use one is lost.
    :unusable(none) | :unknown(_) => {
      if stack.top.credential is :held(_) { return false }
      stack.go_back()
      was_on_trial
    }
  }
}

// The top is now an earlier token with its own issuer, if one is left. It's the newest, unless that
// was the one sent. No withdrawn place remains, for another token to be put in.
spec fn has_gone_back(was: Stack, now: Stack, sent: Str, outcome: Outcome) -> Bool {
  is_earlier = if now.top.credential is :held(token) {
    any place in was.earlier {
      now.top.origin == place.origin
        and (place.slot == :held(token)
          or (place.slot is :withdrawn and outcome.is_rejection() and token == sent))
    }
  } else {
    now.top.origin == was.top.origin
  }

  is_newest = if was.earlier.last() is some(newest)
      and newest.slot is :held(token)
      and token != sent {
    now.top == Top { credential: :held(token), origin: newest.origin }
  } else {
    true
  }

  is_earlier and is_newest and every place in now.earlier { place.slot is :held(_) }
}
