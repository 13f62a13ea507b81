// A program's demand for a token, and when it has its answer. A demand starts no renewal of its
// own, so any number of them can wait for the same one.
import ./keeper { Keeper, is_in_line }
import ./published { Published }

// It's met by a valid token, once the account has been renewed this many times. `refused` is a
// token that the program has found not to work.
pub data Demand { account: Size, successes: Int = 0, refused: Text? = none }

// `needs_sign_in` holds the account that a person has to sign in to. `unchanged` means that the
// renewal brought the refused token again.
pub type Answer = token(Text) | unchanged | needs_sign_in(Size)

// Returns none while it's worth waiting.
pub fn Demand.answer(self, keeper: Keeper, shown: Published, now: Moment) -> Answer? {
  require @account < keeper.accounts.size and shown.covers(keeper.accounts.size)

  // Nobody is given a token that's unpublished or has expired.
  claim if result is some(:token(token)) {
    shown.tokens.held[@account] is some(access)
      and access.access_token == token
      and now < access.expires_at
  }

  // Nobody is given the token that they refused, and no other is withheld.
  claim if result is some(:token(token)) { @refused != token }
  claim if result is some(:unchanged) { shown.tokens.held[@account]?.access_token == @refused }

  // A valid token ends the wait as soon as the renewals that were asked for have been published.
  claim (result is some(:token(_)) | some(:unchanged))
    == (shown.successes[@account] >= @successes
      and shown.tokens.held[@account] is some(access)
      and access.obtained_at <= now < access.expires_at)

  // Nobody is sent for a person while a token is on its way, or the ancestor can be renewed.
  claim if result is some(:needs_sign_in(ancestor)) {
    not keeper.schedules[@account].is_in_flight
      and keeper.schedules[@account].successes <= shown.successes[@account]
      and not keeper.schedules[ancestor].is_in_flight
      and keeper.vault.credential_for(keeper.accounts[ancestor]) is :missing(_)
  }

  // The person is sent to this account's own root.
  claim if result is some(:needs_sign_in(ancestor)) {
    is_in_line(keeper.accounts, @account, ancestor)
      and keeper.accounts[ancestor].kind is not :child(_)
  }

  successes = shown.successes[@account]
  if successes >= @successes and shown.tokens.valid_token(@account, now) is some(token) {
    return if @refused == token { :unchanged } else { :token(token) }
  }

  root = keeper.root_of(@account)
  schedule = keeper.schedules[@account]
  if keeper.lack(root) is none or schedule.is_in_flight or schedule.successes > successes {
    return none
  }

  if has_chance(keeper, @account, now) { none } else { :needs_sign_in(root) }
}

// A sign-in's demand for its first token. `undone_count` is how many sign-ins had been undone
// before it.
pub data Trial { demand: Demand, undone_count: Size }

// `undone` means that the account has gone back to the earlier sign-in, and can renew with it.
// `stopped` means that the keeper is stopping, and has no token for it.
pub type TrialAnswer = answered(Answer) | undone(was_rejected: Bool, quote: Text) | stopped

// Returns none while it's worth waiting. A token that the earlier sign-in has brought since doesn't
// count.
pub fn Trial.answer(self, keeper: Keeper, shown: Published, now: Moment) -> TrialAnswer? {
  require @demand.account < keeper.accounts.size and shown.covers(keeper.accounts.size)

  Demand { account, successes, .. } = @demand
  for index in @undone_count..keeper.undone.size {
    undone = keeper.undone[index]
    if undone.account != account or undone.successes >= successes { continue }
    if keeper.lack(account) is not none { return :answered(:needs_sign_in(account)) }
    return :undone(undone.was_rejected, undone.quote)
  }

  :answered(try @demand.answer(keeper, shown, now))
}

// Without a sign-in, a child can still be renewed from an ancestor's last token, unless a renewal
// on the way down from there is failing.
fn has_chance(keeper: Keeper, account: Size, now: Moment) -> Bool {
  require account < keeper.accounts.size

  var child = account
  while keeper.tokens.parents[child] is some(parent) {
    schedule = keeper.schedules[child]
    if schedule.is_in_flight { return true }
    if schedule.failures > 0 { return false }
    if keeper.tokens.valid_token(parent, now) is not none { return true }
    child = parent
  }

  false
}
