// The accounts' access tokens. Only this module changes them, so no child can outlast its parent.
import json { Json }

// An access token, as its file shows it.
pub data Access { access_token: Text, obtained_at: Moment, expires_at: Moment }
pub Access is Json { is_saved = true }

// A token that was obtained in the future shows that the clock has been set back, so its age is
// unknown.
pub fn Access.is_valid(self, now: Moment) -> Bool { @obtained_at <= now < @expires_at }

// The last quarter of a token's life is left for retries.
pub fn Access.renewal_time(self) -> Moment {
  claim if @obtained_at < @expires_at { @obtained_at <= result < @expires_at }

  @obtained_at + (@expires_at - @obtained_at) / 4 * 3
}

pub fn Access.is_running_out(self, now: Moment) -> Bool {
  @is_valid(now) and @renewal_time() <= now
}

pub fn Access.earlier_by(self, step: Duration) -> Access {
  Access { ..self, obtained_at: @obtained_at - step, expires_at: @expires_at - step }
}

pub spec fn ends_in_time(child: Access?, parent: Access?) -> Bool {
  own = child else return true
  parent is some(limit) and own.expires_at <= limit.expires_at
}

// Both lists are indexed by an account's position.
pub type Tokens { pub readonly parents: List<Size?>, pub readonly held: List<Access?> }
  claim @held.size == @parents.size
  claim every account, link in @parents {
    if link is some(parent) { parent < account }
  }
  // A child's expiry is never later than its parent's.
  claim every account, link in @parents {
    if link is some(parent) { ends_in_time(@held[account], @held[parent]) }
  }

// Starts with the tokens that were found, each cut short to its parent's expiry.
pub fn Tokens.new(take parents: List<Size?>, take found: List<Access?>) -> Tokens {
  require found.size == parents.size
  proved require every account, link in parents {
    if link is some(parent) { parent < account }
  }

  cut_children_short(parents, edit found, 0)
  Tokens { parents, held: found }
}

// A parent's new token may end sooner than its old one, so this can cut descendants short too.
pub fn Tokens.put(edit self, account: Size, take access: Access) {
  require account < @held.size
  claim if @parents[account] is none { @held[account] == old access }
  claim if @held[account] is some(now) { now.expires_at <= (old access).expires_at }

  @held[account] = access
  cut_children_short(@parents, edit @held, account)
}

spec fn is_in_order(parents: [Size?], held: [Access?], count: Int) -> Bool {
  every account in 0..count {
    if parents[account] is some(parent) { ends_in_time(held[account], held[parent]) }
  }
}

// Parents come first, so one pass reaches every generation.
fn cut_children_short(parents: [Size?], edit held: [Access?], first: Size) {
  proved require first <= parents.size == held.size
  proved require every account, link in parents {
    if link is some(parent) { parent < account }
  }

  proved require is_in_order(parents, held, first)
  claim is_in_order(parents, held, parents.size)

  for account in first..parents.size {
    parent = parents[account] else continue
    held[account] = cut_short(held[account], held[parent])
  }
}

fn cut_short(child: Access?, parent: Access?) -> Access? {
  own = try child
  limit = try parent
  Access { ..own, expires_at: min(own.expires_at, limit.expires_at) }
}

// Whether the account's token lasts as long as its parent's, so that a renewal would gain nothing.
pub fn Tokens.ends_with_parent(self, account: Size) -> Bool {
  require account < @held.size

  parent = @parents[account] else return false
  @held[account]?.expires_at == @held[parent]?.expires_at
}

pub fn Tokens.valid_token(self, account: Size, now: Moment) -> Str? {
  require account < @held.size

  if @held[account] is some(access) and access.is_valid(now) { access.access_token } else { none }
}
