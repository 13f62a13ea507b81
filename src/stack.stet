// One account's renewal tokens. It renews with the one on top, and if a pasted token fails before
// it has worked, the account goes back to the one below.

// Why a person has to sign in.
pub table Lack    | text: Str {
  never_signed_in | "nobody has signed in yet"
  rejected        | "the issuer rejected its renewal token"
  unconfirmed     | "its single-use token was sent, and no replacement came back"
  issuer_changed  | "its issuer has changed"
}

pub type Credential = held(Text) | missing(Lack)

// `origin` is the one that the account had at its sign-in, and a replacement belongs to the same
// one. An older vault has none.
pub data Top { credential: Credential, origin: Text? }

// A person may paste a single-use token that the account already has lower down. While that's in
// flight, its old place is `withdrawn`, in case the token comes back unused.
pub type Slot = held(Text) | withdrawn

pub data Place { slot: Slot, origin: Text }

pub data Stack {
  top: Top = Top { credential: :missing(:never_signed_in), origin: none },
  // There's one for each sign-in since the last that worked, oldest first.
  earlier: List<Place> = [],
}

// Whether the top token was pasted, hasn't worked yet, and has an earlier one to give way to.
pub fn Stack.is_on_trial(self) -> Bool { not @earlier.is_empty() }

pub fn Stack.holds(self, token: Str) -> Bool {
  @top.credential == :held(token) or @earlier.any(place => place.slot == :held(token))
}

// The top one comes first.
pub fn Stack.tokens(self) -> List<Str> {
  var tokens = List<Str>()
  if @top.credential is :held(token) { tokens.push(token) }
  for place in @earlier {
    if place.slot is :held(token) { tokens.push(token) }
  }

  tokens
}

// Does nothing if that token is on top already, for the same origin.
pub fn Stack.push(edit self, token: Str, origin: Str) {
  top_origin = @top.origin else origin
  if @top.credential is :held(kept) and (kept != token or top_origin != origin) {
    @earlier.push(Place { slot: :held(kept), origin: top_origin })
  }

  @top = Top { credential: :held(token), origin }
}

// Takes the single-use token that's on top out of every place that has it, even for another origin.
pub fn Stack.withdraw(edit self, token: Str) {
  @top.credential = :missing(:unconfirmed)
  for edit place in @earlier {
    if place.slot == :held(token) { place.slot = :withdrawn }
  }
}

// Undoes `withdraw`.
pub fn Stack.put_back(edit self, token: Str) {
  claim every place in @earlier { place.slot == :held(token) or (old @earlier).has(place) }

  @top.credential = :held(token)
  for edit place in @earlier {
    if place.slot is :withdrawn { place.slot = :held(token) }
  }
}

// Drops the earlier places that have this token for the top one's origin.
pub fn Stack.drop_copies(edit self, token: Str) {
  origin = @top.origin else return
  @earlier.retain(place => place != Place { slot: :held(token), origin })
}

// Gives up the top token. If there's none to go back to, `lack` says why a person has to sign in.
pub fn Stack.lose_top(edit self, lack: Lack) {
  @top.credential = :missing(lack)
  @go_back()
}

// Has the newest earlier token, if there is one, take the top one's place.
pub fn Stack.go_back(edit self) {
  claim if old @top.credential is :missing(_) {
    every token: Text { @holds(token) == (old self).holds(token) }
  }

  // What's still withdrawn may have been consumed.
  @earlier.retain(place => place.slot is :held(_))
  if @earlier.pop() is some(newest) and newest.slot is :held(token) {
    @top = Top { credential: :held(token), origin: newest.origin }
  }
}
