# Notes

## Rules that must always hold
README.md's known limits have today's exceptions to rules 1, 2, 6, 12 and 13.

1. An account never has two renewals in flight, or a renewal and a poll, however many programs ask
   at once.
2. A single-use renewal token that may have been consumed is never sent again, even after a crash.
   Going back to an earlier sign-in never brings it back. The limit is that a person can sign in
   with one that the vault has forgotten. It remembers every sign-in, and each account's last 32
   tokens.
3. A replacement renewal token is saved before its access token is published.
4. A program that reads a token's file always sees a whole file.
5. A child's reported expiry is never later than its parent's.
6. While the issuer works, a token is renewed before it runs out. If that takes a person, the keeper
   says so.
7. No token or client secret appears in the log or in a status report, within the limit that
   README.md gives for an issuer's description.
8. A renewal token is only ever sent to the scheme, host and port that it was signed in for.
9. A paste that the issuer rejects, or that's lost, costs the account no other token that it had,
   tried or not, even after a crash.
10. A device sign-in that isn't approved costs the account nothing, and one that is approved is
    never overwritten by a renewal of the older sign-in.
11. The device code is only sent to the issuer, and is never printed, logged or saved. The user code
    is never logged.
12. The issuer is never polled sooner than it asked, however many people are waiting.
13. An issuer's description never changes the keeper's requests, retries, states or exit codes.
14. Whatever the issuer says, an account takes one line in `status`, and a failure one line in the
    log.
15. However many renewals are queued, a live token that's due never loses a turn to one that isn't.
16. A token file that nobody has touched keeps its group and mode.

## Other rules
- A token is renewed three quarters of the way through its life, which is counted from when the
  request was sent, and taken to be at most 366 days.
- A child is renewed after each renewal of its parent. It ends no later than the parent's token that
  it was made from, and is cut short if the parent's next token ends sooner.
- If the issuer rejects a child's exchange, the parent is renewed, but only once until the child has
  a token again.
- A failed renewal is retried after 1 s, doubling up to a minute, or after a longer Retry-After, up
  to a day, if the reply leaves the token unused and isn't a rejection. A demand doesn't shorten that wait, but a sign-in does. An account also rests for
  half a second after a success.
- A call has 30 s to answer, and then no longer counts as in flight. Nor does a killed keeper's. At
  most 16 renewals and polls to one issuer URL are in flight, and the rest take turns. Live tokens
  that are three quarters through their life go first, soonest expiry first. Then come the other
  renewals, and then the polls.
- A single-use token is only kept for another try if the request was never sent, or got a 4xx other
  than 408 and 499, or a 503 or 507 with Retry-After. But `invalid_grant` discards the token, even
  a reusable one. A redirect isn't followed, and leaves the token in doubt.
- In a renewal's reply, `interaction_required`, `login_required` and `consent_required` count
  wherever `invalid_grant` does, for a child too. In a 2xx with neither token, any of the four
  counts as a 400 `invalid_grant` would.
- A reply needs an `access_token` without control characters, and an `expires_in` of at least 1
  unless the account's default applies. Without them the renewal has failed, but its `refresh_token`
  is still saved. That's trusted to be unused, even if it's the one that was sent.
- In the config, a null for `default_expires_in` or any other optional field leaves it out.
- A reply's other fields may be repeated, NaN or not UTF-8, and of a repeated field the last counts.
  A token that isn't valid Unicode, or has U+FFFD in it, counts as missing. A reply that's
  compressed, or that broke off, isn't read.
- A description's characters are Unicode code points. Line separators and marks that change the
  text's direction count as control characters there, and in the reply from a `device_url`.
- The secrets that are hidden in a description are every account's client secret, tokens and codes,
  and those in the reply itself. Earlier ones count until the keeper stops, while an account has no
  more than 16 in all. Each is hidden wherever it stands, however short it is, and as a form encodes
  it too. So are the first 200 characters of a longer one. Complaints hide the same as the log.
- Pieces are only hidden of the failing account's own secrets, which include its untried tokens, one
  that's in flight and those in the reply. A user code of over 8 letters and digits has pieces too.
- The log has a description on the `not renewed` line, and not on a `needs a sign-in` line after it.
  A success or an approval is never quoted, even if it leaves the account needing a sign-in.
- A pasted sign-in waits for a renewal or a poll in flight, and is dropped if the command ends
  first. If the command ends after that, the keeper goes on trying it.
- If another paste comes before a token has worked, both commands report how the later one fared,
  with its description. So if that one is rejected, the first command exits with 1 too, though the
  account then goes on with its token, which may work a second later.
- A pasted token that hasn't worked yet gives way to the one before, if there is one: as if
  rejected, at any 400, 401 or 403 but `invalid_client`; as if lost, at a 2xx with neither token and
  none of those four errors; and at a start whose config fits only an older one's issuer. Other
  doubt doesn't undo a reusable account's sign-in, since its new token can be tried again.
- An access token with no usable life counts as none, so with no `refresh_token` it's "neither
  token".
- A single-use token that gave way is refused if it's pasted again.
- Pasting a token that the account already has can cost it that token. The newest, pasted for the
  same issuer, is only tried at once, and gives way to any reply that it would have given way to at
  its next try. An older one becomes the newest, and keeps its old place too, unless its own issuer
  calls it dead or it's single-use and may have been consumed.
- A single-use token that's signed in for a new issuer, and then lost through doubt, doesn't go back
  to its old issuer (rule 2).
- After going back, the account is renewed in 1 s if the new token was rejected. If it was lost, the
  earlier one isn't risked until a renewal is due or demanded.
- A host's case, and whether a default port is written, don't change an issuer. Any other spelling
  does. A token in an older vault belongs to the issuer that its account is next started with. A
  child has no renewal token, so it takes its parent's access token to whichever issuer it's given.
- A single-use account refuses a sign-in with a token that the vault remembers, or that another
  account holds, even a removed one. It accepts one that it holds itself, including an earlier one,
  and a reusable account accepts any.
- A code's life is counted from its request, and each wait for a poll from the last answer. A poll
  also waits 0.1 s after a renewal, so that a pasted sign-in can have its turn.
- A Retry-After on any reply to a device sign-in lengthens just the next wait, and doesn't delay
  renewals. Nor does a renewal's delay polls. A poll's reply that's seen to have broken off
  counts as no answer.
- A poll that's in flight when the code runs out or the keeper is stopped can still bring an
  approval, and the commands that are waiting then exit with 0.
- An approval's `refresh_token` is trusted to be unused, unless it came with no usable access token.
  Then it may be refused, as a pasted one would be. Either way it's remembered as a sign-in.
- If an approval replaces a pasted token that's still being tried, that command exits with 0 too.
- `replace` on a child whose root needs a sign-in may exit with 3 at the child's first failure.
- `replace` exits with 1 if the issuer gives the refused token again.
- `get` and `replace` give a token even if its file can't be written. `status` then says `failing`.
- If nobody reads the log, lines are dropped after 1 MB.
- A token that one program has refused is still given by `get` until a newer one has come.
- An expired token stays in its file, so a reader has to look at `expires_at`.
- While the vault can't be saved, nothing is sent, published or put back, so a new device sign-in
  fails. A damaged vault stops the keeper from starting, and so does a token file that can't be
  read, whereas a damaged one only costs a renewal.
- SIGTERM, SIGHUP and Ctrl-C wait up to 45 s for the renewals and polls in flight to be saved.
  Killing the keeper sooner can cost a sign-in.
- The config is read at the start. A start renews every child, but an account with no parent keeps
  its token until that's due, even if its settings have changed. A removed account's renewal token
  and file are left as they are.
- If the machine's clock is set back by over 1 s in all, tokens and retries keep their real times,
  and the times in the files and the status move back with it. A step forward counts as time that
  has passed, even if it's undone later, but it doesn't bring a poll forward. A start renews a token
  that seems to be from the future.
