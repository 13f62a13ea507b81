# Notes

## Rules that must always hold
README.md's known limits have today's exceptions to rules 1, 2, 6, 11 and 12.

1. An account never has two renewals in flight, or a renewal and a poll, however many programs ask
   at once.
2. A single-use renewal token that may have been consumed is never sent again, even after a crash or
   by going back to an earlier sign-in. The limit is that a person can paste one that the vault has
   forgotten. It remembers every sign-in, and each account's last 32 tokens.
3. A replacement renewal token is saved before its access token is published.
4. A program that reads a token's file always sees a whole file.
5. A child's reported expiry is never later than its parent's.
6. While the issuer works, a token is renewed before it runs out, and a live one that's due never
   loses a turn to one that isn't. If that takes a person, the keeper says so.
7. No token or client secret appears in the log or in a status report, within the limit that
   README.md gives for the issuer's words. The device code is only sent to the issuer, and is never
   printed, logged or saved. The user code is never logged.
8. A renewal token is only ever sent to the scheme, host and port that it was signed in for.
9. A paste that the issuer rejects, or that's lost, costs the account no other token that it had,
   tried or not, even after a crash.
10. A device sign-in that isn't approved costs the account nothing, and one that is approved is
    never overwritten by a renewal of the older sign-in.
11. The issuer is never polled sooner than it asked, however many people are waiting.
12. An issuer's description never changes the keeper's requests, retries, states or exit codes.
    Whatever it says, an account takes one line in `status`, and a failure one line in the log.
13. A token file that nobody has touched keeps its group and mode.

## Other rules
### Renewals
- A token is renewed three quarters of the way through its life, which is counted from when the
  request was sent, and taken to be at most 366 days.
- A child is renewed after each renewal of its parent. It ends no later than the parent's token that
  it was made from, and is cut short if the parent's next token ends sooner. If the issuer rejects
  its exchange, the parent is renewed, but only once until the child has a token again.
- A failed renewal is retried after 1 s, doubling up to a minute, or after a longer Retry-After, up
  to a day, if the reply leaves the token unused and isn't a rejection. A demand doesn't shorten
  that wait, but a sign-in does. An account also rests for half a second after a success.
- A call is in flight until it's answered, 30 s have passed or the keeper is killed. At most 16 to
  one issuer URL are in flight. Live tokens that are three quarters through their life go first,
  soonest expiry first, then the other renewals, and then the polls.
- A single-use token is only kept for another try if the request was never sent, or got a whole 4xx
  other than 408 and 499, or a 503 or 507 with Retry-After. A redirect leaves it in doubt.
- In such a reply, or a 2xx with neither token, `invalid_grant`, `interaction_required`,
  `login_required` and `consent_required` say that the token is dead. Even a reusable one is then
  discarded. For a child, they reject the exchange.
- A reply needs an `access_token` without control characters, and an `expires_in` of at least 1
  unless the account's default applies. Otherwise it has no access token, but its `refresh_token` is
  still saved. That's trusted to be unused, even if it's the one that was sent.
- A reply's other fields may be repeated, NaN or not UTF-8, and of a repeated field the last counts.
  A token that isn't valid Unicode, or has U+FFFD in it, counts as missing. A reply that's
  compressed, or that broke off, isn't read.
- `get` gives a refused token until a newer one has come, and `replace` exits with 1 if the issuer
  gives it again. On a child whose root needs a sign-in, it may exit with 3 at the first failure.

### Pasted sign-ins
- A paste waits for a renewal or a poll in flight, and is dropped if the command ends first. If the
  command ends after that, the keeper goes on trying it.
- The account keeps all of its earlier tokens until the issuer has answered one with a token. Until
  then the newest gives way to the one before, if there is one. It's *rejected* if it's dead, or at
  any 400, 401 or 403 but `invalid_client`, and the account is then renewed in 1 s. It's *lost* at
  any other 2xx with neither token, or if it's single-use and in doubt, and the earlier one then
  isn't risked until a renewal is due or demanded.
- After going back, `sign-in` exits with 1, or with 3 if the account can't renew with what's left.
  If a later paste came meanwhile, both commands report how that one fared, with its description,
  even if the account then goes on with the first token and it works.
- Pasting a token that the account already has can cost it that token. The newest, pasted for the
  same issuer, is only tried at once, and gives way as it would have at its next try. Any other
  becomes the newest and keeps its old place too, unless its own issuer calls it dead or rule 2
  takes it.
- A single-use account refuses a token that the vault remembers, including one that gave way, or
  that another account holds, even a removed one. It accepts any that it still holds itself.
- While the config gives another scheme, host or port, a token is kept, and the account is
  `needs-sign-in` until they're restored or a person signs in. A start whose config fits only an
  earlier sign-in goes back to that issuer's newest token.
- The path, a host's case and a written default port don't change an issuer, but any other spelling
  does. A token in an older vault belongs to the issuer that its account is next started with.

### Device sign-ins
- The command exits with 1 if the sign-in is denied, expires or fails, and with 2 if the account has
  no `device_url`. Meanwhile the account goes on renewing, its line in `status` ends with the code,
  and another `--device` shares it. It outlives its commands, but a stop or an accepted paste ends
  it. A poll that's in flight when the code runs out or the keeper stops can still be approved.
- A code's life is counted from its request, and each wait from the last answer. That's the issuer's
  `interval`, or 5 s. `slow_down` adds 5 s to it, and a 429, a 5xx, no answer or a reply that's seen
  to break off doubles it. A poll also waits 0.1 s after a renewal, so that a paste gets its turn.
- A Retry-After on any of its replies lengthens just the next wait, and doesn't delay renewals. Nor
  does a renewal's delay polls.
- An approval's `refresh_token` is trusted to be unused, is remembered as a sign-in and replaces all
  of the account's renewal tokens. A `sign-in` that's waiting on one of those exits with 0 too. If
  it comes with no usable access token, it's treated as a paste. An approval with no `refresh_token`
  changes nothing.

### The issuer's words
- A failure's `error_description` ends its line in the log and the command's complaint. After a
  renewal it also ends the account's reason, until the next one ends, a sign-in replaces the token
  or the keeper stops. It isn't shown for a success or an approval, on the log's `needs a sign-in`
  line, or in a reason that names an ancestor.
- Its first 200 code points are shown, on one line, and `...` stands for the rest. Line separators
  and marks that change the text's direction count as control characters there, and in the reply
  from a `device_url`.
- `...` also stands for every account's client secret, tokens and codes, and those in the reply,
  however short, and as a form encodes them too. The first 200 characters of a longer one are
  enough. Earlier ones count until the keeper stops, while an account has no more than 16 in all.
- Going only by ASCII letters and digits, in either case, it also hides the failing account's whole
  user code, and any 8 in a row of that account's own secrets, with what stands between them. Those
  include its user code, its untried tokens, one that's in flight and those in the reply.

### Files, starts, stops and the clock
- A deleted token file or folder is put back within 15 s, private and without a renewal. If a file
  can't be written, `get` and `replace` still give its token, and `status` says `failing`.
- While the vault can't be saved, nothing is sent, published or put back, so a new device sign-in
  fails.
- A damaged vault stops a start, and so does a token file that can't be read. A damaged or missing
  one only costs a renewal. Its descendants' files stay, and each has an `expires_at` of the start
  of 1970 until it's renewed.
- A start renews every child, and any token that seems to be from the future. Other tokens are kept
  until they're due, even if their settings have changed. A removed account's renewal token and file
  are left as they are.
- A stop waits up to 45 s for the renewals and polls in flight to be saved. Killing the keeper
  sooner can cost a sign-in.
- If the clock is set back by over 1 s in all while the keeper runs, tokens and retries keep their
  real times, and the files and the status follow within 15 s. A step forward counts as time that
  has passed, even if it's undone later, but it doesn't bring a poll forward.
- If nobody reads the log, lines are dropped after 1 MB.
