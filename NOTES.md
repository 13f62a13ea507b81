# Notes

## Open questions about the spec
- **Which protocol does the issuer speak?** The spec only says HTTP. The keeper speaks OAuth 2: a
  refresh (RFC 6749) for an account that a person signs in to, and a token exchange (RFC 8693) for a
  child.
- **What if nobody knows whether a single-use token was consumed,** as after a lost reply, a 500 or
  a crash in the middle of a renewal? The keeper never sends it again, and asks for a sign-in. A
  second try might work, but many issuers take it for theft and revoke the tokens still in use.
- **How long should spent tokens be remembered?** The vault remembers every sign-in, and each
  account's last 32 tokens. A person who signs in with an older replacement, out of a backup, gets
  it sent again, which is an exception to rule 2. Remembering them all would take about 0.8 MB a
  year for each account with hourly tokens, in a file of its own.

## Rules that must always hold
1. An account never has two renewals in flight, however many programs ask at once.
2. A single-use renewal token that may have been consumed is never sent again, even after a crash.
3. A replacement renewal token is saved before its access token is published.
4. A program that reads a token's file always sees a whole file.
5. A child's reported expiry is never later than its parent's.
6. While the issuer works, a token is renewed before it runs out. If that takes a person, the keeper
   says so.
7. No token or client secret appears in the log or in a status report.
8. A renewal token is only ever sent to the scheme, host and port that it was signed in for.
9. A sign-in that the issuer rejects never costs a working renewal token.

## Other rules
- A token is renewed three quarters of the way through its life, which is counted from when the
  request was sent, and taken to be at most 366 days.
- A child is renewed after each renewal of its parent. It ends no later than the parent's token that
  it was made from, and is cut short if the parent's next token ends sooner.
- If the issuer rejects a child's exchange, the parent is renewed, but only once until the child has
  a token again.
- A failed renewal is retried after 1 s, doubling up to a minute, or after the issuer's Retry-After,
  up to a day. A demand doesn't shorten that wait, but a sign-in does. An account also rests for
  half a second after a success.
- A call has 30 s to answer, and then no longer counts as in flight. Nor does a killed keeper's. At
  most 16 calls to one issuer URL are in flight, and the rest take turns.
- A single-use token is only kept for another try if the request was never sent, or got a 4xx other
  than 408 and 499, or a 503 or 507 with Retry-After. But `invalid_grant` means a sign-in, for a
  reusable token too. A redirect isn't followed, and leaves the token in doubt.
- A reply needs an `access_token` without control characters, and an `expires_in` of at least 1
  unless the account's default applies. Without them the renewal has failed, but its `refresh_token`
  is still saved. That's trusted to be unused, even if it's the one that was sent.
- In the config, a null for `default_expires_in` or any other optional field leaves it out.
- A reply's other fields may be repeated, NaN or not UTF-8, and of a repeated field the last counts.
  A token that isn't valid Unicode, or has U+FFFD in it, counts as missing. A reply that's
  compressed, or that broke off, isn't read.
- A sign-in waits for a renewal in flight, and is dropped if the command ends first. If the command
  ends after that, the keeper goes on trying it.
- The earlier token is discarded once a 2xx brings a usable access token or a replacement for the
  new one. A 2xx with neither leaves the new token in doubt. Doubt doesn't lose a reusable token, so
  that's tried again.
- The earlier token is whichever the account held before, even one that hasn't been tried yet. It
  stays unsent while the new one is held, even if the config goes back to the earlier one's issuer.
- After going back, the account is renewed in 1 s if the new token was rejected. If it was lost, the
  earlier one isn't risked until a renewal is due or demanded.
- A host's case, and whether a default port is written, don't change an issuer. Any other spelling
  does. A token in an older vault belongs to the issuer that its account is next started with. A
  child has no renewal token, so it takes its parent's access token to whichever issuer it's given.
- A single-use account refuses a sign-in with a token that the vault remembers, or that another
  account holds, even a removed one. It accepts one that it holds itself, including the earlier one,
  and a reusable account accepts any.
- `replace` exits with 1 if the issuer gives the refused token again.
- `get` and `replace` give a token even if its file can't be written. `status` then says `failing`.
- The keeper serves half as many callers at once as its hard limit on open files, and the rest
  queue.
- If nobody reads the log, lines are dropped after 1 MB.
- A token that one program has refused is still given by `get` until a newer one has come.
- An expired token stays in its file, so a reader has to look at `expires_at`.
- While the vault can't be saved, nothing is sent, published or put back. A damaged vault stops the
  keeper from starting, and so does a token file that can't be read, whereas a damaged one only
  costs a renewal.
- SIGTERM, SIGHUP and Ctrl-C wait up to 45 s for the renewals in flight to be saved. Killing the
  keeper sooner can cost a sign-in.
- The config is read at the start. A start renews every child, but an account with no parent keeps
  its token until that's due, even if its settings have changed. A removed account's renewal token
  and file are left as they are.
- If the machine's clock is set back by over 1 s in all, tokens and retries keep their real times,
  and the times in the files and the status move back with it. A step forward counts as time that
  has passed, even if it's undone later. A start renews a token that seems to be from the future.
