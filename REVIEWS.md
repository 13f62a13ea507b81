# Reviews

## 2027-01-07, at 5a9d08e
I ran the built program against a scripted issuer on the loopback address, over http and https.

These worked: descriptions with odd text, and with secrets repeated as sent and as form-encoded; odd
but valid replies (1xx, chunked, a byte-order mark, huge headers); device sign-ins that are
approved, denied or expired; a signal to the process group during a renewal; a linked config, state
or tokens folder; a deleted tokens folder; a vault that can't be saved; `get` piped into `replace`;
and 200 `replace`s of an account with 3,000 children, which shared one renewal. With 8 callers, a
failing issuer and 48 kills and stops, no spent token was sent again, no secret was logged, and the
files stayed in order. I didn't try another user or a step of the real clock.

### Bugs, worst first
1. **A rejected paste destroys a good token that's still being tried.**
   - Input: single-use `mail` is signed in. Change its issuer's host and restart, so that it's
     `needs-sign-in`. Paste a good token, GOOD, with `--wait 2s`, and answer 429 with
     `Retry-After: 120`. Then paste TYPO, and answer 400 `invalid_grant`.
   - Right: `mail` still has GOOD, which is unspent, or at least takes it again. Rule 9 says that a
     rejected sign-in never costs a working renewal token, and NOTES.md that "the earlier token is
     whichever the account held before, even one that hasn't been tried yet".
   - Seen: the second `sign-in` exits with 3, "its issuer has changed", and GOOD is gone from the
     vault. Pasting GOOD again exits with 2, "that single-use token was given before, or is spent or
     in use". With no change of issuer, but a first token that has been revoked, the command says
     "the earlier sign-in is kept", and GOOD is lost and refused in the same way.
2. **A renewal ignores Retry-After on many failures.**
   - Input: `mail` has `"single_use": false`, and a child `inbox`. Run `replace` on either, and
     answer each renewal with a 500 and `Retry-After: 120`.
   - Right: the next request comes after 120 s. NOTES.md says that a failed renewal is retried
     "after the issuer's Retry-After, up to a day", with no exception. A 429 or a 503 does wait.
   - Seen: requests at 0, 1, 3 and 7 s. The same goes for 502, 504, 529, 408 and 302, for a 200 with
     an error in it, and for a child's 429 with the error `invalid_request`.
3. **A reusable token that's revoked by `invalid_grant` with a 200 is never reported.**
   - Input: `mail` has `"single_use": false` and is signed in. Answer each later renewal with a 200
     and `{"error": "invalid_grant"}`, and let the access token run out.
   - Right: `mail` is `needs-sign-in`, and `get` and `status` exit with 3. NOTES.md says that
     "`invalid_grant` discards the token, even a reusable one", and rule 6 that the keeper says when
     it takes a person. Pastes and polls already allow for errors that come with a 200.
   - Seen: the dead token is sent again and again. `mail` stays `failing`, with "the issuer's reply
     has no usable access_token and expires_in". `status` exits with 0, and `get` with 1.
4. **`sign-in` says that the issuer rejected a token that it hasn't answered yet.**
   - Input: `mail`'s token gets a 400 `invalid_grant`. Paste a good one with `--wait 5s`, and have
     the issuer accept it after 7 s.
   - Right: the complaint and `status` say "the issuer hasn't answered yet". The only rejection was
     of the token that has just been replaced.
   - Seen: "mail has no new token yet: the issuer rejected the token that it was shown", and `status`
     says `failing` with the same words. Two seconds later `mail` is `ok`, with that token.

### Gaps for the owner to decide
I saw each of these. They look deliberate, or no rule covers them, but each could hurt a user.
- **A description can put secrets in the log and in `status`** (the first question in NOTES.md). It
  showed a live renewal token less its last character, a token that was spent before a restart, and
  the user code without its dash, which is how RFC 8628 suggests that an issuer compare it.
- **A spent single-use token is sent again if it's pasted to a reusable account.** `mail` spent R0,
  and `sign-in chat` sent R0 to the same issuer, though the vault remembered it. An issuer that
  detects reuse may then revoke `mail`'s sign-in.
- **A mistyped paste can stop a working reusable account.** If the issuer answers it with a 422 or a
  500, it's retried for good, the earlier token is never used, and the access token runs out.
- **A paste that brings an access token and no `refresh_token` costs a single-use account both
  tokens.** It was working before, and is `needs-sign-in` after.
- **One 503 with no Retry-After costs a single-use account its sign-in.** So does a 429 whose body
  breaks off, and a 400 with a description of 20 MB, which is an exception to rule 13.
- **A deleted vault isn't noticed** while a reusable account's token stays the same. `status` says
  `ok`, and after a restart "nobody has signed in yet".
- **A token file that's emptied while the keeper runs stays empty** until its next renewal, and
  `status` says `ok`. Only a deleted one is put back.
- **`replace` with a space after the refused token** prints that same token, and exits with 0.

### What's called proved
In a scratch copy I planted four slips together, and all 205 claims were still proved: an account is
reusable by default; `get` judges expiry by a time an hour ago; a poll's wait is counted from an
hour ago; and a rejection never reaches the vault. I didn't run the tests on that copy. README.md
now says that reading the config and joining the proved parts together are only tested.
