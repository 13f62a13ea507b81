# Reviews

## 2027-01-07, at 5a9d08e
I ran the built program against a scripted issuer on the loopback address, over http and https.

These worked: descriptions with odd text, and with secrets repeated as sent and as form-encoded; odd
but valid replies (1xx, chunked, a byte-order mark, huge headers); device sign-ins that are
approved, denied or expired; a signal to the process group during a renewal; a linked config, state
or tokens folder; a deleted tokens folder; a vault that can't be saved; `get` piped into `replace`;
and 200 `replace`s of an account with 3,000 children, which shared one renewal. With 8 callers, a
failing issuer and 48 kills and stops, no spent token was sent again, no secret was logged, and the
files stayed in order. I didn't try another user or a step of the real clock.

### Bugs, worst first
1. **A rejected paste destroys a good token that's still being tried.**
   - Input: single-use `mail` is signed in. Change its issuer's host and restart, so that it's
     `needs-sign-in`. Paste a good token, GOOD, with `--wait 2s`, and answer 429 with
     `Retry-After: 120`. Then paste TYPO, and answer 400 `invalid_grant`.
   - Right: `mail` still has GOOD, which is unspent, or at least takes it again. Rule 9 says that a
     rejected sign-in never costs a working renewal token, and NOTES.md that "the earlier token is
     whichever the account held before, even one that hasn't been tried yet".
   - Seen: the second `sign-in` exits with 3, "its issuer has changed", and GOOD is gone from the
     vault. Pasting GOOD again exits with 2, "that single-use token was given before, or is spent or
     in use". With no change of issuer, but a first token that has been revoked, the command says
     "the earlier sign-in is kept", and GOOD is lost and refused in the same way.
2. **A renewal ignores Retry-After on many failures.**
   - Input: `mail` has `"single_use": false`, and a child `inbox`. Run `replace` on either, and
     answer each renewal with a 500 and `Retry-After: 120`.
   - Right: the next request comes after 120 s. NOTES.md says that a failed renewal is retried
     "after the issuer's Retry-After, up to a day", with no exception. A 429 or a 503 does wait.
   - Seen: requests at 0, 1, 3 and 7 s. The same goes for 502, 504, 529, 408 and 302, for a 200 with
     an error in it, and for a child's 429 with the error `invalid_request`.
3. **A reusable token that's revoked by `invalid_grant` with a 200 is never reported.**
   - Input: `mail` has `"single_use": false` and is signed in. Answer each later renewal with a 200
     and `{"error": "invalid_grant"}`, and let the access token run out.
   - Right: `mail` is `needs-sign-in`, and `get` and `status` exit with 3. NOTES.md says that
     "`invalid_grant` discards the token, even a reusable one", and rule 6 that the keeper says when
     it takes a person. Pastes and polls already allow for errors that come with a 200.
   - Seen: the dead token is sent again and again. `mail` stays `failing`, with "the issuer's reply
     has no usable access_token and expires_in". `status` exits with 0, and `get` with 1.
4. **`sign-in` says that the issuer rejected a token that it hasn't answered yet.**
   - Input: `mail`'s token gets a 400 `invalid_grant`. Paste a good one with `--wait 5s`, and have
     the issuer accept it after 7 s.
   - Right: the complaint and `status` say "the issuer hasn't answered yet". The only rejection was
     of the token that has just been replaced.
   - Seen: "mail has no new token yet: the issuer rejected the token that it was shown", and `status`
     says `failing` with the same words. Two seconds later `mail` is `ok`, with that token.

### Gaps for the owner to decide
I saw each of these. They look deliberate, or no rule covers them, but each could hurt a user.
- **A description can put secrets in the log and in `status`** (the first question in NOTES.md). It
  showed a live renewal token less its last character, a token that was spent before a restart, and
  the user code without its dash, which is how RFC 8628 suggests that an issuer compare it.
- **A spent single-use token is sent again if it's pasted to a reusable account.** `mail` spent R0,
  and `sign-in chat` sent R0 to the same issuer, though the vault remembered it. An issuer that
  detects reuse may then revoke `mail`'s sign-in.
- **A mistyped paste can stop a working reusable account.** If the issuer answers it with a 422 or a
  500, it's retried for good, the earlier token is never used, and the access token runs out.
- **A paste that brings an access token and no `refresh_token` costs a single-use account both
  tokens.** It was working before, and is `needs-sign-in` after.
- **One 503 with no Retry-After costs a single-use account its sign-in.** So does a 429 whose body
  breaks off, and a 400 with a description of 20 MB, which is an exception to rule 13.
- **A deleted vault isn't noticed** while a reusable account's token stays the same. `status` says
  `ok`, and after a restart "nobody has signed in yet".
- **A token file that's emptied while the keeper runs stays empty** until its next renewal, and
  `status` says `ok`. Only a deleted one is put back.
- **`replace` with a space after the refused token** prints that same token, and exits with 0.

### What's called proved
In a scratch copy I planted four slips together, and all 205 claims were still proved: an account is
reusable by default; `get` judges expiry by a time an hour ago; a poll's wait is counted from an
hour ago; and a rejection never reaches the vault. I didn't run the tests on that copy. README.md
now says that reading the config and joining the proved parts together are only tested.

## 2027-01-07, at 0efa2ae (a second review)
The code is the same as above, so those findings stand, and I looked elsewhere. I ran the built
program against a scripted issuer on the loopback address, over http and https.

These worked: issuer URLs with a query or a trailing slash; long and odd folder names; broken
configs, which never showed a secret; proxy variables, `nohup` and closed standard streams; a failed
lookup, a dropped or stalled TLS handshake, and a killed TLS helper; a stop that signals the helper
too; a keeper frozen for over 30 s during a renewal; a paste during a poll or another paste's
request; a chain of 1,000 accounts; 10,000 children; 1,500 single-use accounts due at once with
1,024 open files; and 30,000 `status` requests, with no growth in memory. I didn't try another user
or a step of the real clock either.

### Bugs, worst first
1. **A token runs out while it queues behind children whose own tokens are good for an hour.**
   - Input: `chat`, `mail` and 500 children of `mail` have one issuer URL, which answers each
     request in 1 s. `chat`'s tokens last 60 s, and the others' an hour. Let them all get tokens,
     and run `replace mail` 40 s after `chat`'s sign-in.
   - Right: `chat` is renewed between 45 and 60 s. Rule 6 says that a token is renewed before it
     runs out while the issuer works. The limit of 16 calls left room for 240 in that time, and no
     child was near its expiry.
   - Seen: the children went first, and `chat`'s request was sent at 73 s. For 14 s its file had an
     expired token, and `get chat --wait 1s` exited with 1, "it's waiting for its turn".
2. **A damaged or deleted parent's file silently ends the sharing of its child's file.**
   - Input: share tokens/inbox.json as README.md says, with a group and mode 640. Stop the keeper,
     cut its parent's tokens/mail.json short or delete it, and start the keeper.
   - Right: inbox.json keeps its group and mode. Nobody touched it, README.md says that renewals
     keep them, and NOTES.md that a damaged file "only costs a renewal".
   - Seen: inbox.json has mode 600 and the keeper's own group, which shuts out the service that
     reads it until someone shares it again. `status` says `ok`, and the log just "renewed".
3. **A reply that breaks off ends a sign-in, if it had no Content-Length.**
   - Input: during `sign-in mail --device`, answer one poll with a 400, `Connection: close` and no
     length, and close the connection after `{"error":"authorization_pen`. Approve the next poll.
   - Right: it polls again, and exits with 0, as it does if the same reply has a length. NOTES.md
     says that "a poll's reply that broke off counts as no answer".
   - Seen: it exits with 1, "the issuer answered 400", and the code is dropped. Likewise a reusable
     account's pasted token gives way to the earlier one after a 200 that stops at
     `{"access_token":"ab`. With a length it's tried again and works, as NOTES.md says of such
     doubt.
4. **A child that's waiting for its parent is called `failing`, for the wrong reason.**
   - Input: tokens last 6 s. Answer `inbox`'s exchanges with a 429 and `mail`'s renewals with a 401
     `invalid_client`. Run `replace inbox`, and let `mail`'s token run out.
   - Right: `inbox` is `waiting`, and `get inbox` points to its parent. README.md says that
     `failing` means "it's being retried", and `waiting` "for an ancestor".
   - Seen: no more requests are made for `inbox`, but it stays `failing`. `get inbox --wait 20s`
     ends with "the issuer answered 429", from 27 s before, and doesn't mention its parent.

### Gaps for the owner to decide
I saw each of these. They look deliberate, or no rule covers them, but each could hurt a user.
- **A child goes on giving the last person's token after a new sign-in.** `mail` went from Alice to
  Bob, whose exchange got a 403. `get inbox` gave the token made from Alice's, and exited with 0.
- **A changed issuer is sent the old one's access token.** With both accounts moved to another
  issuer, the parent's renewal token was held back, but its live access token went there in the
  child's exchange. `get` on the parent also gave that token, and exited with 0.
- **A mistyped `client_id` destroys a renewal token**, even a reusable one, if the issuer answers
  `invalid_grant`. Mending the config doesn't bring it back.
- **Deleting files in keys/state lets a second keeper start beside the first.** Without the lock and
  the socket, both sent the same single-use token. Without the folder, the first went on renewing
  the old sign-in after a new one. A deleted socket isn't put back, and the commands then ask "Is it
  running?", which invites this.
- **A revoked token is only recognized by one or two error codes.** A child's 401 `invalid_token`
  never has its parent renewed, so `replace inbox` keeps failing while `mail` is `ok`. A dead
  renewal token that gets a 400 `invalid_request` is retried for good, and `status` exits with 0.
- **`sign-in` can report a good token as rejected.** GOOD got a 429, and a second paste was
  rejected. Both commands said "was rejected", and then GOOD worked. A stop during a paste's request
  also exits with 1, though the token is saved and works.
- **Callers that wait for one account can shut out the rest.** With 1,024 open files and 600
  `replace`s waiting out a Retry-After, `status` and a healthy account's `get --wait 2s` timed out.
- **Some requests to wait are forgotten.** A restart renews at once in spite of `Retry-After: 600`,
  and a second `--device` asks for a code at once. A `slow_down` with `"interval": 30` was followed
  by a poll after 6 s.
