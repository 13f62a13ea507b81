# Notes

## Open questions about the spec
- **Which protocol does the issuer speak?** The spec only says HTTP. The keeper speaks OAuth 2: a
  refresh (RFC 6749) for an account that a person signs in to, and a token exchange (RFC 8693) for a
  child.
- **What if nobody knows whether a single-use token was consumed,** as after a lost reply, a 500 or
  a crash in the middle of a renewal? The keeper never sends it again, and asks for a sign-in. A
  second try might work, but many issuers take it for theft and revoke the tokens still in use.

## Rules that must always hold
1. An account never has two renewals in flight, however many programs ask at once.
2. A single-use renewal token that may have been consumed is never sent again, even after a crash.
3. A replacement renewal token is saved before its access token is published.
4. A program that reads a token's file always sees a whole file.
5. A child's reported expiry is never later than its parent's.
6. While the issuer works, a token is renewed before it runs out. If that takes a person, the keeper
   says so.
7. No token or client secret appears in the log or in a status report.
