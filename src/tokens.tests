import ./helpers { access, at }

// A parent, its child, its grandchild, and an account that has nothing to do with them.
fn family() -> Tokens {
  Tokens.new(
    [none, 0, 1, none],
    [access("a", 0, 100), access("b", 0, 500), access("c", 0, 80), access("d", 0, 900)],
  )
}

fn Tokens.expiries(self) -> List<Int?> { @held.map(token => token?.expires_at.seconds()) }

expect access("a", 100, 500).renewal_time() == at(400)
expect family().expiries() == [100, 100, 80, 900]
expect family().ends_with_parent(1) and not family().ends_with_parent(2)
expect Tokens.new([none, 0], [none, access("orphan", 0, 9)]).expiries() == [none, none]

test "a parent's shorter token cuts its descendants short" {
  var tokens = family()
  tokens.put(0, access("a2", 10, 50))
  expect tokens.expiries() == [50, 50, 50, 900]
}

test "a parent's longer token doesn't prolong what came from the old one" {
  var tokens = family()
  tokens.put(0, access("a2", 10, 300))
  expect tokens.expiries() == [300, 100, 80, 900]
  tokens.put(1, access("b2", 10, 999))
  expect tokens.expiries() == [300, 300, 80, 900]
}

test "a token is valid from when it was obtained until it expires" {
  expect family().valid_token(0, at(each(0, 99))) == "a"
  expect family().valid_token(0, at(each(-1, 100))) is none
}
