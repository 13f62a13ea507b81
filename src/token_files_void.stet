// The file of an account that has no token.
//
// A child loses its token at a start if its parent's file is missing or damaged. Its own file can't
// go on showing a later expiry than the parent's, and removing it would lose its group and mode. So
// it's made void: it keeps its old token, with an expiry long ago.
part of token_files

const void_expiry = Moment.epoch()

// The expiry that an account's file has to show. A missing or damaged file counts as a void one.
fn expiry_of(token: Access?) -> Moment { token?.expires_at else void_expiry }

// A missing or damaged file is left as it is.
fn make_void(file: Path) {
  access = read_token(file) else return
  write_token(file, Access { ..access, expires_at: void_expiry })
}

// A real token can end at that very moment too, if the machine's clock is set back far enough. But
// only a void one ends before it was obtained.
fn is_void(access: Access) -> Bool {
  access.expires_at == void_expiry and access.expires_at < access.obtained_at
}

fn read_unless_void(file: Path) -> Access? {
  access = try read_token(file)
  if is_void(access) { none } else { access }
}
