import ./config { Account, Kind }
import ./tokens { Access }

pub fn at(seconds: Int) -> Moment { Moment.from_seconds(seconds) }

pub fn access(token: Str, from: Int, until: Int) -> Access {
  Access { access_token: token, obtained_at: at(from), expires_at: at(until) }
}

pub fn account(name: Str, kind: Kind) -> Account {
  Account { name, kind, issuer: "https://issuer.example/token" }
}
