import web
import ./config { Account, Kind }
import ./issuer { Code, DeviceCode, Interval }
import ./tokens { Access }

pub fn at(seconds: Int) -> Moment { Moment.from_seconds(seconds) }

pub fn access(token: Str, from: Int, until: Int) -> Access {
  Access { access_token: token, obtained_at: at(from), expires_at: at(until) }
}

pub fn account(name: Str, kind: Kind, issuer: Url = "https://issuer.example/token") -> Account {
  site = web.site(issuer) catch e { panic("{e}") }
  Account { name, kind, issuer, site, origin: config.origin_of(site) else panic("it has a host") }
}

pub fn code(interval: Interval, until: Int) -> Code {
  Code {
    device_code: DeviceCode("D"),
    prompt: "open V and enter U",
    expires_at: at(until),
    interval,
  }
}
