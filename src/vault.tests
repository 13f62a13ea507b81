import system { FakeDisk }
import ./helpers { access, account }

with Fs, Disk, FileInfo, FileControl = FakeDisk.new()

fn named(name: Str, is_single_use: Bool) -> Account {
  account(name, if is_single_use { :single_use } else { :reusable })
}

fn signed_in(is_single_use: Bool) -> Vault {
  var vault = Vault.empty()
  expect vault.sign_in(named("mail", is_single_use), "r1")
  vault
}

fn after_renewal(is_single_use: Bool, outcome: Outcome) -> Credential {
  var vault = signed_in(is_single_use)
  expect vault.check_out(named("mail", is_single_use)) == "r1"
  _ = vault.settle("mail", "r1", outcome)
  vault.credential("mail")
}

test "a single-use token can only be checked out once" {
  var vault = signed_in(true)
  expect vault.check_out(named("mail", true)) == "r1"
  expect vault.check_out(named("mail", true)) is none
}

test "both kinds of token are replaced, rejected or left unused in the same way" {
  is_single_use = each(true, false)
  expect after_renewal(is_single_use, :issued(access("a", 0, 9), "r2")) == :held("r2")
  expect after_renewal(is_single_use, :unusable("r2")) == :held("r2")
  expect after_renewal(is_single_use, :not_done("busy", 0s)) == :held("r1")
  expect after_renewal(is_single_use, :token_dead) == :missing(:rejected)
}

test "only a reusable token outlasts a renewal that may have consumed it" {
  outcome: Outcome = each(:issued(access("a", 0, 9), none), :unusable(none), :unknown("lost"))
  expect after_renewal(true, outcome) == :missing(:unconfirmed)
  expect after_renewal(false, outcome) == :held("r1")
}

test "nobody can sign in with a single-use token twice" {
  var vault = signed_in(true)

  // It hasn't been sent yet, so this changes nothing.
  expect vault.sign_in(named("mail", true), "r1")
  expect not vault.sign_in(named("other", true), "r1")

  _ = vault.check_out(named("mail", true))
  _ = vault.settle("mail", "r1", :unusable("r2"))
  expect not vault.sign_in(named("mail", true), "r1") and vault.credential("mail") == :held("r2")
}

test "a sign-in is remembered, even if its token was already held or was taken to be reusable" {
  var vault = signed_in(false)
  token = each("r1", "r2")
  _ = vault.settle("mail", "r1", :unusable(token))
  if token == "r2" { expect vault.sign_in(named("mail", true), token) }

  _ = vault.check_out(named("mail", true))
  _ = vault.settle("mail", token, :unusable("r3"))
  expect not vault.sign_in(named("mail", true), token) and vault.credential("mail") == :held("r3")
}

test "a single-use account can't be given the token that another account holds" {
  var vault = signed_in(true)
  _ = vault.check_out(named("mail", true))
  _ = vault.settle("mail", "r1", :unusable("r2"))
  expect not vault.sign_in(named("other", true), "r2") and vault.credential("mail") == :held("r2")
}

test "an account's last 32 tokens are remembered, however often each was tried" {
  var vault = signed_in(true)
  for number in 1..=100 {
    for outcome in [Outcome.not_done("down", 0s), :unusable("r{number + 1}")] {
      expect vault.check_out(named("mail", true)) == "r{number}"
      _ = vault.settle("mail", "r{number}", outcome)
    }
  }

  expect vault.checked_out["mail"].size == 32
  expect not vault.sign_in(named("mail", true), "r{each(1, 69, 100)}")
}

test "a vault from before those were remembered can still be read" {
  io.save("vault.json", `{"credentials":{"mail":{"held":"r1"}},"sign_ins":["00"]}`)
  expect load("vault.json").credential("mail") == :held("r1")
}

test "a vault from when there was room for one earlier token opens with both" {
  io.save(
    "vault.json",
    `{"credentials":{"mail":{"held":"new"}},"origins":{"mail":"https://issuer.example:443"},`
      + `"earlier":{"mail":{"credential":{"held":"r1"},"origin":"https://issuer.example:443"}},`
      + `"sign_ins":[],"checked_out":{}}`,
  )

  var vault = load("vault.json")
  vault.resume([named("mail", true)])
  expect vault.check_out(named("mail", true)) == "new" and vault.settle("mail", "new", :token_dead)
  expect vault.check_out(named("mail", true)) == "r1"
}

test "a token in an older vault belongs to the issuer that its account is next started with" {
  var vault = decode(`{"credentials":{"mail":{"held":"r1"}}}`)
  moved = account("mail", :single_use, "https://other.example/token")
  vault.resume([])
  vault.resume([named("mail", true)])
  vault.resume([moved])
  expect vault.credential_for(moved) == :missing(:issuer_changed) and vault.check_out(moved) is none
  expect vault.check_out(named("mail", true)) == "r1"
}

// The account had "r1", and a person signs in with "new", whose renewals end in these ways.
fn after_sign_in(is_single_use: Bool, outcomes: [Outcome]) -> Credential {
  var vault = signed_in(is_single_use)
  expect vault.sign_in(named("mail", is_single_use), "new")
  for outcome in outcomes {
    sent = vault.check_out(named("mail", is_single_use)) else panic("there's no token to send")
    expect sent != "r1"
    _ = vault.settle("mail", sent, outcome)
  }

  vault.credential("mail")
}

test "the earlier token is kept until the issuer gives a token for the new one" {
  is_single_use = each(true, false)
  expect after_sign_in(is_single_use, [:not_done("down", 0s), :token_dead]) == :held("r1")
  success: Outcome = each(:issued(access("a", 0, 9), "r2"), :unusable("r2"))
  expect after_sign_in(is_single_use, [success, :token_dead]) == :missing(:rejected)
}

expect after_sign_in(true, [:issued(access("a", 0, 9), none)]) == :missing(:unconfirmed)

test "a success with neither token undoes any sign-in" {
  expect after_sign_in(each(true, false), [:unusable(none)]) == :held("r1")
}

test "other doubt only undoes a sign-in whose token is single-use" {
  doubt = Outcome.unknown("lost")
  expect after_sign_in(true, [doubt]) == :held("r1")
  expect after_sign_in(false, [doubt]) == :held("new")
  expect after_sign_in(false, [doubt, :token_dead]) == :held("r1")
}

test "only its own account can sign in with an earlier token, which is then sent just once" {
  var vault = signed_in(true)
  _ = vault.settle("mail", "r1", :unusable("r2"))
  expect vault.sign_in(named("mail", true), "typo")
    and not vault.sign_in(named("other", true), "r2")
  expect vault.sign_in(named("mail", true), "r2") and vault.check_out(named("mail", true)) == "r2"
  expect vault.settle("mail", "r2", :unknown("lost")) and not encode(vault).contains("r2")
  expect vault.credential("mail") == :held("typo") and not vault.stack("mail").is_on_trial()
}

test "a token that's tried at a new issuer goes back to the old one, unless it may be spent" {
  var vault = signed_in(true)
  moved = account("mail", :single_use, "https://other.example/token")
  expect vault.sign_in(moved, "r1") and vault.check_out(moved) == "r1"
  expect not encode(vault).contains("r1")

  outcome: Outcome? = each(:token_dead, :unknown("lost"), none)
  if outcome is some(ending) { expect vault.settle("mail", "r1", ending) }
  vault.resume([named("mail", true)])
  expect vault.credential_for(named("mail", true))
    == if outcome is some(:token_dead) { :held("r1") } else { :missing(:unconfirmed) }
}

test "a start only undoes an untried sign-in if its config fits just the earlier one's issuer" {
  kind: config.Kind = each(:single_use, :reusable)
  homes = [
    account("mail", kind),
    account("mail", kind, "https://other.example"),
    account("mail", kind, "https://third.example"),
  ]

  (pasted_at, started_at) = (each(0, 1), each(0..3))
  var vault = signed_in(kind is :single_use)
  expect vault.sign_in(homes[pasted_at], "new")
  before = copy vault
  vault.resume([homes[started_at]])
  if pasted_at == 1 and started_at == 0 {
    expect vault.credential_for(homes[0]) == :held("r1") and not vault.stack("mail").is_on_trial()
  } else {
    expect vault == before
  }
}

test "a reusable token can be given again" {
  var vault = signed_in(false)
  expect vault.sign_in(named("mail", false), "r2") and vault.sign_in(named("mail", false), "r1")
  expect vault.credential("mail") == :held("r1")
}

test "a spent token isn't left in what's saved" {
  var vault = signed_in(true)
  _ = vault.check_out(named("mail", true))
  expect not encode(vault).contains("r1")
}

// `mail`'s first token has been pasted again, and is in flight. Nobody has signed in to `post`, and
// `gone` left the config before tokens had origins.
test "the file has the form that earlier releases read and write" {
  mail = named("mail", true)
  var vault = decode(`{"credentials":{"gone":{"held":"g"}}}`)
  vault.resume([mail, named("post", true)])
  expect ["r1", "new", "r1"].all(token => vault.sign_in(mail, token))
  expect vault.check_out(mail) == "r1"
  var file = VaultFile.at("vault.json")
  file.save(vault)

  expect io.read_text("vault.json")
    == (
      `{"credentials":{"gone":{"held":"g"},"mail":{"missing":"unconfirmed"}},`
        + `"origins":{"mail":HOME,"post":HOME},`
        + `"earlier":{"mail":{"stet_version":2,"fallbacks":[`
        + `{"credential":{"missing":"unconfirmed"},"origin":HOME},`
        + `{"credential":{"held":"new"},"origin":HOME}]}},`
        + `"sign_ins":["R1","NEW"],"checked_out":{"mail":["R1"]}}`
    )
      .replace("HOME", `"https://issuer.example:443"`)
      .replace("R1", hash_of("r1"))
      .replace("NEW", hash_of("new"))
  expect load("vault.json") == vault
}

test "a vault reads back as it was saved" (vault: Vault) {
  var file = VaultFile.at("vault.json")
  file.save(vault)
  expect load("vault.json") == vault
}

test "a missing file is an empty vault, but a damaged one is an error" {
  expect load("vault.json") == Vault.empty()
  io.save("vault.json", `{"credentials": `)
  expect load("vault.json") fails _
}

// A person may sign in with any token that has existed, and each is known by its number.
type Holder = mail | post
type Ending = replaced | lost | not_sent | rejected
type Step = new_sign_in | old_sign_in(u8) | start | end(Ending) | restart | crash(is_moved: Bool)
type Steps = List<(Holder, Step)> where it.size <= 60

fn holders_at(issuer: Url) -> List<Account> {
  Holder.all.map(holder => account(holder.name, :single_use, issuer))
}

test "whatever people sign in with, no single-use token is sent twice" (steps: Steps) {
  var vault = Vault.empty(), count = 0, sent = Set<Text>(), in_flight = Map<Text, Text>()
  for holder in Holder.all {
    _ = vault.settle(holder.name, "first", :unusable("{count}"))
    count += 1
  }

  var accounts = holders_at("https://issuer.example")
  vault.resume(accounts)
  for (holder, step) in steps {
    name = holder.name
    settings = accounts[Int(holder)]
    match step {
      :new_sign_in if not in_flight.has(name) => {
        expect vault.sign_in(settings, "{count}")
        count += 1
      }
      :old_sign_in(pick) if not in_flight.has(name) => {
        _ = vault.sign_in(settings, "{Int(pick) % count}")
      }
      :new_sign_in | :old_sign_in(_) => {}
      :start => {
        token = vault.check_out(settings) else continue
        expect sent.add(token)
        in_flight[name] = token
      }
      :end(ending) => {
        token = in_flight.swap_remove(name) else continue
        match ending {
          :replaced => {
            _ = vault.settle(name, token, :unusable("{count}"))
            count += 1
          }
          :lost => _ = vault.settle(name, token, :unknown("lost"))
          :not_sent | :rejected => {
            outcome: Outcome = if ending is :rejected { :token_dead } else { :not_done("down", 0s) }
            _ = vault.settle(name, token, outcome)
            sent.swap_remove(token)
          }
        }
      }
      :restart => vault = decode(encode(vault))
      :crash(is_moved) => {
        in_flight = Map()
        accounts =
          holders_at(if is_moved { "https://other.example" } else { "https://issuer.example" })
        vault.resume(accounts)
      }
    }
  }
}

// A token is known by its number, and `repeat` pastes any that has existed.
type Fate = works | busy | dead | trial_failed | empty_reply | no_reply | killed
type Event = paste | repeat(u8) | renewal(Fate) | restart(is_moved: Bool)
type Events = List<Event> where it.size <= 40

// The rule: a paste keeps all of the account's tokens. One that works replaces them all, and one
// that fails gives way to the one before. A start goes back to the newest token for its issuer.
// `had` is each token with the issuer that it's for, oldest first.
test "an account keeps each token until it fails or a newer one works" (
  is_single_use: Bool,
  events: Events,
) {
  kind: config.Kind = if is_single_use { :single_use } else { :reusable }
  homes = [account("mail", kind), account("mail", kind, "https://other.example")]
  var vault = Vault.empty(), had = List<(Text, Int)>(), home = 0, count = 0
  var pasted = Set<Text>(), sent_lately = List<Text>()
  for event in [Event.paste] + events {
    match event {
      :paste | :repeat(_) => {
        token = if event is :repeat(pick) { "{Int(pick) % count}" } else { "{count}" }
        if event is :paste { count += 1 }
        is_known = not pasted.add(token) or sent_lately.has(token)
        is_allowed = not is_known or not is_single_use or had.any(kept => kept.0 == token)
        expect vault.sign_in(homes[home], token) == is_allowed
        if is_allowed and had.last() != (token, home) { had.push((token, home)) }
      }
      :renewal(fate) => {
        sent = vault.check_out(homes[home]) else continue
        _ = sent_lately.push_unique(sent)
        if sent_lately.size > 32 { _ = sent_lately.remove(0) }
        match fate {
          :works => _ = vault.settle("mail", sent, :issued(access("a", 0, 9), "{count}"))
          :busy => _ = vault.settle("mail", sent, :not_done("busy", 0s))
          :dead => _ = vault.settle("mail", sent, :token_dead)
          :trial_failed => _ = vault.settle("mail", sent, :trial_failed)
          :empty_reply => _ = vault.settle("mail", sent, :unusable(none))
          :no_reply => _ = vault.settle("mail", sent, :unknown("lost"))
          :killed => {
            vault = decode(encode(vault))
            vault.resume([homes[home]])
          }
        }

        match fate {
          :works => {
            had = [("{count}", home)]
            count += 1
          }
          :dead => had.retain(kept => kept != (sent, home))
          :trial_failed => _ = had.pop()
          :empty_reply | :no_reply | :killed if is_single_use => had.retain(kept => kept.0 != sent)
          :empty_reply if had.size > 1 => _ = had.pop()
          else => {}
        }
      }
      :restart(is_moved) => {
        home = if is_moved { 1 } else { 0 }
        vault.resume([homes[home]])
        if had.find_last_where(kept => kept.1 == home) is some(newest) { had.truncate(newest + 1) }
      }
    }

    for number in 0..count {
      expect vault.holds("mail", "{number}") == had.any(kept => kept.0 == "{number}")
    }

    if had.filter(kept => kept.1 == home).last() is some(newest) {
      expect vault.credential_for(homes[home]) == :held(newest.0)
    } else {
      expect vault.credential_for(homes[home]) is :missing(_)
    }
  }
}
