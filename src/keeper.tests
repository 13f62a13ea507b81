import ./helpers { access, account, at }

// The parent's token lasts until 1000. Its child has none yet.
fn family() -> Keeper {
  var saved = Vault.empty()
  _ = saved.sign_in(account("parent", :single_use), "r1")
  accounts = [account("parent", :single_use), account("child", :child(0))]
  Keeper.new(accounts, saved, [access("p1", 0, 1000), none])
}

fn Keeper.only_job(edit self, time: Int) -> Job {
  var jobs = @start_due(at(time))
  expect jobs.size == 1
  jobs.remove(0)
}

fn Keeper.issue(edit self, take job: Job, token: Str, from: Int, until: Int) {
  @finish(job, :issued(access(token, from, until), "after {token}"), at(from), "")
}

test "a child that ends with its parent is renewed right after the parent" {
  var keeper = family()
  keeper.issue(keeper.only_job(0), "c1", 0, 5000)
  expect keeper.tokens.held[1] == access("c1", 0, 1000)
  expect keeper.next_wake(at(1)) == at(750) and keeper.start_due(at(749)).is_empty()

  parent = keeper.only_job(750)
  expect parent.secret == "r1" and keeper.start_due(at(751)).is_empty()
  keeper.issue(parent, "p2", 750, 1750)
  child = keeper.only_job(752)
  expect child.account == 1 and child.secret == "p2" and child.expiry_limit == at(1750)
}

test "a child with a shorter life is renewed by itself" {
  var keeper = family()
  keeper.issue(keeper.only_job(0), "c1", 0, 100)
  expect keeper.next_wake(at(1)) == at(75) and keeper.only_job(75).secret == "p1"
}

test "a child that was in flight during its parent's renewal ends with both tokens, and is redone" {
  var keeper = family()
  child = keeper.only_job(749)
  parent_expiry = each(800, 1750)
  keeper.issue(keeper.only_job(750), "p2", 750, parent_expiry)
  keeper.issue(child, "c1", 751, 5000)
  expect keeper.tokens.held[1]?.expires_at == at(min(parent_expiry, 1000))
  expect keeper.only_job(752).secret == "p2"
}

test "an expired parent's token isn't used" {
  var keeper = family()
  expect keeper.only_job(1000).account == 0
}

test "a rejected child has its parent renewed, but only once" {
  var keeper = family()
  keeper.finish(keeper.only_job(0), :token_dead, at(0), "")
  keeper.issue(keeper.only_job(0), "p2", 0, 1000)
  keeper.finish(keeper.only_job(1), :token_dead, at(1), "")
  expect keeper.only_job(3).account == 1
}

test "a token is renewed if the clock is set back to before it was obtained" {
  var keeper = family()
  keeper.issue(keeper.only_job(500), "c1", 500, 5000)
  expect keeper.only_job(400).account == 1
}

test "a busy issuer's own delay is kept, even if a program refuses the token meanwhile" {
  var keeper = family()
  keeper.finish(keeper.only_job(1000), :not_done("busy", 5m), at(1000), "")
  expect keeper.refuse(0, "p1")
  expect keeper.next_wake(at(1000)) == at(1300) and keeper.start_due(at(1299)).is_empty()
  expect keeper.only_job(1300).secret == "r1"
}

test "a child that has had a token since can have its parent renewed again" {
  var keeper = family()
  keeper.finish(keeper.only_job(0), :token_dead, at(0), "")
  keeper.issue(keeper.only_job(0), "p2", 0, 1000)
  keeper.issue(keeper.only_job(1), "c1", 1, 100)

  keeper.finish(keeper.only_job(80), :token_dead, at(80), "")
  expect keeper.only_job(80).account == 0
}

test "the rejection of a parent's old token says nothing about its new one" {
  var keeper = family()
  child = keeper.only_job(749)
  keeper.issue(keeper.only_job(750), "p2", 750, 1750)
  keeper.finish(child, :token_dead, at(751), "")

  retry = keeper.only_job(752)
  expect retry.account == 1 and retry.secret == "p2"

  // Nor has it used up the one renewal that the child may ask for.
  keeper.finish(retry, :token_dead, at(752), "")
  expect keeper.only_job(752).account == 0
}

test "a sign-in doesn't hurry a healthy child, or another family's retries" {
  var saved = Vault.empty()
  _ = saved.sign_in(account("other", :reusable), "r")
  accounts = [
    account("parent", :single_use),
    account("child", :child(0)),
    account("other", :reusable),
  ]
  var keeper = Keeper.new(accounts, saved, [access("p1", 0, 1000), none, access("o1", 0, 100)])
  keeper.issue(keeper.only_job(0), "c1", 0, 1000)
  keeper.finish(keeper.only_job(80), :not_done("busy", 5m), at(80), "")

  expect keeper.sign_in(0, "typed") is :accepted
  expect keeper.only_job(81).secret == "typed"
}

test "only a single-use account refuses a token that it was given before" {
  accounts = [account("once", :single_use), account("again", :reusable)]
  var keeper = Keeper.new(accounts, Vault.empty(), [none, none])
  expect ["a", "b", "e"].all(token => keeper.sign_in(0, token) is :accepted)
  keeper.finish(keeper.only_job(0), :token_dead, at(0), "")
  expect keeper.sign_in(0, "e") is :repeated
  expect ["b", "a"].all(token => keeper.sign_in(0, token) is :accepted)  // They're still held.
  expect ["c", "d", "f", "d", "c"].all(token => keeper.sign_in(1, token) is :accepted)
}

// A parent, its two children and a grandchild.
type Member = Int where 0 <= it < 4
type Life = Int where 40 <= it <= 400
type Latency = Int where 0 <= it <= 2
data Answer { life: Life, latency: Latency }
type Answers = List<Answer> where 1 <= it.size <= 8
data Call { job: Job, access: Access, ends_at: Moment }

// The keeper is only run when it asked to be woken, a reply arrives or a program refuses a token.
test "while the issuer works, no token runs out" (answers: Answers, refusals: List<(u8, Member)>) {
  var saved = Vault.empty()
  _ = saved.sign_in(account("a", :single_use), "r1")
  accounts = [
    account("a", :single_use),
    account("b", :child(0)),
    account("c", :child(1)),
    account("d", :child(0)),
  ]
  var keeper = Keeper.new(accounts, saved, List.filled(4, access("first", 0, 40)))
  var now = at(0), calls = List<Call>(), count = 0
  while now < at(1000) {
    for member in 0..4 {
      token = keeper.tokens.valid_token(member, now)
      expect token is not none
      if refusals.any(((second, refuser)) => at(second) == now and refuser == member) {
        _ = keeper.refuse(member, copy token else "")
      }
    }

    while calls.find_where(call => call.ends_at <= now) is some(index) {
      Call { job, access: issued, .. } = take calls.remove(index)
      keeper.finish(job, :issued(issued, "after {issued.access_token}"), now, "")
    }

    for job in take keeper.start_due(now) {
      answer = answers[count % answers.size]
      count += 1
      issued = Access {
        access_token: "t{count}",
        obtained_at: now,
        expires_at: now + 1s * answer.life,
      }

      calls.push(Call { job, access: issued, ends_at: now + 1s * answer.latency })
    }

    var events = calls.map(call => call.ends_at)
    events.append(refusals.map(((second, _)) => at(second)).filter(time => time > now))
    if keeper.next_wake(now) is some(wake) { events.push(wake) }
    now = events.min() else panic("the keeper would never wake")
  }
}
