import ./helpers { access, account, at }

const boot = Reading { date: Moment.epoch(), uptime: 0s }

// Each account is due, and has the renewal token "r".
fn with_accounts(names: [Text]) -> State {
  var saved = Vault.empty()
  for name in names { _ = saved.sign_in(account(name, :reusable), "r") }
  accounts = names.map(name => account(name, :reusable))
  State.new(Keeper.new(accounts, saved, List.filled(names.size, none)), boot)
}

test "a call about an unknown account fails, and the keeper carries on" {
  var state = with_accounts(["a"]), larger = with_accounts(["a", "b"])
  var foreign = larger.begin_round(at(0))
  outcome = Outcome.issued(access("t", 0, 9), "r2")

  expect state.finish(
    foreign.jobs.remove(1),
    outcome,
    at(0),
    Remark.empty(),
  ) fails UnknownAccount {}
  expect state.publish(foreign.tokens, [0]) fails UnknownAccount {}
  expect state.publish(copy state.keeper.tokens, [0, 0]) fails UnknownAccount {}
  expect state.demand(1, "t", at(0)) fails UnknownAccount {}
  expect state.sign_in(1, "r2") fails UnknownAccount {}
  expect state.answer(Demand { account: 1 }, at(0)) fails UnknownAccount {}
  expect state.explain(1, at(0)) fails UnknownAccount {}
  expect state.lack(1) fails UnknownAccount {}

  expect not state.has_news() and state.begin_round(at(0)).jobs.map(job => job.secret) == ["r"]
}

test "an account that has to wait for its turn is reported as renewing" {
  var state = with_accounts(List.filled_by(17, i => "a{i}"))
  expect state.begin_round(at(0)).jobs.size == 16
  expect state.report(at(0)).text.lines()[16].words().list()[..3] == ["a16", "renewing", "-"]
  expect state.explain(16, at(0)) == "it's waiting for its turn"
}

// One generation of a family: when its token ends, and whether the issuer will renew it.
data Generation { expiry: u8, is_renewed: Bool }
type Lineage = List<Generation> where 1 <= it.size <= 6

test "without a sign-in, a program gets a token if it can, and is told if it can't" (
  lineage: Lineage,
) {
  accounts = List.filled_by(
    lineage.size,
    i => account("a{i}", if i == 0 { :single_use } else { :child(i - 1) }),
  )
  found = lineage.map(generation => some(access("old", 0, generation.expiry)))
  var state = State.new(Keeper.new(accounts, Vault.empty(), found), boot)
  now = at(100)
  can_serve_all = lineage[0].expiry > 100 and lineage.all(generation => generation.is_renewed)
  loop {
    round = state.begin_round(now)
    state.publish(round.tokens, round.successes)
    is_idle = round.jobs.is_empty()
    for member in 0..lineage.size {
      answer = state.answer(Demand { account: member }, now)
      if can_serve_all { expect answer is not some(:needs_sign_in(_)) }
      if is_idle { expect answer is some(:token(_)) | some(:needs_sign_in(0)) }
    }

    if is_idle { return }
    for job in take round.jobs {
      is_renewed = lineage[job.account].is_renewed
      _ = state.finish(
        job,
        if is_renewed { :issued(access("new", 100, 999), none) } else { :token_dead },
        now,
        Remark.empty(),
      )
    }
  }
}

test "a sign-in learns how its own token fared, however late it asks" {
  var state = with_accounts(["a"]), trials = List<Trial>()
  for number, outcome in [Outcome.token_dead, :issued(access("t", 0, 99), none), :token_dead] {
    (_, trial) = state.sign_in(0, "typed-{number}") else panic("no renewal is in flight")
    trials.push(trial)
    for job in take state.begin_round(at(0)).jobs {
      _ = state.finish(job, outcome, at(0), Remark.empty())
    }
  }

  round = state.begin_round(at(0))
  state.publish(round.tokens, round.successes)
  expect trials.map(trial => state.answer_trial(trial, at(0)))
    == [:undone(true, ""), :answered(:token("t")), :undone(true, "")]
}
