import ./helpers { access, account, at, code }

fn with_device(name: Str) -> Account {
  plain = account(name, :single_use)
  Account { ..plain, device_site: plain.site }
}

// Each code comes at 0, with an interval of 2 s.
fn Keeper.get_codes(edit self, accounts: [Size]) {
  for index in accounts { expect @join_device_sign_in(index, at(0)) is not none }
  for request in take @start_code_requests() {
    @finish_code_request(request, :given(code(2s, 600)), at(0), "")
  }
}

// `mail` has A1 and R1, and a code. Its child has a token too.
fn signing_in() -> Keeper {
  var saved = Vault.empty()
  _ = saved.sign_in(with_device("mail"), "R1")
  accounts = [with_device("mail"), account("inbox", :child(0))]
  var keeper = Keeper.new(accounts, saved, [access("A1", 0, 1000), none])
  keeper.issue(keeper.only_job(0), "C1", 0, 1000)
  keeper.get_codes([0])
  keeper
}

fn Keeper.only_poll(edit self, time: Int) -> Poll {
  var polls = @start_polls(at(time))
  expect polls.size == 1
  polls.remove(0)
}

const approval = PollOutcome.approved("S1", access("B1", 5, 2000))

test "only an account with a device_url has a code" {
  var keeper = signing_in()
  expect keeper.join_device_sign_in(1, at(0)) is none and keeper.next_wake(at(0)) == at(2)
}

test "a renewal that's due goes before a poll, and neither starts during the other" {
  var keeper = signing_in()
  expect keeper.refuse(0, "A1") and keeper.start_polls(at(2)).is_empty()
  renewal = keeper.only_job(2)
  expect keeper.start_polls(at(3)).is_empty()
  keeper.issue(renewal, "A2", 3, 1000)
  keeper.issue(keeper.only_job(4), "C2", 4, 1000)

  poll = keeper.only_poll(4)
  expect keeper.refuse(0, "A2") and keeper.start_due(at(5)).is_empty()
  keeper.finish_poll(poll, :not_yet(:pending, 0s), at(5), "")
  expect keeper.only_job(5).secret == "after A2"
}

test "an approval does for a renewal that was wanted, and replaces every token" {
  var keeper = signing_in()
  poll = keeper.only_poll(2)
  expect keeper.refuse(0, "A1")
  keeper.finish_poll(poll, approval, at(5), "")
  expect keeper.only_job(9).secret == "B1"
  expect keeper.refuse(0, "B1") and keeper.only_job(9).secret == "S1"
}

test "an approval ends the failures of a pasted token and of the descendants" {
  var saved = Vault.empty()
  accounts = [with_device("mail"), account("inbox", :child(0))]
  for token in ["R1", "typo"] { _ = saved.sign_in(accounts[0], token) }
  var keeper = Keeper.new(accounts, saved, [access("A1", 0, 1000), none])
  expect keeper.refuse(0, "A1")
  for job in take keeper.start_due(at(0)) { keeper.finish(job, :not_done("busy", 5m), at(0), "") }

  keeper.get_codes([0])
  keeper.finish_poll(keeper.only_poll(2), approval, at(5), "")
  expect keeper.problem_of(0) is none and keeper.only_job(5).secret == "B1"
  expect keeper.refuse(0, "B1")
  keeper.finish(keeper.only_job(6), :token_dead, at(6), "")
  expect keeper.lack(0) == :rejected and keeper.sign_in(0, "S1") is :repeated
}

test "a renewal token that comes alone is tried, or refused, as a pasted one is" {
  var keeper = signing_in()
  keeper.finish_poll(keeper.only_poll(2), :approved("S1", none), at(2), "")
  trial = keeper.only_job(2)
  expect trial.secret == "S1" and trial.is_on_trial
  keeper.finish(trial, :unknown("lost"), at(2), "")

  keeper.get_codes([0])
  keeper.finish_poll(keeper.only_poll(4), :approved("S1", none), at(4), "")
  expect keeper.devices[0].endings == [:accepted(1, 0), :repeated]
  expect keeper.vault.credential("mail") == :held("R1")
}

test "polls count toward their issuer's calls, and the longest wait goes first" {
  accounts = List.filled_by(18, i => with_device("a{i}"))
  var keeper = Keeper.new(accounts, Vault.empty(), List.filled(18, none))
  keeper.get_codes(List.filled_by(17, i => i))
  var polls = keeper.start_polls(at(2))
  expect polls.size == 16 and keeper.sign_in(17, "r") is :accepted
  expect keeper.start_due(at(2)).is_empty()
  keeper.finish_poll(polls.remove(0), :not_yet(:pending, 0s), at(2), "")
  expect keeper.only_poll(9).account == 16
}
