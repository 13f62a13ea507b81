import ./helpers { access, account, at }

test "an issuer's accounts take turns, and don't hold up another issuer's" {
  var accounts = List.filled_by(20, i => account("a{i}", :reusable)), saved = Vault.empty()
  accounts.push(account("other", :reusable, "https://other.example"))
  for each_account in accounts { _ = saved.sign_in(each_account, "r") }
  var keeper = Keeper.new(accounts, saved, List.filled(21, none))

  var jobs = keeper.start_due(at(0))
  expect jobs.size == 17 and jobs[16].account == 20 and keeper.start_due(at(1)).is_empty()
  keeper.finish(jobs.remove(0), :unknown("lost"), at(1), "")
  expect keeper.only_job(9).account == 16
}

// An account at 100 s, when its token may be new, due or gone. `has_failed` is waiting for a retry.
type Second = Int where 0 <= it <= 100
data Queuer { from: Second, left: Second?, is_refused: Bool, has_failed: Bool, is_elsewhere: Bool }
type Queue = List<Queuer> where it.size <= 24
type Crowd = Int where 0 <= it <= 20

fn Queuer.time_left_if_due(self) -> Int? {
  left = try @left
  if left > 0 and 100 - @from >= 3 * left { left } else { none }
}

test "a live token that's due only loses a turn to one that ends no later" (
  queue: Queue,
  crowd: Crowd,
  rush: Crowd,
) {
  tokenless = Queuer {
    from: 0,
    left: none,
    is_refused: false,
    has_failed: false,
    is_elsewhere: false,
  }

  hurried = List.filled_by(rush, index => Queuer { ..tokenless, left: 1 + index * 7 % 30 })
  all = List.filled(crowd, tokenless) + queue + hurried
  accounts = List.filled_by(all.size, index => {
    account(
      "a{index}",
      :reusable,
      if all[index].is_elsewhere { "https://b.example" } else { "https://a.example" },
    )
  })

  var saved = Vault.empty()
  for each_account in accounts { _ = saved.sign_in(each_account, "r") }
  found = all.map(one => one.left.map(left => access("t", one.from, 100 + left)))
  var keeper = Keeper.new(accounts, saved, found)
  for index, one in all {
    if one.has_failed {
      job = keeper.start(index) else panic("it has a token")
      keeper.finish(job, :not_done("busy", 0s), at(100), "")
    }

    if one.is_refused { _ = keeper.refuse(index, "t") }
  }

  started = keeper.start_due(at(100)).map(job => job.account)
  for index, one in all {
    rivals =
      started.map(other => all[other]).filter(other => other.is_elsewhere == one.is_elsewhere)
    expect rivals.size <= 16 and not rivals.any(other => other.has_failed)
    if one.time_left_if_due() is some(left) and not one.has_failed and not started.has(index) {
      expect rivals.size == 16
      expect rivals.all(other => other.time_left_if_due() is some(sooner) and sooner <= left)
    }
  }
}
