// Which renewals and polls go first, when more are due than their issuer may be sent at once.
part of keeper

// An issuer that hangs only holds up its own accounts.
const max_in_flight_per_issuer = 16

// `running_out` is the renewal of a live token that's three quarters through its life.
type Urgency = running_out(expires_at: Moment) | can_wait(due_at: Moment)

// A place in the queue for the issuers.
data Turn { account: Size, urgency: Urgency }

// The lowest goes first. That's the tokens that are running out, soonest expiry first, and then
// the others, longest wait first. The config's order settles a tie.
fn Turn.rank(self) -> (Int, Moment, Size) {
  match @urgency {
    :running_out(expires_at) => (1, expires_at, @account)
    :can_wait(due_at) => (2, due_at, @account)
  }
}

// Whether nothing but its issuer's other calls can keep the account from being renewed now.
spec fn Keeper.is_queued(self, account: Int, now: Moment) -> Bool {
  0 <= account < @accounts.size
    and not @is_polling(account)
    and @next_start(account, now) is some(start)
    and start <= now
}

// When the account's token runs out, if it's live and three quarters through its life.
spec fn Keeper.deadline(self, account: Int, now: Moment) -> Moment? {
  some(some(access)) = @tokens.held.get(account) else return none
  if access.is_valid(now) and access.renewal_time() <= now { access.expires_at } else { none }
}

fn Keeper.due_accounts(self, now: Moment) -> List<Size> {
  claim every account in result { account < @accounts.size }

  // A live token that's due only loses a turn to another such, which ends no later.
  claim every loser in 0..@accounts.size {
    if @is_queued(loser, now) and not result.has(loser) and @deadline(loser, now) is some(end) {
      every winner in result {
        @accounts[winner].issuer != @accounts[loser].issuer
          or (@deadline(winner, now) is some(sooner) and sooner <= end)
      }
    }
  }

  var due = List<Turn>()
  for account in 0..@accounts.size {
    invariant every turn in due {
      turn.account < @accounts.size and @turn_of(turn.account, now) == turn
    }

    invariant every other in 0..account {
      if @turn_of(other, now) is some(turn) { due.has(turn) }
    }

    if @turn_of(account, now) is some(turn) { due.push(turn) }
  }

  @take_turns(due).map(turn => turn.account)
}

fn Keeper.turn_of(self, account: Size, now: Moment) -> Turn? {
  require account < @accounts.size
  claim (result is not none) == @is_queued(account, now)
  claim if result is some(turn) {
    turn.account == account
      and @deadline(account, now)
        == if turn.urgency is :running_out(end) { some(end) } else { none }
  }

  start = try @next_start(account, now)
  if start > now or @devices[account].is_poll_in_flight { return none }
  if @tokens.held[account] is some(access) and access.is_running_out(now) {
    Turn { account, urgency: :running_out(access.expires_at) }
  } else {
    Turn { account, urgency: :can_wait(start) }
  }
}

// The first in the queue, as far as their issuers have room for a call.
fn Keeper.take_turns(self, due: [Turn]) -> List<Turn> {
  proved require every turn in due { turn.account < @accounts.size }
  claim every winner in result { due.has(winner) }
  claim every loser in due {
    result.has(loser) or every winner in result {
      @accounts[winner.account].issuer != @accounts[loser.account].issuer
        or winner.rank() <= loser.rank()
    }
  }

  var load = Map<Text, Int>()
  for account, schedule in @schedules {
    if schedule.is_in_flight or @devices[account].is_poll_in_flight {
      load.increment(@accounts[account].issuer)
    }
  }

  var chosen = List<Turn>()
  queue = due.sorted_by(turn => turn.rank())
  for at, turn in queue {
    invariant every winner in chosen { queue[..at].has(winner) }
    invariant every loser in queue[..at] {
      chosen.has(loser)
        or ((load.get(@accounts[loser.account].issuer) else 0) >= max_in_flight_per_issuer
          and every winner in chosen {
            @accounts[winner.account].issuer != @accounts[loser.account].issuer
              or winner.rank() <= loser.rank()
          })
    }

    edit count = load.get_or_insert(@accounts[turn.account].issuer, 0)
    if count >= max_in_flight_per_issuer { continue }
    count += 1
    chosen.push(turn)
  }

  chosen
}
