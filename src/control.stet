// Answers the commands' requests.
import error
import net
import sockets { Sockets }
import tasks
import unix { Process }
import ./config { Account }
import ./demands { Answer, Demand, Trial }
import ./protocol { AccountRequest, Reply, Request, patience }
import ./state { Shared, UnknownAccount, changed, steady_now }

// Serves each caller in a task of its own, until it's canceled.
pub fn serve(listener: net.Conn, accounts: [Account]) {
  tasks.workers(
    () => listener.next_client(),
    caller => serve_caller(caller, accounts) catch e {
      if not tasks.is_canceled() { Log.line("a caller wasn't answered: {e}") }
    },
  )
}

fn serve_caller(caller: net.Conn, accounts: [Account]) {
  // Only the keeper's user is answered, or root, who could read the vault anyway.
  claim before answer(_, _, _) {
    any Sockets.peer_credentials(_) returned :known(peer) {
      peer.user == 0 or any Process.user() returned own { peer.user == own }
    }
  }

  // A state folder that the operator made may be open, and the socket's mode follows the umask.
  :known(peer) = Sockets.peer_credentials(caller) else fail error.other("its user is unknown")
  if peer.user != 0 and peer.user != Process.user() { fail error.other("it's another user") }

  request = tasks.limit_waits(patience, () => protocol.receive<Request>(caller))

  // A poll that's in flight when the keeper is stopped may be approved, and the person is told.
  if request is :about(asked) and asked.action is :device_sign_in {
    tasks.uncanceled(forever, () => respond(caller, request, accounts))
  } else {
    respond(caller, request, accounts)
  }
}

fn respond(caller: net.Conn, request: Request, accounts: [Account]) {
  // There's only room for so many callers, so one that hangs up has to stop waiting.
  (answered, _) = tasks.race(
    () => some(answer(caller, request, accounts)) catch UnknownAccount(e) {
      Log.line("{e}")
      none
    },
    () => caller.next() catch _ { none },
  )

  reply = answered else return
  tasks.limit_waits(patience, () => protocol.send(caller, reply))
}

fn answer(caller: net.Conn, request: Request, accounts: [Account]) -> Reply {
  match request {
    :about(asked) => tasks.limit_waits(asked.wait, () => answer_about(caller, asked, accounts))
    :status => {
      report = Shared.report(steady_now())
      Reply {
        verdict: if report.needs_sign_in { :needs_sign_in } else { :done },
        output: report.text,
      }
    }
  }
}

fn answer_about(caller: net.Conn, asked: AccountRequest, accounts: [Account]) -> Reply {
  account = accounts.find_where(known => known.name == asked.name)
    else return Reply { verdict: :bad_request, complaint: "there's no account named {asked.name}" }
  match asked.action {
    :get => wait_for_token(Shared.demand(account, none, steady_now()), accounts)
    :replace(refused) => wait_for_token(Shared.demand(account, refused, steady_now()), accounts)
    :sign_in(token) => sign_in(account, token, accounts)
    :device_sign_in => sign_in_with_code(caller, account, accounts)
  }
}

fn sign_in(account: Size, token: Text, accounts: [Account]) -> Reply {
  name = name_of(account, accounts)
  trial = match changed.wait_for_item(() => Shared.sign_in(account, token)) {
    :ok((:accepted, started)) => started
    :ok((:is_child, _)) => return Reply {
      verdict: :bad_request,
      complaint: "{name} is a child, so nobody signs in to it",
    }
    :ok((:repeated, _)) => return repeated_token()
    :ok((:busy, _)) | :done | :not_yet => return Reply {
      verdict: :failed,
      complaint: "{name} is being renewed, so try again later",
    }
  }

  wait_for_trial(trial, accounts)
}

fn repeated_token() -> Reply {
  Reply {
    verdict: :bad_request,
    complaint: "that single-use token was given before, or is spent or in use",
  }
}

// The keeper's rounds do the work, so this only watches, and the sign-in goes on without it.
fn sign_in_with_code(caller: net.Conn, account: Size, accounts: [Account]) -> Reply {
  name = name_of(account, accounts)
  ticket = Shared.join_device_sign_in(account, steady_now())
    else return Reply { verdict: :bad_request, complaint: "{name} has no device_url" }

  _ = changed.wait_until(forever, () => {
    Shared.prompt(ticket) is not none or Shared.ending(ticket) is not none
  })

  if Shared.prompt(ticket) is some(prompt) {
    // If the caller has gone, `respond` finds out, and ends the wait.
    reply = Reply { verdict: :waiting, output: "{prompt}\n" }
    tasks.limit_waits(patience, () => protocol.send(caller, reply)) catch _ {}
  }

  match changed.wait_for_item(() => Shared.ending(ticket)) {
    :ok(:accepted(successes, undone_count)) => {
      wait_for_trial(Trial { demand: Demand { account, successes }, undone_count }, accounts)
    }
    :ok(:repeated) => repeated_token()
    :ok(:failed(problem)) => Reply {
      verdict: :failed,
      complaint: "{name}'s device sign-in has ended: {problem}",
    }
    :done | :not_yet => Reply {
      verdict: :failed,
      complaint: "{name}'s device sign-in hasn't been approved yet, and the keeper goes on with it",
    }
  }
}

// A sign-in only succeeds once it has led to an access token, so the person knows that it works.
fn wait_for_trial(trial: Trial, accounts: [Account]) -> Reply {
  account = trial.demand.account
  name = name_of(account, accounts)
  match changed.wait_for_item(() => Shared.answer_trial(trial, steady_now())) {
    // The issuer may have sent an access token, but no replacement.
    :ok(:answered(:token(_))) if Shared.lack(account) is none => {
      Reply { verdict: :done, output: "signed in to {name}\n" }
    }
    :ok(:answered(_)) => sign_in_needed(account, accounts)
    :ok(:undone(was_rejected, quote)) => {
      fate = if was_rejected { "was rejected" } else { "was sent, and no replacement came back" }
      Reply {
        verdict: :failed,
        complaint: "{name}'s new token {fate}, so the earlier sign-in is kept{quote}",
      }
    }
    :ok(:stopped) => Reply {
      verdict: :failed,
      complaint: "{name} has no new token yet: the keeper was stopped",
    }
    :done | :not_yet => no_token_yet(account, accounts)
  }
}

fn wait_for_token(demand: Demand, accounts: [Account]) -> Reply {
  // Nothing is printed but a token that the demand was answered with.
  claim if succeeds and not result.output.is_empty() {
    any Shared.answer(_, _) returned some(:token(token)) { result.output == "{token}\n" }
  }

  match changed.wait_for_item(() => Shared.answer(demand, steady_now())) {
    :ok(:token(token)) => Reply { verdict: :done, output: "{token}\n" }
    :ok(:unchanged) => {
      name = name_of(demand.account, accounts)
      Reply {
        verdict: :failed,
        complaint: "{name} has no new token: the issuer gave the same one again",
      }
    }
    :ok(:needs_sign_in(root)) => sign_in_needed(root, accounts)
    :done | :not_yet => no_token_yet(demand.account, accounts)
  }
}

fn no_token_yet(account: Size, accounts: [Account]) -> Reply {
  claim if succeeds { result.output.is_empty() }

  reason = Shared.explain(account, steady_now())
  name = name_of(account, accounts)
  Reply { verdict: :failed, complaint: "{name} has no new token yet: {reason}" }
}

fn sign_in_needed(account: Size, accounts: [Account]) -> Reply {
  claim if succeeds { result.output.is_empty() }

  reason = Shared.explain(account, steady_now())
  Reply {
    verdict: :needs_sign_in,
    complaint: "{name_of(account, accounts)} needs a sign-in: {reason}",
  }
}

fn name_of(account: Size, accounts: [Account]) -> Text {
  accounts.get(account)?.name else fail UnknownAccount {}
}
