// The status report: a line for each account, with its name, its state, its expiry and the reason.
import unicode
import ./keeper { Keeper }
import ./published { Published }

pub data Report { text: Text, needs_sign_in: Bool }

// `lead` is how far the keeper's times are ahead of the machine's clock.
pub fn report(keeper: Keeper, shown: Published, now: Moment, lead: Duration) -> Report {
  require shown.covers(keeper.accounts.size)

  var rows = List<List<Text>>(), needs_sign_in = false
  for index, account in keeper.accounts {
    (state, reason) = describe(keeper, shown, index, now, lead)
    expiry = shown.tokens.held[index].map(access => "{access.expires_at - lead}") else "-"

    // This isn't part of `describe`, whose reasons are also in the commands' complaints.
    prompt = keeper.devices[index].prompt().map(text => "; {text}") else ""
    rows.push([account.name, state.word, expiry, "{reason}{prompt}"])
    if state is :needs_sign_in { needs_sign_in = true }
  }

  Report { text: unicode.format_table(rows, []), needs_sign_in }
}

pub table Standing | word: Str {
  ok               | "ok"
  renewing         | "renewing"
  failing          | "failing"
  waiting          | "waiting"
  needs_sign_in    | "needs-sign-in"
}

pub fn describe(
  keeper: Keeper,
  shown: Published,
  account: Size,
  now: Moment,
  lead: Duration,
) -> (Standing, Text) {
  require account < keeper.accounts.size

  // Every account that lacks a renewal token is reported, whatever else is wrong with it.
  claim (result.0 is :needs_sign_in) == (keeper.lack(account) is not none)

  (standing, reason) = diagnose(keeper, shown, account, now, lead)

  // An ancestor's trouble isn't what the issuer's words to this account were about.
  if standing is :waiting { return (standing, reason) }
  (standing, "{reason}{keeper.quote_of(account) else ""}")
}

fn diagnose(
  keeper: Keeper,
  shown: Published,
  account: Size,
  now: Moment,
  lead: Duration,
) -> (Standing, Text) {
  require account < keeper.accounts.size

  last_problem = keeper.problem_of(account)
  if keeper.lack(account) is some(lack) {
    cause = if lack is :unconfirmed and last_problem is some(problem) { " ({problem})" } else { "" }
    return (:needs_sign_in, "{lack.text}{cause}")
  }

  if (shown.vault_problem else shown.file_problems.get(account)) is some(problem) {
    return (:failing, problem)
  }

  root = keeper.root_of(account)
  if keeper.lack(root) is not none {
    return (:waiting, "{keeper.accounts[root].name} needs a sign-in")
  }

  if last_problem is some(problem) { return (:failing, problem) }
  if keeper.schedules[account].is_in_flight { return (:renewing, "the issuer hasn't answered yet") }
  match keeper.next_start(account, now) {
    some(start) if start <= now => (:renewing, "it's waiting for its turn")
    some(start) => (:ok, "renews at {start - lead}")
    none if keeper.tokens.valid_token(account, now) is none => (:waiting, "its parent has no token")
    none => (:ok, "renews with its parent")
  }
}
