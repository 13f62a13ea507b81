// The commands that a person or a program gives the keeper in world.tests, and what they answer.
import server/scenarios { CommandResult, HostProcess, run_command, start_command }

// With no `wait`, the command has its own default.
fn run_with_token(command: Str, token: Str, wait: Duration?) -> CommandResult {
  option = if wait is some(limit) { " --wait {limit}" } else { "" }
  run_command("k {command}{option}", input: "{token}\n")
}

// A program reports that this access token didn't work.
pub fn refuse(name: Str, token: Str, wait: Duration? = none) -> CommandResult {
  run_with_token("replace {name}", token, wait)
}

// A person signs in with this renewal token.
pub fn paste(name: Str, token: Str, wait: Duration? = none) -> CommandResult {
  run_with_token("sign-in {name}", token, wait)
}

pub fn is_undone(result: CommandResult) -> Bool {
  result.exit_code == 1 and result.stderr.contains("the earlier sign-in is kept")
}

// Only `mail` has a device_url.
pub fn sign_in_with_code() -> CommandResult { run_command("k sign-in mail --device") }

// Its input is left open, so it would hang if it read any.
pub fn start_sign_in_with_code() -> HostProcess { start_command("k sign-in mail --device") }

// One account's line in the status, and its columns.
pub data Row { line: Text, name: Text, state: Text, expiry: Text, reason: Text }

pub data Status { exit_code: Int, rows: List<Row> }

pub fn read_status() -> Status {
  result = run_command("k status")
  Status { exit_code: result.exit_code, rows: result.stdout.lines().map(line => parse_row(line)) }
}

fn parse_row(line: Str) -> Row {
  cells = line.split_text("  ").map(cell => cell.trim()).filter(cell => not cell.is_empty())
  Row { line, name: cells[0], state: cells[1], expiry: cells[2], reason: cells[3..].join("  ") }
}

pub fn status_of(name: Str) -> Row {
  read_status().rows.first_where(row => row.name == name) else panic("the status lacks {name}")
}

pub fn is_ok(name: Str) -> Bool { status_of(name).state == "ok" }

// The account's state and its reason.
pub fn standing(name: Str) -> Text {
  row = status_of(name)
  "{row.state}: {row.reason}"
}
