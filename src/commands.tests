// The commands that a person or a program gives the keeper in world.tests, and what they answer.
import server/scenarios { CommandResult, HostProcess, run_command, start_command }

// With no `wait`, the command has its own default.
fn run_with_token(command: Str, token: Str, wait: Duration?) -> CommandResult {
  option = if wait is some(limit) { " --wait {limit}" } else { "" }
  run_command("k {command}{option}", input: "{token}\n")
}

// A program reports that this access token didn't work.
pub fn refuse(name: Str, token: Str, wait: Duration? = none) -> CommandResult {
  run_with_token("replace {name}", token, wait)
}

// A person signs in with this renewal token.
pub fn paste(name: Str, token: Str, wait: Duration? = none) -> CommandResult {
  run_with_token("sign-in {name}", token, wait)
}

pub fn is_undone(result: CommandResult) -> Bool {
  result.exit_code == 1 and result.stderr.contains("the earlier sign-in is kept")
}

// Only `mail` has a device_url.
pub fn sign_in_with_code() -> CommandResult { run_command("k sign-in mail --device") }

// Its input is left open, so it would hang if it read any.
pub fn start_sign_in_with_code() -> HostProcess { start_command("k sign-in mail --device") }
