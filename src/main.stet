// keeper DIR COMMAND
//
// Keeps the access tokens of the accounts in DIR/config.json fresh.
must not panic

import cli
import client
import error
import io
import settings
import sockets
import system
import web { Http }
import ./config
import ./daemon
import ./issuer
import ./keeper
import ./outbox
import ./state
import ./token_files
import ./vault
import ./protocol { Action, AccountRequest, Request }

// A token's file and the vault are each written in one place, and only by the round that orders
// them.
claim never uses token_files.write_token except [daemon.Writer.do_round]
claim never uses state.Shared.publish except [daemon.Writer.do_round]
claim never uses vault.VaultFile.save except [daemon.Writer.do_round]

// There's one way to the issuer. A round starts a job and saves the vault, and then one task sends
// that job and ends it.
claim never uses keeper.Keeper.start_due except [state.Shared.begin_round]
claim never uses state.Shared.begin_round except [daemon.Writer.do_round]
claim never uses outbox.Outbox.add except [daemon.Writer.do_round]
claim never uses issuer.renew except [daemon.renew]
claim never uses web.Http except [issuer.renew, issuer.request_code, issuer.poll]
claim never uses state.Shared.finish except [daemon.renew, daemon.Writer.do_round]
claim never uses keeper.Keeper.finish except [state.Shared.finish]

// The same goes for the calls of a device sign-in.
claim never uses keeper.Keeper.start_code_requests except [state.Shared.begin_round]
claim never uses keeper.Keeper.start_polls except [state.Shared.begin_round]
claim never uses outbox.Outbox.add_device_calls except [daemon.Writer.do_round]
claim never uses issuer.request_code except [daemon.request_code]
claim never uses issuer.poll except [daemon.poll]
claim never uses state.Shared.finish_poll except [daemon.poll, daemon.Writer.do_round]
claim never uses keeper.Keeper.finish_poll except [state.Shared.finish_poll]

// Keeps short-lived access tokens fresh for local programs.
data Options {
  folder: cli.File,  // the folder that has config.json
  command: Command,
}

Options is cli.Cli { folder as "DIR", command as "COMMAND" }

type Command =
  | check                            // check config.json
  | run                              // keep the tokens fresh, until SIGTERM or Ctrl-C
  | status                           // list the accounts, and exit with 3 if one needs a sign-in
  | sign_in(account: Text, SignIn)   // read a renewal token and start using it, or show a code
  | get(account: Text, Waiting)      // print a valid access token
  | replace(account: Text, Waiting)  // read an access token that didn't work, and print a newer one

const default_wait: Wait = 60s

data Waiting {
  wait: Wait = default_wait,  // how long to wait for a renewal
}

Waiting is cli.Cli { wait as "--wait DURATION" }

data SignIn {
  device: Bool,  // read nothing, and show a code to enter in any browser
  wait: Wait?,   // how long to wait (default: 60s, or with --device until the sign-in ends)
}

SignIn is cli.Cli { wait as "--wait DURATION" }

type Wait = Duration where it >= 1s, "must be at least 1s"

fn load_config() -> config.Config {
  settings.load(() => {
    folder = cli.given<Options>().folder.path()
    settings.read_json<config.File>("{folder}/config.json").checked()
  })
}

fn check() -> u8 {
  checked = load_config() catch e { return io.report(2, "keeper: {e}") }
  Console.print("config.json lists {checked.accounts.size.with_noun("account", "accounts")}")
  0
}

fn run(folder: Path) -> u8 {
  checked = load_config() catch e { return io.report(2, "keeper: {e}") }
  system.private_file_modes()
  (exit_code, _) = sockets.until_signal([:int, :term, :hup], daemon.grace, () => {
    with Http = client.new_pool(quiet: true) {
      daemon.run("{folder}/state", "{folder}/tokens", checked.accounts) catch e {
        return io.report(1, "keeper: {e}")
      }
    }

    u8(0)
  })

  exit_code
}

fn ask(folder: Path, request: Request) -> u8 {
  reply = protocol.ask(
    "{folder}/state/socket",
    request,
    output => io.write_stdout(output),
  ) catch e {
    return report_lost(e)
  }

  io.write_stdout(reply.output) catch e { return report_lost(e) }
  if reply.complaint is some(complaint) { Log.line("keeper: {system.unquoted_line(complaint)}") }
  reply.verdict.exit_code
}

fn report_lost(cause: io.Error) -> u8 { io.report(1, "keeper: the output was lost: {cause}") }

fn ask_about(folder: Path, name: Str, action: Action, wait: Duration) -> u8 {
  ask(folder, :about(AccountRequest { name, action, wait }))
}

// A token isn't an argument, since other users can see those.
fn read_token() -> Text {
  line = io.read_stdin_line(system.no_limit) else []
  if line.utf8() is some(token) and issuer.is_token(token) { return token }
  fail error.other("expected a token on the first line of standard input")
}

fn main() -> u8 {
  options = cli.read<Options>("keeper") catch e { return cli.report(e) }
  folder = options.folder.path()
  match options.command {
    :check => check()
    :run => run(folder)
    :status => ask(folder, :status)
    :sign_in(account, how) if how.device => {
      ask_about(folder, account, :device_sign_in, how.wait else forever)
    }
    :sign_in(account, how) => {
      token = read_token() catch e { return io.report(2, "keeper: {e}") }
      ask_about(folder, account, :sign_in(token), how.wait else default_wait)
    }
    :get(account, waiting) => ask_about(folder, account, :get, waiting.wait)
    :replace(account, waiting) => {
      refused = read_token() catch e { return io.report(2, "keeper: {e}") }
      ask_about(folder, account, :replace(refused), waiting.wait)
    }
  }
}
