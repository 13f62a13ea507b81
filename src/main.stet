// keeper DIR COMMAND
//
// Keeps the access tokens of the accounts in DIR/config.json fresh.
import cli
import client
import io
import settings
import sockets
import system
import web { Http }
import ./config
import ./daemon
import ./protocol { Request }

// Keeps short-lived access tokens fresh for local programs.
data Options {
  folder: cli.File,  // the folder that has config.json
  command: Command,
}

Options is cli.Cli { folder as "DIR", command as "COMMAND" }

type Command =
  | check   // check config.json
  | run     // keep the tokens fresh, until SIGTERM or Ctrl-C
  | status  // list the accounts, and exit with 3 if one needs a sign-in

fn load_accounts() -> List<config.Account> {
  settings.load(() => {
    folder = cli.given<Options>().folder.path()
    settings.read_json<config.File>("{folder}/config.json").checked_accounts()
  })
}

fn check() -> u8 {
  accounts = load_accounts() catch e { return io.report(2, "keeper: {e}") }
  Console.print("config.json lists {accounts.size.with_noun("account", "accounts")}")
  0
}

fn run(folder: Path) -> u8 {
  accounts = load_accounts() catch e { return io.report(2, "keeper: {e}") }
  system.private_file_modes()
  (exit_code, _) = sockets.until_signal([:int, :term, :hup], daemon.grace, () => {
    with Http = client.new_pool(quiet: true) {
      daemon.run("{folder}/state", "{folder}/tokens", accounts) catch e {
        return io.report(1, "keeper: {e}")
      }
    }

    u8(0)
  })

  exit_code
}

fn ask(folder: Path, request: Request) -> u8 {
  reply = protocol.ask("{folder}/state/socket", request)
  io.write_stdout(reply.output) catch e { return io.report(1, "keeper: the output was lost: {e}") }
  if reply.complaint is some(complaint) { Log.line("keeper: {system.unquoted_line(complaint)}") }
  reply.verdict.exit_code
}

fn main() -> u8 {
  options = cli.read<Options>("keeper") catch e { return cli.report(e) }
  folder = options.folder.path()
  match options.command {
    :check => check()
    :run => run(folder)
    :status => ask(folder, :status)
  }
}
