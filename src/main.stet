// keeper DIR COMMAND
//
// Keeps the access tokens of the accounts in DIR/config.json fresh.
import cli
import io
import settings
import ./config

// Keeps short-lived access tokens fresh for local programs.
data Options {
  folder: cli.File,  // the folder that has config.json
  command: Command,
}

Options is cli.Cli { folder as "DIR", command as "COMMAND" }

type Command =
  | check  // check config.json

fn load_accounts() -> List<config.Account> {
  settings.load(() => {
    folder = cli.given<Options>().folder.path()
    settings.read_json<config.File>("{folder}/config.json").checked_accounts()
  })
}

fn main() -> u8 {
  options = cli.read<Options>("keeper") catch e { return cli.report(e) }
  accounts = load_accounts() catch e { return io.report(2, "keeper: {e}") }
  match options.command {
    :check => Console.print("config.json lists {accounts.size.with_noun("account", "accounts")}")
  }

  0
}
