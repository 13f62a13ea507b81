// How the commands talk to the running keeper: one line of JSON each way, on a Unix socket.
import error
import json { Json }
import net
import streams
import system
import tasks
import time

pub type Request = status | about(AccountRequest)
pub Request is Json

// `wait` is how long the keeper may take to do it.
pub data AccountRequest { name: Text, action: Action, wait: time.Seconds }
pub type Action = get | replace(refused: Text) | sign_in(token: Text)

pub table Verdict | exit_code: u8 {
  done            | 0
  failed          | 1
  bad_request     | 2
  needs_sign_in   | 3
}

// `output` is for standard output, and `complaint` for standard error.
pub data Reply { verdict: Verdict, output: Text = "", complaint: Text? = none }
pub Reply is Json

// How long either side waits for a message that should come at once.
pub const patience = 10s

pub fn send<T: Json>(connection: net.Conn, message: T) {
  connection.add("{json.encode(message)}\n")
}

pub fn receive<T: Json + Owned>(connection: net.Conn) -> T {
  var lines = streams.LineReader.new(system.no_limit)
  if not connection.next_line(edit lines) { fail error.other("the connection was closed") }
  json.decode<T>(lines.line()) catch _ { fail error.other("the message can't be read") }
}

// Sends a request to the keeper that's listening at `socket`.
pub fn ask(socket: Path, request: Request) -> Reply {
  connection = net.connect_at(socket) catch e {
    return Reply { verdict: :failed, complaint: "can't reach the keeper. Is it running? {e}" }
  }

  time_limit = if request is :about(asked) { asked.wait + patience } else { patience }
  tasks.limit_waits(time_limit, () => {
    send(connection, request)
    receive<Reply>(connection)
  }) catch e {
    Reply { verdict: :failed, complaint: "the keeper didn't answer: {e}" }
  }
}
