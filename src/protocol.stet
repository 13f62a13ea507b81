// How the commands talk to the running keeper: one line of JSON each way, on a Unix socket. A
// device sign-in has one more reply, which gives the code.
import error
import io
import json { Json }
import net
import streams
import system
import tasks
import time

pub type Request = status | about(AccountRequest)
pub Request is Json

// `wait` is how long the keeper may take to do it.
pub data AccountRequest { name: Text, action: Action, wait: time.Seconds }
pub type Action = get | replace(refused: Text) | sign_in(token: Text) | device_sign_in

// `waiting` means that another reply follows.
pub table Verdict | exit_code: u8 {
  done            | 0
  failed          | 1
  bad_request     | 2
  needs_sign_in   | 3
  waiting         | 1
}

// `output` is for standard output, and `complaint` for standard error.
pub data Reply { verdict: Verdict, output: Text = "", complaint: Text? = none }
pub Reply is Json

// How long either side waits for a message that should come at once.
pub const patience = 10s

pub fn send<T: Json>(connection: net.Conn, message: T) {
  connection.add("{json.encode(message)}\n")
}

pub fn receive<T: Json + Owned>(connection: net.Conn) -> T {
  var lines = streams.LineReader.new(system.no_limit)
  receive_next<T>(connection, edit lines)
}

fn receive_next<T: Json + Owned>(connection: net.Conn, edit lines: streams.LineReader) -> T {
  if not connection.next_line(edit lines) { fail error.other("the connection was closed") }
  json.decode<T>(lines.line()) catch _ { fail error.other("the message can't be read") }
}

// Sends a request to the keeper that's listening at `socket`, and returns its last reply. `show`
// gets the output of any before that, as it comes.
pub fn ask(socket: Path, request: Request, show: fn(Str) fails io.Error) -> Reply {
  connection = net.connect_at(socket) catch e {
    return Reply { verdict: :failed, complaint: "can't reach the keeper. Is it running? {e}" }
  }

  time_limit = if request is :about(asked) { asked.wait + patience } else { patience }
  tasks.limit_waits(time_limit, () => {
    send(connection, request)
    var lines = streams.LineReader.new(system.no_limit)
    loop {
      reply = receive_next<Reply>(connection, edit lines)
      if reply.verdict is not :waiting { return reply }
      show(reply.output)
    }
  }) catch error.Error(e) {
    Reply { verdict: :failed, complaint: "the keeper didn't answer: {e}" }
  }
}
