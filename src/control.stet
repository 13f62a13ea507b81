// Answers the commands' requests. The socket is in a folder that only the keeper's user can enter.
import net
import tasks
import ./protocol { Reply, Request, patience }
import ./state { Shared }

// Serves each caller in a task of its own, until it's canceled.
pub fn serve(listener: net.Conn) {
  tasks.workers(
    () => listener.next_client(),
    caller => serve_caller(caller) catch e {
      if not tasks.is_canceled() { Log.line("a caller wasn't answered: {e}") }
    },
  )
}

fn serve_caller(caller: net.Conn) {
  request = tasks.limit_waits(patience, () => protocol.receive<Request>(caller))
  reply = answer(request)
  tasks.limit_waits(patience, () => protocol.send(caller, reply))
}

fn answer(request: Request) -> Reply {
  match request {
    :status => {
      report = Shared.report(Clock.now())
      Reply {
        verdict: if report.needs_sign_in { :needs_sign_in } else { :done },
        output: report.text,
      }
    }
  }
}
