// Hands each call to an issuer from the loop that has saved its vault to a task that will make it.
// Unlike a library queue it can't be full or closed, so it never drops a call.
import tasks
import ./keeper { CodeRequest, Job, Poll }

const added = tasks.Notify.new()

pub shared port Outbox = WaitingCalls { add, add_device_calls, next }

pub type Call = renewal(Job) | code_request(CodeRequest) | poll(Poll)

// An account has at most one renewal or poll, and a device sign-in asks for one code, which limits
// their number.
pub type WaitingCalls { calls: Deque<Call> = Deque() }

pub fn WaitingCalls.new() -> WaitingCalls { WaitingCalls {} }

fn WaitingCalls.add(edit self, take jobs: List<Job>) {
  for job in take jobs { @calls.push_back(:renewal(job)) }
  added.wake_all()
}

fn WaitingCalls.add_device_calls(
  edit self,
  take requests: List<CodeRequest>,
  take polls: List<Poll>,
) {
  for request in take requests { @calls.push_back(:code_request(request)) }
  for poll in take polls { @calls.push_back(:poll(poll)) }
  added.wake_all()
}

fn WaitingCalls.next(edit self) -> Call? { @calls.pop_front() }

pub fn wait_for_call() -> tasks.Next<Call> { added.wait_for_item(() => Outbox.next()) }
