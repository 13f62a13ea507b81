// Hands each job from the loop that has saved its vault to a task that will send it. Unlike a
// library queue it can't be full or closed, so it never drops a job.
import tasks
import ./keeper { CodeRequest, Job, Poll }

const added = tasks.Notify.new()

pub shared port Outbox = WaitingJobs { add, add_device_calls, next }

pub type Call = renewal(Job) | code_request(CodeRequest) | poll(Poll)

// An account has at most one renewal or poll, and a device sign-in asks for one code, which limits
// their number.
pub type WaitingJobs { jobs: Deque<Call> = Deque() }

pub fn WaitingJobs.new() -> WaitingJobs { WaitingJobs {} }

fn WaitingJobs.add(edit self, take jobs: List<Job>) {
  for job in take jobs { @jobs.push_back(:renewal(job)) }
  added.wake_all()
}

fn WaitingJobs.add_device_calls(
  edit self,
  take requests: List<CodeRequest>,
  take polls: List<Poll>,
) {
  for request in take requests { @jobs.push_back(:code_request(request)) }
  for poll in take polls { @jobs.push_back(:poll(poll)) }
  added.wake_all()
}

fn WaitingJobs.next(edit self) -> Call? { @jobs.pop_front() }

pub fn wait_for_job() -> tasks.Next<Call> { added.wait_for_item(() => Outbox.next()) }
