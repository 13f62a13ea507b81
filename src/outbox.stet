// Hands each job from the loop that has saved its vault to a task that will send it. Unlike a
// library queue it can't be full or closed, so it never drops a job.
import tasks
import ./keeper { Job }

const added = tasks.Notify.new()

pub shared port Outbox = WaitingJobs { add, next }

// An account has at most one job, which limits their number.
pub type WaitingJobs { jobs: Deque<Job> = Deque() }

pub fn WaitingJobs.new() -> WaitingJobs { WaitingJobs {} }

fn WaitingJobs.add(edit self, take jobs: List<Job>) {
  for job in take jobs { @jobs.push_back(job) }
  added.wake_all()
}

fn WaitingJobs.next(edit self) -> Job? { @jobs.pop_front() }

pub fn wait_for_job() -> tasks.Next<Job> { added.wait_for_item(() => Outbox.next()) }
