// The copying and verification jobs that haven't ended.
import json { Json }
import ./production { Place }

pub type Kind = copy_files | verify
pub Kind is Json { copy_files as "copy" }

// `folder` is as the log has it, and is only for people to read.
pub data Job {
  id: Text,
  kind: Kind,
  card: Text,
  folder: Text,
  place: Place,
  turn: Size,  // its place among all of the jobs that were ever queued
  is_running: Bool = false,
}

// Each drive takes its own jobs in this order.
pub type Queue { pub readonly jobs: List<Job> = [] }
  // No waiting job is ever ahead of one that's running.
  claim every later in 0..@jobs.size {
    every earlier in 0..later {
      if @jobs[later].is_running { @jobs[earlier].is_running }
    }
  }

pub fn Queue.new() -> Queue { Queue {} }

// A job goes to the back, even if it's queued again, but ahead of any there that have a later turn.
pub fn Queue.add(edit self, take job: Job) {
  require not job.is_running
  claim every other in old @jobs { other.id == job.id or @jobs.has(other) }
  claim any position, added in @jobs {
    added == job and every behind in @jobs[position + 1..] { behind.turn > job.turn }
  }

  @end(job.id)
  ahead = @jobs.find_last_where(other => other.is_running or other.turn <= job.turn)
  @jobs.insert(if ahead is some(position) { position + 1 } else { 0 }, job)
}

// Returns the job's drive, or none if no such job is waiting.
pub fn Queue.start(edit self, id: Str) -> Size? {
  claim @jobs.size == (old @jobs).size
  claim every job in old @jobs { job.id == id or @jobs.has(job) }

  position = try @jobs.find_where(job => job.id == id and not job.is_running)
  job = Job { ..@jobs.remove(position), is_running: true }
  drive = job.place.drive
  @jobs.insert(@jobs.find_where(other => not other.is_running) else @jobs.size, job)
  drive
}

pub fn Queue.end(edit self, id: Str) {
  claim every job in old @jobs { job.id == id or @jobs.has(job) }

  if @jobs.find_where(job => job.id == id) is some(position) { _ = @jobs.remove(position) }
}

spec fn is_left(job: Job, ids: [Text]) -> Bool { not job.is_running and not ids.has(job.id) }

// Puts these jobs, in this order, ahead of all the others that are waiting.
pub fn Queue.move_up(edit self, ids: [Text]) {
  claim is_permutation(@jobs, old @jobs)

  // A waiting job that's named is behind no waiting job but those that are named before it.
  claim every later in 0..@jobs.size {
    every earlier in 0..later {
      if not @jobs[earlier].is_running and ids.find(@jobs[later].id) is some(turn) {
        ids.find(@jobs[earlier].id) is some(ahead) and ahead <= turn
      }
    }
  }

  // The running jobs keep their order, and so do those that aren't named.
  claim every later in 0..@jobs.size {
    every earlier in 0..later {
      if @jobs[later].is_running or (is_left(@jobs[earlier], ids) and is_left(@jobs[later], ids)) {
        appears_before(old @jobs, @jobs[earlier], @jobs[later])
      }
    }
  }

  @jobs.sort_by(job => if job.is_running { -1 } else { ids.find(job.id) else ids.size })
}
