// A pool of threads that write files, and sync them meanwhile.
import cores
import io
import tasks

locked port Jobs = JobCounts { start_next, finish_one, are_finished }

type JobCounts { total: Size, started: Size = 0, finished: Size = 0 }

fn JobCounts.start_next(edit self) -> Size? {
  if @started == @total { return none }
  @started += 1
  @started - 1
}

fn JobCounts.finish_one(edit self) { @finished += 1 }

fn JobCounts.are_finished(self) -> Bool { @finished == @total }

// The most that `cores.each` can start.
const max_threads = 256

// Runs the jobs that write `files` on all cores, and returns when what they wrote is on the disk.
// Each file has a thread that keeps syncing it, so that the disk works while the cores do.
pub fn fill<E: Copy>(files: [io.File], job_count: Size, run: concurrent fn(Size) fails E) {
  require files.size < max_threads

  worker_count = min(min(cores.count(), job_count), max_threads - files.size)
  with Jobs = JobCounts { total: job_count } {
    cores.each(worker_count + files.size, thread => {
      if thread >= worker_count { return keep_syncing(files[thread - worker_count]) }
      while Jobs.start_next() is some(job) {
        run(job)
        Jobs.finish_one()
        if tasks.is_canceled() { fail files[0].error(:canceled) }
      }
    })
  }
}

fn keep_syncing(file: io.File) {
  loop {
    is_last = Jobs.are_finished()
    file.sync()
    if is_last { return }
    if not Jobs.are_finished() and tasks.sleep(2ms) is not :woke { fail file.error(:canceled) }
  }
}
