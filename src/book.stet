// Every job that a provider has submitted, and the order in which the unfinished ones run.
import server/saved_state { Tx }
import server/store
import ./orders { Order }

// A provider chooses its jobs' ids, so two providers may use the same one.
pub type JobKey = (Text, Text)

pub type Status = queued

// `turn` is the job's place in its serial's line.
pub data Job { order: Order, turn: Int, status: Status, submitted_at: Moment, updated_at: Moment }

pub type Book {
  // Jobs are kept for good, since that's how a repeat is recognized.
  pub readonly jobs: store.Table<JobKey, Job, store.OnDisk> = store.Table(),
  // The ids of the unfinished jobs, by provider, serial and turn. Each provider has its own line
  // for a serial, so that none can hold up another by naming its serials.
  pub readonly lines: store.Table<(Text, Text, Int), Text> = store.Table(),
}

pub Book is store.Tables { may edit }

pub fn Book.new() -> Book { Book {} }

pub const max_unfinished_jobs = 100_000

pub type Submission = accepted(Job) | repeat(Job) | id_taken | too_many

pub fn Book.submit(
  edit self,
  edit tx: Tx,
  key: JobKey,
  order: Order,
  max_unfinished: Int = max_unfinished_jobs,
) -> Submission {
  claim if (old @jobs).row(key) is not none {
    identical(self, old self) and identical(tx, old tx) and result is not :accepted(_)
  }

  if @jobs.get(key) is some(job) {
    return if job.order == order { :repeat(job) } else { :id_taken }
  }

  (provider, id) = key
  if @lines.count_under(provider) >= max_unfinished { return :too_many }

  serial = order.serial.text
  last = @lines.all().under((provider, serial)).reversed().limit(1).keys().pop()
  turn = if last is some((_, _, last_turn)) { last_turn + 1 } else { 0 }
  job = Job { order, turn, status: :queued, submitted_at: tx.now, updated_at: tx.now }
  @lines.insert((provider, serial, turn), id)
  @jobs.insert(key, job)
  :accepted(job)
}
