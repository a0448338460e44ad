// A job as it's saved: what its provider ordered, and how far that has got.
import server/store
import ./network { Refusal, Service }
import ./orders { Order }

// A provider chooses its jobs' ids, so two providers may use the same one.
pub type JobKey = (Text, Text)

// `service` is what the terminal had when the job ended.
pub data Success { changed: Bool, service: Service? }
pub type Failure = refused(Refusal) | rejected_by_controller(reason: Text) | cancelled
pub type Status = queued | running | succeeded(Success) | failed(Failure)

// A status without its details.
pub type Stage = queued | running | succeeded | failed

pub table Status.stage(self) -> Stage {
  :queued       => :queued
  :running      => :running
  :succeeded(_) => :succeeded
  :failed(_)    => :failed
}

pub data Job {
  order: Order,
  position: Int,  // in its line
  status: Status,
  submitted_at: Moment,
  updated_at: Moment,
}

pub Job is store.Row { position as "turn" }

// `stage` has the provider and the name of the job's stage.
pub data JobIndexes { stage: store.Index<(Text, Text)> }

pub JobIndexes is store.Indexes<JobKey, Job> {
  fn add_keys(edit self, key: JobKey, job: Job) { @stage.add((key.0, job.status.stage().name)) }
}

// Jobs are kept for good, since that's how a repeat is recognized.
pub type Jobs = store.Table<JobKey, Job, store.OnDisk, JobIndexes>
