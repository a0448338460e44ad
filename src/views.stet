// What providers are shown. These types are apart from the stored ones, so that a new field isn't
// sent by accident.
import format { Flat }
import json { Json }
import ./book { Job }
import ./orders { Order }

pub data JobView {
  id: Text,
  order: Flat<Order>,
  status: Text,
  submitted_at: Moment,
  updated_at: Moment,
}

pub JobView is Json

pub fn job_view(id: Str, job: Job) -> JobView {
  JobView {
    id,
    order: Flat(job.order),
    status: job.status.stage().name,
    submitted_at: job.submitted_at,
    updated_at: job.updated_at,
  }
}
