// What each provider has been told: every change of its jobs' statuses, and every hand-over.
import server/store
import ./job { Job }

// Tells a provider that another has taken its terminal over, and nothing of that one's job.
pub data Handover { serial: Text, to: Text, at: Moment }

// `job` is the job as it was just after its status changed.
pub type News = job(id: Text, job: Job) | handed_over(Handover)

pub data Event { news: News }

pub Event is store.Row {
  version = 2
  fn upgrade(take old: EventV1) -> Event { Event { news: :job(old.id, old.job) } }
}

// An event as it was saved when all were about jobs.
data EventV1 { id: Text, job: Job }
pub EventV1 is store.Row

pub type EventLog {
  // Each provider's events are numbered from 1.
  pub readonly by_number: store.Table<(Text, Int), Event, store.OnDisk> = store.Table(),
}

pub EventLog is store.Tables {
  may edit
  by_number as "events"
}

pub fn EventLog.new() -> EventLog { EventLog {} }

pub fn EventLog.tell(edit self, provider: Str, take news: News) {
  @by_number.insert((provider, @latest(provider) + 1), Event { news })
}

// Returns 0 if the provider has had no events.
pub fn EventLog.latest(self, provider: Str) -> Int {
  claim every number: Int {
    if @by_number.row((provider, number)) is not none {
      number <= result and @by_number.row((provider, result)) is not none
    }
  }

  claim result == 0 or @by_number.row((provider, result)) is not none

  @by_number.all().under(provider).reversed().limit(1).keys().pop()?.1 else 0
}
