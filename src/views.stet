// What a provider is shown of its terminals, jobs, offers and events. These types are apart from
// the stored ones, so that a new field isn't sent by accident.
import format { Flat }
import json { Json }
import ./event_log { Event }
import ./job { Failure, Job }
import ./network { Offer, Service }
import ./orders { Order }

pub data ServiceView is Json {
  port: Text,
  onu_id: Int,
  splitter_port: Int,
  profile: Text,
  mbps: Int,
}

fn service_view(service: Service) -> ServiceView {
  ServiceView {
    port: service.port,
    onu_id: service.slot.onu_id,
    splitter_port: service.slot.splitter_port,
    profile: service.profile,
    mbps: service.slot.mbps,
  }
}

pub data TerminalView is Json { serial: Text, service: Flat<ServiceView> }

pub fn terminal_view(serial: Str, service: Service) -> TerminalView {
  TerminalView { serial, service: Flat(service_view(service)) }
}

pub data JobView is Json {
  id: Text,
  order: Flat<Order>,
  status: Text,
  submitted_at: Moment,
  updated_at: Moment,
  changed: Bool? = none,
  service: ServiceView? = none,
  failure: FailureView? = none,
}

pub data FailureView is Json { code: Text, message: Text }

pub fn job_view(id: Str, job: Job) -> JobView {
  var view = JobView {
    id,
    order: Flat(job.order),
    status: job.status.stage().name,
    submitted_at: job.submitted_at,
    updated_at: job.updated_at,
  }

  match job.status {
    :queued | :running => {}
    :succeeded(success) => {
      view.changed = success.changed
      view.service = success.service.map(service => service_view(service))
    }
    :failed(failure) => {
      (code, message) = explain(failure)
      view.failure = FailureView { code, message }
    }
  }

  view
}

fn explain(failure: Failure) -> (Str, Str) {
  match failure {
    :refused(:misfit(:already_active)) =>
      ("already_active", "It's in service with another port or profile.")
    :refused(:misfit(:not_active)) => ("not_active", "You have no terminal with this serial.")
    :refused(:serial_taken) => ("serial_taken", "Another provider has this serial.")
    :refused(:no_offer) => ("no_offer", "You have no standing offer of this terminal.")
    :refused(:terminal_busy) => ("terminal_busy", "Another provider has a job running on it.")
    :refused(:shortage(:no_capacity)) => ("no_capacity", "The port has too little capacity left.")
    :refused(:shortage(:no_onu_id)) => ("no_onu_id", "The port has no free terminal ID.")
    :refused(:shortage(:no_splitter_port)) => ("no_splitter_port", "The splitter is full.")
    :rejected_by_controller(reason) => ("rejected", reason)
    :cancelled => ("cancelled", "It was cancelled before it started.")
  }
}

pub data OfferView is Json { serial: Text, port: Text, from: Text, to: Text, expires_at: Moment }

pub fn offer_view(serial: Str, offer: Offer) -> OfferView {
  OfferView {
    serial,
    port: offer.port,
    from: offer.from,
    to: offer.to,
    expires_at: offer.expires_at,
  }
}

pub data HandoverView is Json { serial: Text, to: Text, at: Moment }
pub data EventView is Json { number: Int, job: JobView? = none, handed_over: HandoverView? = none }

pub fn event_view(number: Int, event: Event) -> EventView {
  match event.news {
    :job(id, job) => EventView { number, job: job_view(id, job) }
    :handed_over(terminal) => EventView {
      number,
      handed_over: HandoverView { serial: terminal.serial, to: terminal.to, at: terminal.at },
    }
  }
}
