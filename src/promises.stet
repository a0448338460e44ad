// What a provider can expect of a job, in the terms that claims use. It shares no code with
// orders.stet or network.stet, so that one slip can't change both.
import ./network { Change, Network, Refusal, Service }
import ./orders { Action }
import ./ports { Shortage }

// What the provider has in service under this serial.
pub spec fn own_service(network: Network, provider: Str, serial: Str) -> Service? {
  terminal = try network.terminals.row(serial)
  if terminal.provider == provider { terminal.service } else { none }
}

// Whether an offer of the terminal to this provider stands.
pub spec fn is_offered(network: Network, provider: Str, serial: Str, now: Moment) -> Bool {
  network.offers.row(serial) is some(offer) and offer.to == provider and now < offer.expires_at
}

// Whether a terminal that has `service` is already as the action wants it.
pub spec fn is_already_so(action: Action, service: Service?) -> Bool {
  match action {
    :activate(target) =>
      service is some(has) and has.port == target.port and has.profile == target.profile
    :reconfigure(new) | :take_over(new) => service is some(has) and has.profile == new.profile
    :move(new) => service is some(has) and has.port == new.port
    :remove => service is none
  }
}

// Whether the change does what the action asks, no more, and isn't one that's already so.
pub spec fn carries_out(change: Change, action: Action) -> Bool {
  is_new = match change.from_provider {
    some(other) => action is :take_over(_) and other != change.provider
    none => action is not :take_over(_) and not is_already_so(action, change.from)
  }

  is_already_so(action, change.to) and is_new and match action {
    :activate(_) => change.from is none
    :reconfigure(_) | :take_over(_) => change.from?.port == change.to?.port
    :move(_) => change.from?.profile == change.to?.profile
    :remove => true
  }
}

// Whether the reason that's given for a refusal is true. Of two that are, it has to be the first
// that README.md gives.
pub spec fn is_true_reason(
  refusal: Refusal,
  network: Network,
  provider: Str,
  serial: Str,
  action: Action,
  now: Moment,
) -> Bool {
  own = own_service(network, provider, serial)
  may_take = own is none and is_offered(network, provider, serial, now)
  is_busy = network.pending.row(serial) is some(change) and change.provider != provider
  match refusal {
    :misfit(:already_active) => action is :activate(_) | :take_over(_) and own is not none
    :misfit(:not_active) => action is :reconfigure(_) | :move(_) and own is none
    :serial_taken =>
      action is :activate(_) and own is none and is_anothers(network, provider, serial)
    :no_offer => action is :take_over(_) and own is none and not may_take
    :terminal_busy => is_busy and match action {
      :activate(_) => false
      :take_over(_) => may_take
      :reconfigure(_) | :move(_) | :remove => own is not none
    }
    :shortage(shortage) => not is_busy and match (action, own) {
      (:activate(target), none) => is_short(shortage, network, serial, target.port, target.profile)
      (:reconfigure(new), some(has)) => is_short(shortage, network, serial, has.port, new.profile)
      (:move(new), some(has)) => is_short(shortage, network, serial, new.port, has.profile)
      (:take_over(new), none) => may_take
        and network.terminals.row(serial) is some(theirs)
        and is_short(shortage, network, serial, theirs.service.port, new.profile)
      else => false
    }
  }
}

// Whether another provider has the serial in service, or is activating it or taking it over.
pub spec fn is_anothers(network: Network, provider: Str, serial: Str) -> Bool {
  (network.terminals.row(serial) is some(terminal) and terminal.provider != provider)
    or (network.pending.row(serial) is some(change) and change.provider != provider)
}

spec fn is_short(
  shortage: Shortage,
  network: Network,
  serial: Str,
  port: Str,
  profile: Str,
) -> Bool {
  network.ports.row(port) is some(wanted_port)
    and network.profiles.row(profile) is some(wanted_profile)
    and ports.lacks(wanted_port, shortage, serial, wanted_profile.mbps)
}
