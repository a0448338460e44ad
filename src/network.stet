// What the operator's network has to offer.
import server/store
import ./ports { Limits, Mbps, Port }

pub data Profile { mbps: Mbps }

pub type Network {
  pub readonly profiles: store.Table<Text, Profile> = store.Table(),
  pub readonly ports: store.Table<Text, Port> = store.Table(),
}

pub Network is store.Tables { may edit }

pub fn Network.new() -> Network { Network {} }

// Returns false if the name belongs to a different profile. A profile never changes, since that
// would change what's committed on every port that uses it.
pub fn Network.define_profile(edit self, name: Str, profile: Profile) -> Bool {
  if @profiles.get(name) is some(existing) { return existing == profile }
  @profiles.insert(name, profile)
  true
}

// Adds a port or changes its limits. Returns false if what's held on it doesn't fit them.
pub fn Network.define_port(edit self, name: Str, limits: Limits) -> Bool {
  var port = @ports.get(name) else Port(limits)
  if not port.resize(limits) { return false }
  @ports.put(name, port)
  true
}
