// What the operator's network has to offer.
import server/store
import ./ports { Mbps }

pub data Profile { mbps: Mbps }

pub type Network { pub readonly profiles: store.Table<Text, Profile> = store.Table() }
pub Network is store.Tables { may edit }

pub fn Network.new() -> Network { Network {} }

// Returns false if the name belongs to a different profile. A profile never changes, since that
// would change what's committed on every port that uses it.
pub fn Network.define_profile(edit self, name: Str, profile: Profile) -> Bool {
  if @profiles.get(name) is some(existing) { return existing == profile }
  @profiles.insert(name, profile)
  true
}
