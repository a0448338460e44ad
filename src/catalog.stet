// The routes for ports and service profiles, which the operator defines and providers choose from.
import error
import format
import json { Json }
import server/http { Later, Request, Response, SignedIn, Staff }
import server/verbs { Verbs }
import ./access
import ./names { Name }
import ./network { Profile }
import ./paging { Listing, PageQuery, read_query }
import ./ports { Limits, Mbps }
import ./state { database }

pub fn add_routes(edit router: http.Router<Text>) {
  router.write("PUT /profiles/:name", define_profile)
  router.write("PUT /ports/:name", define_port)
  router.with(access.keys_too, group => {
    group.read("GET /profiles", list_profiles)
    group.read("GET /ports", list_ports)
  })
}

data ProfileDefinition is Json { mbps: Mbps }
data ProfileView is Json { name: Text, mbps: Int }

fn define_profile(
  operator: Staff<Text>,
  request: Request,
  name: Name,
  definition: ProfileDefinition,
) -> Response {
  database.write(request, operator, (state, _) => {
    if not state.network.define_profile(name, Profile { mbps: definition.mbps }) {
      fail error.conflict("A profile can't be changed. Add another.", code: "profile_exists")
    }

    http.json_of(200, ProfileView { name, mbps: definition.mbps })
  })
}

fn list_profiles(
  _: SignedIn<Text>,
  request: Request,
  query: Later<PageQuery>,
) -> Listing<ProfileView> {
  page = read_query(request, query)
  database.read(request, state => {
    page.of_rows(state.network.profiles.all(), (name, profile) => {
      ProfileView { name, mbps: profile.mbps }
    })
  })
}

// Providers see this, so it says nothing of how much their competitors have sold.
data PortView is Json { name: Text, limits: format.Flat<Limits> }

fn define_port(operator: Staff<Text>, request: Request, name: Name, limits: Limits) -> Response {
  database.write(request, operator, (state, _) => {
    if not state.network.define_port(name, limits) {
      fail error.conflict("The terminals on this port don't fit those limits.", code: "port_in_use")
    }

    http.json_of(200, PortView { name, limits: format.Flat(limits) })
  })
}

fn list_ports(_: SignedIn<Text>, request: Request, query: Later<PageQuery>) -> Listing<PortView> {
  page = read_query(request, query)
  database.read(request, state => {
    page.of_rows(state.network.ports.all(), (name, port) => {
      PortView { name, limits: format.Flat(port.limits) }
    })
  })
}
