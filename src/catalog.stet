// The routes for the service profiles, which the operator defines.
import error
import json { Json }
import server/http { Request, Response, Staff }
import server/verbs { Verbs }
import ./names { Name }
import ./network { Profile }
import ./ports { Mbps }
import ./state { database }

pub fn add_routes(edit router: http.Router<Text>) {
  router.write("PUT /profiles/:name", put_profile)
}

data NewProfile is Json { mbps: Mbps }
data ProfileView is Json { name: Text, mbps: Int }

fn put_profile(operator: Staff<Text>, request: Request, name: Name, new: NewProfile) -> Response {
  database.write(request, operator, (state, _) => {
    if not state.network.define_profile(name, Profile { mbps: new.mbps }) {
      fail error.conflict("A profile can't be changed. Add another.", code: "profile_exists")
    }

    http.json_of(200, ProfileView { name, mbps: new.mbps })
  })
}
