// Sets up a scene, which is a test that runs the real server on a simulated network, disk and
// clock. The helpers for what a scene does next are in job_helpers.tests and offer_helpers.tests.
import json
import time
import server/scenarios {
  Reply, TestClient, anonymous, as_user, checkpoint, move_clock, peer_address,
}
import ./job_helpers { activate, run_job }
import ./main
import ./offer_helpers { offer }

pub fn with_server(scene: fn()) { with_first_operator("operator", scene) }

pub fn with_first_operator(name: Str, scene: fn()) {
  scenarios.run(main.main, settings: settings_for(name).map(it => it[..]), scene)
}

pub fn settings_for(operator: Str) -> List<Text> {
  [
    "OPERATOR_NAME={operator}",
    "OPERATOR_PASSWORD={operator} password",
    "CONTROLLER_URL={peer_address("controller")}",
    "CONTROLLER_TOKEN=controller-token",
  ]
}

// Restarts the service with this operator's name and password.
pub fn restart_as(name: Str) {
  scenarios.start(["OPERATOR_NAME={name}", "OPERATOR_PASSWORD={name} password"])
}

// A scene reads the clock in whole milliseconds, so this may set it up to 1 ms late.
pub fn set_clock(to: Str) {
  move_clock((time.parse(to) else panic("it isn't a time")) - Moment.from_ms(checkpoint().at))
}

pub fn log_in(name: Str) -> TestClient {
  as_user(name)
    .with_login(anonymous().post("/login", "name={name}&password={name}+password", :form))
}

pub fn put_port(
  operator: TestClient,
  name: Str,
  last_onu_id: Int = 128,
  splitter_ports: Int = 64,
  capacity_mbps: Int = 1_000,
  first_onu_id: Int = 1,
) -> Reply {
  limits = json.object()
    .put("first_onu_id", first_onu_id)
    .put("last_onu_id", last_onu_id)
    .put("splitter_ports", splitter_ports)
    .put("capacity_mbps", capacity_mbps)
  operator.put("/ports/{name}", limits.finish())
}

pub fn add_staff(operator: TestClient, provider: Str, name: Str) -> Reply {
  login = json.object().put("name", name).put("password", "{name} password")
  operator.post("/providers/{provider}/staff", login.finish())
}

// Adds a provider, and returns one of its staff, who has the same name.
pub fn add_provider(operator: TestClient, name: Str) -> TestClient {
  expect operator.post("/providers", json.object().put("name", name).finish()).status() == 201
  expect add_staff(operator, name, name).status() == 201
  log_in(name)
}

pub fn make_key(staff: TestClient) -> Reply {
  body = json.object().put("label", "script").put("password", "{staff.name} password")
  staff.post("/keys", body.finish())
}

// Returns a script that uses the key in this reply.
pub fn script_with(key: Reply) -> TestClient {
  as_user("script").with_header("authorization", "Bearer {key.text_at("key")}")
}

pub data PortPlan {
  name: Text,
  splitter_ports: Int,
  capacity_mbps: Int,
  first_onu_id: Int = 0,
  last_onu_id: Int = 127,
}

pub table ProfilePlan | mbps: Int {
  slow                | 50
  home                | 100
  office              | 100
  fast                | 200
  pro                 | 600
  max                 | 1_000
}

// What a scene starts with. Keep it small, since a longer scene is tried with fewer faults.
pub data Layout {
  ports: List<PortPlan>,
  profiles: List<ProfilePlan>,
  // Acme has activated this many of A1, A2 and A3 on p1 with "home", as jobs "a", "b" and "c".
  terminals: Int = 0,
  offers_a1_to_beta: Bool = false,
}

const two_ports = Layout {
  ports: ["p1", "p2"].map(name => PortPlan {
    name,
    splitter_ports: 64,
    capacity_mbps: 1_000,
    first_onu_id: 1,
    last_onu_id: 128,
  }),
  profiles: [:home, :pro, :max],
}

pub const one_terminal = Layout {
  ports: ["p1", "p2"].map(name => PortPlan { name, splitter_ports: 8, capacity_mbps: 1_000 }),
  profiles: [:slow, :home, :fast],
  terminals: 1,
}

// The terminals have IDs 0 to 2 and splitter ports 1 to 3, and leave 100 Mbit/s free on p1.
pub const full_splitter = Layout {
  ports: ["p1", "p2"].map(name => PortPlan { name, splitter_ports: 3, capacity_mbps: 400 }),
  profiles: [:slow, :home, :fast, :max],
  terminals: 3,
}

// Port p1 has capacity for one more terminal, and p2 has just one splitter port.
pub const tight_ports = Layout {
  ports: [
    PortPlan { name: "p1", splitter_ports: 8, capacity_mbps: 200 },
    PortPlan { name: "p2", splitter_ports: 1, capacity_mbps: 1_000 },
  ],
  profiles: [:home, :office],
  terminals: 1,
}

// The fake controller has to be given this capacity too.
pub const large_ports = Layout {
  ports: ["p1", "p2", "p3"].map(name => {
    PortPlan { name, splitter_ports: 256, capacity_mbps: 100_000, last_onu_id: 255 }
  }),
  profiles: [:home, :fast],
}

pub const one_offer = Layout { ..large_ports, terminals: 1, offers_a1_to_beta: true }

// Defines the layout's ports and profiles, and returns the operator.
pub fn set_up_network(layout: Layout = two_ports) -> TestClient {
  operator = log_in("operator")
  for port in layout.ports {
    defined = put_port(
      operator, port.name, port.last_onu_id, port.splitter_ports, port.capacity_mbps,
      port.first_onu_id,
    )
    expect defined.status() == 200
  }

  for profile in layout.profiles {
    body = json.object().put("mbps", profile.mbps).finish()
    expect operator.put("/profiles/{profile.name}", body).status() == 200
  }

  operator
}

// The operator, and one of the staff of each of three providers.
pub data Cast { operator: TestClient, acme: TestClient, beta: TestClient, gamma: TestClient }

pub fn set_up_cast(layout: Layout) -> Cast {
  operator = set_up_network(layout)
  acme = add_provider(operator, "acme")
  for i in 0..layout.terminals { _ = run_job(acme, ["a", "b", "c"][i], activate("A{i + 1}")) }
  (beta, gamma) = (add_provider(operator, "beta"), add_provider(operator, "gamma"))
  if layout.offers_a1_to_beta { expect offer(acme, "A1", "beta").status() == 200 }
  Cast { operator, acme, beta, gamma }
}

pub fn with_cast(layout: Layout, scene: fn(Cast)) { with_server(() => scene(set_up_cast(layout))) }

// Returns a port's committed and reserved capacity.
pub fn usage(operator: TestClient, port: Str) -> (Int, Int) {
  reply = operator.get("/ports/{port}/usage")
  (reply.int_at("committed_mbps"), reply.int_at("reserved_mbps"))
}

// Returns the serial that has the port's highest ID in use, and its provider, as in "A3 beta".
pub fn last_slot(operator: TestClient, port: Str) -> Text {
  reply = operator.get("/ports/{port}/usage")
  slot = "slots.{reply.int_at("slots.size") - 1}"
  "{reply.text_at("{slot}.serial")} {reply.text_at("{slot}.provider")}"
}
