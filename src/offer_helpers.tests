// Helpers with which a scene makes and withdraws offers, and reads offers and hand-overs.
import json { Json }
import server/scenarios { Reply, TestClient }

pub fn offer(provider: TestClient, serial: Str, to: Str) -> Reply {
  provider.put("/terminals/{serial}/offer", json.object().put("to", to).finish())
}

pub fn withdraw(provider: TestClient, serial: Str) -> Reply {
  provider.delete("/terminals/{serial}/offer")
}

// Returns each offer that's listed, as in "A3 p1 acme beta".
pub fn offers_of(provider: TestClient) -> List<Text> {
  reply = provider.get("/offers")
  List.filled_by(reply.int_at("items.size"), i => {
    ["serial", "port", "from", "to"].map(field => reply.text_at("items.{i}.{field}")).join(" ")
  })
}

data Handover is Json { serial: Text, to: Text }
data Event is Json { handed_over: Handover? }
data Feed is Json { items: List<Event> }

// Returns each hand-over that the provider has been told of, as in "A3 beta".
pub fn handovers(provider: TestClient) -> List<Text> {
  feed = json.decode<Feed>(provider.get("/events?limit=1000").body)
  feed.items.filter_map(event => event.handed_over.map(told => "{told.serial} {told.to}"))
}
