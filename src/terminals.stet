// The routes that show what's in service: a provider's own terminals, and for the operator, a port.
import error
import json { Json }
import server/http { Later, Request, Staff }
import server/verbs { Verbs }
import ./access { Provider }
import ./names { Name }
import ./network
import ./orders { Serial }
import ./paging { Listing, PageQuery, read_query }
import ./state { State, database }
import ./views { TerminalView, terminal_view }

pub fn add_routes(edit router: http.Router<Text>) {
  router.read("GET /ports/:name/usage", show_usage)
  router.with(access.keys_too, group => {
    group.read("GET /terminals", list)
    group.read("GET /terminals/:serial", show)
  })
}

fn show(provider: Provider, request: Request, serial: Serial) -> TerminalView {
  database.read(request, state => own_terminal(state, provider.name, serial))
}

pub fn own_terminal(state: State, provider: Str, serial: Serial) -> TerminalView {
  service = error.found(state.network.service_of(provider, serial.text))
  terminal_view(serial.text, service)
}

fn list(provider: Provider, request: Request, query: Later<PageQuery>) -> Listing<TerminalView> {
  page = read_query(request, query)
  database.read(request, state => {
    rows = state.network.terminals.all_with_key(it => it.provider, provider.name)
    page.of_rows(rows, (serial, terminal) => terminal_view(serial, terminal.service))
  })
}

data SlotView is Json {
  serial: Text,
  provider: Text,
  onu_id: Int,
  splitter_port: Int,
  committed_mbps: Int,
  reserved_mbps: Int,
}

data Usage is Json {
  capacity_mbps: Int,
  committed_mbps: Int,
  reserved_mbps: Int,
  slots: List<SlotView>,
}

fn show_usage(_: Staff<Text>, request: Request, name: Name) -> Usage {
  database.read(request, state => {
    port = error.found(state.network.ports.get(name))
    slots = port.slots.map((serial, slot) => {
      terminal = state.network.terminals.get(serial)
      provider = terminal?.provider else state.network.pending.get(serial)?.provider
      committed_mbps = network.slot_on(name, terminal?.service)?.mbps else 0
      SlotView {
        serial,
        provider: provider else panic("a slot is in service or reserved"),
        onu_id: slot.onu_id,
        splitter_port: slot.splitter_port,
        committed_mbps,
        reserved_mbps: slot.mbps - committed_mbps,
      }
    })

    Usage {
      capacity_mbps: port.limits.capacity_mbps,
      committed_mbps: slots.sum(slot => slot.committed_mbps),
      reserved_mbps: slots.sum(slot => slot.reserved_mbps),
      slots: slots.sorted_by(slot => slot.onu_id),
    }
  })
}
