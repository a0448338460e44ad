// The whole server, started on data that's as an earlier release left it.
import server/members
import server/rules
import server/saved_state
import server/saved_state_disk
import server/scenarios { FakeResponse, Peers, kill, start, wait }
import ./book { dissolve_backlog }
import ./fake_controller { FakeController }
import ./job_helpers { cancel, status_of, submit, submit_installs, take_over }
import ./main
import ./operators { added, expect_shut_out, listed, logged_in }
import ./scenes { one_offer, restart_as, set_up_cast, settings_for }
import ./state { database }

with scenarios, Peers = FakeController(delay: 1s, capacity_mbps: 100_000)

type OldData = legacy_runs | operators_of_one_role

// Before each start, this makes the data as an earlier release would have left it.
fn with_upgraded_server(old_data: OldData, settings: [Text], scene: fn()) {
  scenarios.run(
    () => {
      write_old_data(old_data) catch e { panic("the old data wasn't written: {e}") }
      main.main()
    },
    settings: settings.map(it => it[..]),
    scene,
  )
}

fn write_old_data(old_data: OldData) {
  with saved_state.Store = saved_state_disk.open(database) {
    match old_data {
      :legacy_runs => database.change(
        rules.no_caller(),
        (state, tx) => dissolve_backlog(edit state.book, edit tx),
      )
      :operators_of_one_role => {
        members.add_admin_from_env("FIRST_NAME", "FIRST_PASSWORD", database, 1)
        members.add_admin_from_env("SECOND_NAME", "SECOND_PASSWORD", database, 1)
      }
    }
  }
}

test "an earlier release's backlog runs, once each, and holds up no command that's sent again" {
  with_upgraded_server(:legacy_runs, settings_for("operator"), () => {
    beta = set_up_cast(one_offer).beta
    Peers.respond_next("A1", List.filled(3, FakeResponse { status: 503, delay_ms: 1_000 }))
    submit(beta, "t", take_over("A1", "fast"))
    submit_installs(beta, "B", 200)
    expect cancel(beta, "B100").status() == 200

    // The later starts come while the first is still moving those runs to the backlog.
    for _ in 0..each(1, 3) {
      kill()
      start([])
      wait(100ms)
    }

    wait(15s)
    expect status_of(beta, "t") == "succeeded" and Peers.log.size < 100
    wait(1m)
    expect beta.get("/terminals?limit=1000").int_at("items.size") == 200
    expect Peers.log.size == 201
  })
}

test "operators from an earlier release can't remove each other, but a new one can remove them" {
  earlier: List<Text> = [
    "FIRST_NAME=ann",
    "FIRST_PASSWORD=ann password",
    "SECOND_NAME=bo",
    "SECOND_PASSWORD=bo password",
  ]
  with_upgraded_server(:operators_of_one_role, earlier + settings_for("bo"), () => {
    (ann, bo) = (logged_in("ann"), logged_in("bo"))
    expect ann.remove(bo).status() == 403 and bo.remove(ann).status() == 403

    third = added("third")
    expect listed(ann.client) == ["ann", "bo", "third"] and bo.remove(third).status() == 403
    expect third.remove(ann).status() == 204 and third.remove(bo).status() == 204
    restart_as("bo")
    expect_shut_out(bo)
  })
}
