const small = Limits { first_onu_id: 5, last_onu_id: 7, splitter_ports: 8, capacity_mbps: 100 }

test "a serial gets the lowest ID and splitter port that are free" {
  var port = Port(small)
  expect port.hold("A", 10) == Slot { onu_id: 5, splitter_port: 1, mbps: 10 }
  expect port.hold("B", 10) == Slot { onu_id: 6, splitter_port: 2, mbps: 10 }
  port.shrink("A", none)
  expect port.hold("C", 10) == Slot { onu_id: 5, splitter_port: 1, mbps: 10 }
  expect port.hold("D", 10) == Slot { onu_id: 7, splitter_port: 3, mbps: 10 }
  expect port.hold("E", 10) fails :no_onu_id
}

test "the splitter can run out before the IDs do" {
  var port = Port(Limits { ..small, splitter_ports: 1 })
  _ = port.hold("A", 10)
  expect port.hold("B", 10) fails :no_splitter_port
}

test "a port can be filled exactly, and a serial's own share counts once" {
  var port = Port(small)
  _ = port.hold("A", 60)
  expect port.hold("B", 41) fails :no_capacity
  expect port.hold("A", 101) fails :no_capacity
  expect port.hold("A", 100) == Slot { onu_id: 5, splitter_port: 1, mbps: 100 }
  expect port.hold("A", 20).mbps == 100

  port.shrink("A", 20)
  expect port.hold("B", 80).mbps == 80
}

test "new limits have to fit what's held" {
  var port = Port(small)
  for serial in ["A", "B"] { _ = port.hold(serial, 30) }
  expect not port.resize(
    each(
      Limits { ..small, first_onu_id: 6 },
      Limits { ..small, last_onu_id: 5 },
      Limits { ..small, splitter_ports: 1 },
      Limits { ..small, capacity_mbps: 59 },
    )
  )
  expect port.resize(Limits { ..small, last_onu_id: 6, splitter_ports: 2, capacity_mbps: 60 })
}
