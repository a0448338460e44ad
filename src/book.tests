import json

fn removal() -> Order { json.decode<Order>(`{"action":"remove","serial":"A1"}`) }

test "each provider has its own quota, and a repeat doesn't count" {
  var book = Book(), tx = saved_state.fake_tx("", Moment.epoch())
  for id in ["1", "2"] {
    expect book.submit(edit tx, ("acme", id), removal(), 2) is :accepted(_)
  }

  expect book.submit(edit tx, ("acme", "3"), removal(), 2) is :too_many
  expect book.submit(edit tx, ("acme", "2"), removal(), 2) is :repeat(_)
  expect book.submit(edit tx, ("bolt", "3"), removal(), 2) is :accepted(_)
}
