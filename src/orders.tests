test "a serial has one spelling" {
  spelling = each("ALCL1234ABCD", "alcl1234abcd", "414C434C1234ABCD", "414c434c1234abcd")
  expect Serial.read(spelling)?.text == "ALCL1234ABCD"
}

const vendor_chars = "ABCDEFGHIJKLMNOPQRSTUVWXYZ0123456789"

type VendorChar = Int where 0 <= it < vendor_chars.size

// It draws a vendor's code, and then tries every byte in each of its four places.
test "a serial's spellings are read as one, and no other serial is taken for it" (
  drawn: [VendorChar; 4],
  number: u32,
) {
  digits = codec.hex(number.be_bytes()).upper_ascii()
  for place in 0..4 {
    for byte in 0..256 {
      var vendor = drawn.map(at => vendor_chars[at])
      vendor[place] = u8(byte)
      long = "{codec.hex(vendor).upper_ascii()}{digits}"
      shown = if vendor_chars.has(u8(byte)) { "{vendor.utf8_lossy()}{digits}" } else { long }
      for spelling in [long, long.lower_ascii(), shown, shown.lower_ascii()] {
        expect Serial.read(spelling)?.text == shown
      }
    }
  }
}

expect Serial.read("00112233aabbccdd")?.text == "00112233AABBCCDD"
expect Serial.read(each("", "ALCL:1234ABCD", "ALCL1234ABCD ", "é", "A".repeat(65))) is none

test "a serial reads back as it's written" (text: Text) {
  if Serial.read(text) is some(serial) { expect Serial.read(serial.text) == some(serial) }
}

test "an order names its action, and has just that action's fields" {
  order = json.decode_strict<Order>(`{"serial":"a1","action":"move","port":"p2"}`)
  expect order.serial.text == "A1" and order.action.value == :move(NewPort { port: "p2" })

  wrong = each(
    `{"serial":"a1","action":"move"}`,
    `{"serial":"a1","action":"move","port":"p2","profile":"home"}`,
    `{"serial":"a1","action":"remove","port":"p2"}`,
    `{"serial":"a1","action":"reboot"}`,
    `{"action":"remove"}`,
  )
  expect json.decode_strict<Order>(wrong) fails json.Error { .. }
}

test "a reconfiguration keeps the port, a move keeps the profile, and both need a terminal" {
  current = Target { port: "p1", profile: "home" }
  faster = Action.reconfigure(NewProfile { profile: "pro" })
  elsewhere = Action.move(NewPort { port: "p2" })
  expect faster.target(current) == some(Target { port: "p1", profile: "pro" })
  expect elsewhere.target(current) == some(Target { port: "p2", profile: "home" })
  expect each(faster, elsewhere).target(none) fails :not_active
  expect Action.activate(Target { ..current, port: "p2" }).target(current) fails :already_active
}
