// What a provider can ask for, and what each request means for a terminal.
import codec
import format { Flat }
import json { Json }
import ./names { Name }

// A terminal's serial number, in one spelling, so that another can't get it a second ID.
pub type Serial { pub readonly text: Text }

pub Serial is Shown {
  fn text(self) -> Text { @text }
}

pub Serial is FromText {
  misfit = "must be 1 to 64 letters and digits"

  fn read(text: Str) -> Serial? {
    if not (1 <= text.size <= 64 and text.bytes.all(byte => byte.is_letter() or byte.is_digit())) {
      return none
    }

    Serial { text: (short_form(text) else text).upper_ascii() }
  }

  // A saved job keeps its spelling, even one that `read` would now shorten, since its line, its
  // reservation and the controller know the terminal by that.
  fn read_saved(text: Str) -> Serial? { Serial { text } }
}

// A PON serial is a vendor's code of four capital letters or digits, and then eight hex digits, as
// in H3CT1234ABCD. Some labels print the code in hex too, as in 483343541234ABCD.
fn short_form(text: Str) -> Text? {
  if text.size != 16 { return none }
  vendor = (try codec.from_hex(text))[..4]
  if not vendor.all(byte => byte is 'A'..='Z' | '0'..='9') { return none }
  "{vendor.utf8_lossy()}{text[8..]}"
}

// Where a terminal is connected, and with what service.
pub data Target { port: Name, profile: Name }
pub data NewProfile { profile: Name }
pub data NewPort { port: Name }

pub type Action =
  | activate(Target)
  | reconfigure(NewProfile)
  | move(NewPort)
  | remove
  | take_over(NewProfile)

pub Action is Json { tag = :member("action") }

pub table Action.name(self) -> Str {
  :activate(_)    => "activate"
  :reconfigure(_) => "reconfigure"
  :move(_)        => "move"
  :remove         => "remove"
  :take_over(_)   => "take_over"
}

pub data Order { serial: Serial, action: Flat<Action> }
pub Order is Json

// Whether this is the saved order again, whose serial may be in a spelling that's now shortened.
pub fn Order.repeats(self, saved: Order) -> Bool {
  claim if self == saved { result }
  claim if result { @action == saved.action }

  @action == saved.action
    and (@serial == saved.serial or some(@serial) == Serial.read(saved.serial.text))
}

pub type Misfit = already_active | not_active

// Returns what the provider wants in place of `current`, where none is "not in service". This is
// about its own terminals, so what a take-over wants of another's is left to network.stet.
pub fn Action.target(self, current: Target?) -> Target? {
  // Only a removal cuts a subscriber off, and only an activation connects one.
  claim if succeeds { (result is none) == (self is :remove) }
  claim if succeeds and current is none and result is not none { self is :activate(_) }

  // An activation or a take-over never alters a terminal that the provider has in service.
  claim if succeeds and self is :activate(_) | :take_over(_) and current is not none {
    result == current
  }

  match self {
    :activate(wanted) => {
      if current is some(active) and active != wanted { fail Misfit.already_active }
      wanted
    }
    :reconfigure(new) => Target { ..(current else fail Misfit.not_active), profile: new.profile }
    :move(new) => Target { ..(current else fail Misfit.not_active), port: new.port }
    :remove => none
    :take_over(new) => {
      active = current else fail Misfit.not_active
      if active.profile != new.profile { fail Misfit.already_active }
      active
    }
  }
}

// Once an action has been carried out, the same action asks for nothing new.
pub proof fn repeating_asks_for_nothing_new(action: Action, before: Target?, after: Target?) {
  require (action.target(before) == after) catch _ { false }
  claim (action.target(after) == after) catch _ { false }
}
