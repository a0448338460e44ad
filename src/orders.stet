// What a provider can ask for, and what each request means for a terminal.
import codec
import format { Flat }
import json { Json }
import ./names { Name }

// A terminal's serial number, in one spelling, so that another can't get it a second ID.
pub type Serial { pub readonly text: Text }

pub Serial is Shown {
  fn text(self) -> Text { @text }
}

pub Serial is FromText {
  misfit = "must be 1 to 64 letters and digits"

  fn read(text: Str) -> Serial? {
    if not (1 <= text.size <= 64 and text.bytes.all(byte => byte.is_letter() or byte.is_digit())) {
      return none
    }

    Serial { text: (with_vendor_in_letters(text) else text).upper_ascii() }
  }
}

// A PON serial is a vendor's four letters and eight hex digits, as in ALCL1234ABCD. Some labels
// print the letters in hex too, as in 414C434C1234ABCD.
fn with_vendor_in_letters(text: Str) -> Text? {
  if text.size != 16 { return none }
  vendor = (try codec.from_hex(text))[..4]
  if not vendor.all(byte => byte is 'A'..='Z') { return none }
  "{vendor.utf8_lossy()}{text[8..]}"
}

// Where a terminal is connected, and with what service.
pub data Target { port: Name, profile: Name }
pub data NewProfile { profile: Name }
pub data NewPort { port: Name }

pub type Action = activate(Target) | reconfigure(NewProfile) | move(NewPort) | remove
pub Action is Json { tag = :member("action") }

pub table Action.name(self) -> Str {
  :activate(_)    => "activate"
  :reconfigure(_) => "reconfigure"
  :move(_)        => "move"
  :remove         => "remove"
}

pub data Order { serial: Serial, action: Flat<Action> }
pub Order is Json

pub type Misfit = already_active | not_active

// Returns what the provider wants in place of `current`, where none is "not in service".
pub fn Action.target(self, current: Target?) -> Target? {
  // Only a removal cuts a subscriber off, and only an activation connects one.
  claim if succeeds { (result is none) == (self is :remove) }
  claim if succeeds and current is none and result is not none { self is :activate(_) }

  // An activation never alters a terminal that's in service.
  claim if succeeds and self is :activate(_) and current is not none { result == current }

  match self {
    :activate(wanted) => {
      if current is some(active) and active != wanted { fail Misfit.already_active }
      wanted
    }
    :reconfigure(new) => Target { ..(current else fail Misfit.not_active), profile: new.profile }
    :move(new) => Target { ..(current else fail Misfit.not_active), port: new.port }
    :remove => none
  }
}

// Once an action has been carried out, the same action asks for nothing new.
pub proof fn repeating_asks_for_nothing_new(action: Action, before: Target?, after: Target?) {
  require (action.target(before) == after) catch _ { false }
  claim (action.target(after) == after) catch _ { false }
}
