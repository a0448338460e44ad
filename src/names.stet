// The names that callers give to things.

// The name of a provider, a port, a profile or a job. Each can stand in a URL's path as it is.
pub type Name = Text
  where is_name(it),
    "must be 1 to 100 letters, digits, dots, hyphens and underscores, and start with a letter or digit"

fn is_name(text: Str) -> Bool {
  1 <= text.size <= 100
    and is_letter_or_digit(text[0])
    and text.bytes.all(byte => is_letter_or_digit(byte) or byte is '.' | '-' | '_')
}

fn is_letter_or_digit(byte: u8) -> Bool { byte.is_letter() or byte.is_digit() }

expect Name.of("olt-1.3_b") is not none
expect Name.of(each("", "..", "-a", "1/1/3", "a b", "é")) is none
