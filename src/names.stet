// The names by which callers refer to things.
import error

// A name fits in a path with no escaping.
pub type Name = Text
  where is_name(it),
    "must be 1 to 64 letters, digits, '-', '_' or '.', starting with a letter or digit"

fn is_name(text: Str) -> Bool {
  1 <= text.size <= 64
    and is_alphanumeric(text[0])
    and text.bytes.all(byte => is_alphanumeric(byte) or byte is '-' | '_' | '.')
}

fn is_alphanumeric(byte: u8) -> Bool { byte.is_letter() or byte.is_digit() }

expect is_name(each("TH-100", "iec_62368.1", "x".repeat(64)))
expect not is_name(each("", "..", "a/b", "a b", "é", "x".repeat(65)))

pub fn taken() -> error.Error { error.conflict("That name is taken.", code: "name_taken") }
