// The names by which callers refer to things, and the notes that they write about them.
//
// In every module, a lookup that ends in `_or_refuse` fails with `bad_field` for a name that it
// doesn't know. Any other `find` returns none, or leaves that name out.
import error

// A name fits in a path with no escaping.
pub type Name = Text
  where is_name(it),
    "must be 1 to 64 letters, digits, '-', '_' or '.', starting with a letter or digit"

fn is_name(text: Str) -> Bool {
  1 <= text.size <= 64
    and is_alphanumeric(text[0])
    and text.bytes.all(byte => is_alphanumeric(byte) or byte is '-' | '_' | '.')
}

fn is_alphanumeric(byte: u8) -> Bool { byte.is_letter() or byte.is_digit() }

expect is_name(each("TH-100", "iec_62368.1", "x".repeat(64)))
expect not is_name(each("", "..", "a/b", "a b", "é", "x".repeat(65)))

pub type Note = Text
  where not it.is_blank() and it.char_count() <= 500, "must be 1 to 500 characters"

pub fn taken() -> error.Error { error.conflict("That name is taken.", code: "name_taken") }

pub fn bad_field(field: Str, reason: error.Sentence) -> error.Error {
  error.with_field(error.bad_request(reason), field)
}
