// What a user, a plan or a file server may be called.

const name_characters = ascii_set_where(c => c.is_letter() or c.is_digit() or "._-@".has(c))

// A user's login name on the file servers, or a plan's or a file server's name.
pub type Name = Text where is_name(it), "must be 1 to 64 letters, digits or . _ - @"

// No path can name "." or "..", so an admin could never remove such a user if a report added one.
pub fn is_name(text: Str) -> Bool {
  1 <= text.size <= 64
    and text.bytes.all(c => name_characters.has(c))
    and text != "."
    and text != ".."
}
