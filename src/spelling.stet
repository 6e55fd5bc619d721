// How a report writes a record's type or a hold's name, which may be in any encoding.

// If it isn't UTF-8, each byte outside ASCII is written as \xNN, since U+FFFD in their place would
// add different types together.
pub fn of(raw: [u8]) -> Text {
  claim if is_utf8(raw) { result == raw }

  if raw.utf8() is some(text) { return text }
  var spelled = ""
  for byte in raw {
    spelled.add(if byte < 0x80 { "{Char(byte)}" } else { "\\x{Int(byte).hex(2)}" })
  }

  spelled
}
