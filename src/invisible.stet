// Characters that a reviewer can't see, and that could make two different names look like one.
import unicode

pub fn is_invisible(c: Char) -> Bool {
  // Nearly all of a file is printable ASCII, which needs no lookup.
  if c is '!'..='~' { return false }
  match unicode.category(c) {
    :control | :format | :space_separator | :line_separator | :paragraph_separator => true
    else => unicode.is_default_ignorable(c)
  }
}

pub spec fn is_visible(name: [u8]) -> Bool {
  every c: Char { not (is_invisible(c) and utf8_chars(name).has(Int(c))) }
}
