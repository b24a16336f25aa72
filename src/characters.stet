// Which characters a name or a file may not have.
import unicode
import ./mistakes { Source, invalid }

// A reviewer can't see these, so they could make two different names look like one.
fn is_invisible(c: Char) -> Bool {
  match unicode.category(c) {
    :control | :format | :space_separator | :line_separator | :paragraph_separator => true
    else => unicode.is_default_ignorable(c)
  }
}

// Stet uses these private-use characters to stand for bytes that aren't UTF-8. So a name with one
// would be changed on its way to a checker's COUNTY, or to the log.
fn is_reserved(c: Char) -> Bool { c is '\u{10fe80}'..='\u{10feff}' }

// No name may have one of these.
pub fn is_illegible(c: Char) -> Bool {
  // Nearly all names are printable ASCII, which needs no lookup.
  c is not '!'..='~' and (is_invisible(c) or is_reserved(c))
}

// Nor may a file, apart from the white space that separates its words and lines.
fn is_forbidden(c: Char) -> Bool {
  // This runs on every character of every file, so printable ASCII is let by in one test.
  c is not ' '..='~' | '\t' | '\n' | '\r' | '\u{c}' and is_illegible(c)
}

pub fn refuse_forbidden_characters(source: Source, file: Str) {
  claim succeeds == every text in file.lines() { is_allowed(text) }
  claim if succeeds { has_legible_words(file) }

  // `lines` drops one byte-order mark, which spreadsheets put at the start of what they export.
  for index, text in file.lines() {
    if text.chars.first_where(is_forbidden) is some(c) {
      code = Int(c).hex(4).upper_ascii()
      kind: LogLine = if is_reserved(c) { "reserved" } else { "invisible" }
      fail invalid(source, index + 1, "it has the {kind} character U+{code}")
    }

    proof words_are_legible(text)
  }
}

// The rest are terms for claims, and proofs.

pub spec fn is_legible(name: [u8]) -> Bool {
  every c: Char { not (is_illegible(c) and utf8_chars(name).has(Int(c))) }
}

pub spec fn has_legible_words(file: Str) -> Bool {
  every text in file.lines() {
    every word in text.word_list() { is_legible(word) }
  }
}

spec fn is_allowed(line: [u8]) -> Bool {
  every c: Char { not (is_forbidden(c) and utf8_chars(line).has(Int(c))) }
}

// A line's words have only its characters, and none of those that separate them.
proof fn words_are_legible(line: [u8]) {
  require is_utf8(line), is_allowed(line)
  claim every word in line.word_list() { is_legible(word) }
  decreases line.size

  start = line.word_start(0)
  if start == line.size { return }
  end = line.word_end(start + 1)
  utf8_chars_cut(line, end)
  utf8_chars_cut(line[..end], start)
  decodes_to_no_space(line[start..end])
  words_are_legible(line[end..])
}

proof fn decodes_to_no_space(word: [u8]) {
  require is_utf8(word), every byte in word { not byte.is_space() }
  claim every code in utf8_chars(word) { code is not 0x20 | 0x9 | 0xa | 0xd | 0xc }
  decreases word.size

  if word.is_empty() { return }
  decodes_to_no_space(word[utf8_width(word[0])..])
}
