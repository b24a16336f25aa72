// The categories Cc, Cf, Zs, Zl and Zp, and Default_Ignorable_Code_Point, in Unicode 17.
fn is_listed(code: Int) -> Bool {
  match code {
    0..=0x20 | 0x7f..=0xa0 | 0xad | 0x34f | 0x600..=0x605 | 0x61c | 0x6dd | 0x70f => true
    0x890..=0x891 | 0x8e2 | 0x115f..=0x1160 | 0x1680 | 0x17b4..=0x17b5 | 0x180b..=0x180f => true
    0x2000..=0x200f | 0x2028..=0x202f | 0x205f..=0x206f | 0x3000 | 0x3164 => true
    0xfe00..=0xfe0f | 0xfeff | 0xffa0 | 0xfff0..=0xfffb | 0x110bd | 0x110cd => true
    0x13430..=0x1343f | 0x1bca0..=0x1bca3 | 0x1d173..=0x1d17a | 0xe0000..=0xe0fff => true
    else => false
  }
}

test "of all characters, just those that Unicode lists and the reserved ones are illegible" {
  for code in 0..=0x10ffff {
    c = Char.of(u32(code)) else continue
    reserved = 0x10fe80 <= code <= 0x10feff
    expect (code, is_illegible(c), is_reserved(c)) == (code, is_listed(code) or reserved, reserved)
    expect (code, is_invisible(c)) == (code, is_listed(code))
    expect is_illegible(c) or not c.is_unsafe_to_print()
  }
}
