fn read_back(spelled: Str) -> Text {
  (plain, some(rest)) = spelled.cut_text("[U+") else return Text(spelled)
  (code, some(after)) = rest.cut(']') else panic("a code is closed")
  c = Char.of(u32(code.parse_digits(16) else panic("a code is in hex"))) else panic("that's a code")
  "{plain}{c}{read_back(after)}"
}

test "no two addresses are spelled alike, and a plain one is left as it is" (address: Text) {
  // The server refuses these, as src/family.tests checks.
  if address.contains("[U+") { return }

  expect read_back(spell_out(address)) == address
  expect (spell_out(address) == address) == address.is_ascii()
}

expect spell_out("~\u{7f}\u{80}u\u{308}\u{10ffff}") == "~\u{7f}[U+0080]u[U+0308][U+10FFFF]"
