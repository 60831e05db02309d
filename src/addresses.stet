// Email addresses as the storyteller is shown them. She tells people apart by these, and a letter
// from another alphabet can look just like a plain one.

// Every address in a reply has this type.
pub type Spelled = Text where it.is_ascii()

// Gives each character outside ASCII by its code, as in lena@ex[U+0430]mple.com. Nobody can join
// with an address that has such brackets in it already.
pub fn spell_out(address: Str) -> Spelled { address.chars.list().map(spell_char).join("") }

fn spell_char(c: Char) -> Text {
  if c <= '\u{7f}' { "{c}" } else { "[U+{Int(c).hex(4).upper_ascii()}]" }
}
