// Email addresses as the storyteller is shown them. She tells people apart by these, and a letter
// from another alphabet can look just like a plain one.

// Every address in a reply has this type.
pub type Spelled = Text where it.is_ascii()
