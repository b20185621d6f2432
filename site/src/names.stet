// What a drawn shape is called.
import unicode

pub const longest_name = 24
pub const default_name: Name = "My shape"

pub type Name = Text where 1 <= it.char_count() <= longest_name

// It's none if the name is too long.
pub fn name_from(typed: Str) -> Name? {
  trimmed = unicode.trim(typed)
  if trimmed.is_empty() { default_name } else { Name.of(trimmed) }
}

expect name_from("") == "My shape" and name_from(" \u{3000}\u{a0}") == "My shape"
expect name_from(" Diamond ") == "Diamond"
expect name_from("🦊".repeat(24)) is not none and name_from("a".repeat(25)) is none
