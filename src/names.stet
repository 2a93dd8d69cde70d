import unicode

// The name of a person, a place, a gate or a group.
pub type Name = Text
  where is_name(it), "must be 1 to 60 printable characters, with no space at an end"

fn is_name(text: Str) -> Bool {
  1 <= text.char_count() <= 60
    and unicode.trim(text) == text
    and not text.chars.any(char => char.is_unsafe_to_print())
}

expect is_name("Bull's paddock") and is_name("Whāea")
expect not is_name(each("", " lane", "lane ", "a\nb", "a".repeat(61)))
