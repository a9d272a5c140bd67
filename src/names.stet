import unicode

// The name of a person or a village, or another short phrase on one line.
pub type Name = Text where is_name(it), "must be 1 to 100 characters on one line, and not blank"

fn is_name(text: Str) -> Bool {
  text.char_count() <= 100
    and not unicode.trim(text).is_empty()
    and not text.char_list().any(c => c.is_unsafe_to_print())
}

expect is_name("Asha Devi") and is_name("आशा देवी") and is_name("é".repeat(100))
expect not is_name(each("", " \u{a0}", "Asha\nDevi", "Asha\u{0}", "a".repeat(101)))
