import unicode

// The name of a person or a village, or another short phrase on one line.
pub type Name = Text where is_name(it), "must be 1 to 100 characters on one line, and not blank"

fn is_name(text: Str) -> Bool {
  text.char_count() <= 100
    and not unicode.trim(text).is_empty()
    and not text.char_list().any(c => c.is_unsafe_to_print())
}

// Two names look alike if they have the same key. README.md says which differences it leaves out.
pub fn key(name: Str) -> Text {
  // Invisible characters go first, since one can keep two spaces, or a letter and its accent,
  // apart.
  var visible = ""
  for c in name.chars {
    if not unicode.is_default_ignorable(c) { visible.push_char(c) }
  }

  unicode.name_key(unicode.words(visible).join(" "))
}

expect is_name("Asha Devi") and is_name("आशा देवी") and is_name("é".repeat(100))
expect not is_name(each("", " \u{a0}", "Asha\nDevi", "Asha\u{0}", "a".repeat(101)))
